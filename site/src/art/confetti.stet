// The confetti that bursts from a bump, a promotion or a gold star.
import ../play/cues { Cue }
import ./foods
import ./paper { Pen, Spot, cream, gold, placed, red, spot, wobble }

pub const lifetime = 0.9

pub data Burst { center: Spot, colors: List<Text>, count: Int, born: F64 }

pub fn burst_for(cue: Cue, time: F64) -> Burst? {
  match cue {
    :bump(member) => {
      (lit, shaded) = foods.pleat_colors(member.food)
      Burst { center: spot(member.position()), colors: [lit, shaded], count: 5, born: time }
    }
    :promoted(member) => {
      count = 9 * member.seat.shelf
      Burst { center: spot(member.position()), colors: [gold, cream, red], count, born: time }
    }
    :star(point) => Burst { center: spot(point), colors: [gold, cream], count: 12, born: time }
    else => none
  }
}

pub fn draw(pen: Pen, burst: Burst, time: F64) {
  age = time - burst.born
  for i in 0..burst.count {
    seed = burst.born + F64(i)
    (across, up) = (230.0 * wobble(seed), 300.0 + 170.0 * wobble(seed + 0.5))
    placed(
      pen,
      burst.center.plus(across * age, (480.0 * age - up) * age),
      () => {
        paper.cut(pen, burst.colors[i % burst.colors.size], "M-8-5L9-3L5 6L-7 4Z")
      },
      turn: seed + 9.0 * age,
      size: 1.0 - (age / lifetime).powi(2),
    )
  }
}
