// Catapults, the string of cheese, and the dotted line of an aim.
import ../rules/flight { Flight }
import ../rules/fridge
import ../rules/leftover { Leftover }
import ./foods
import ./paper { Pen, Spot, cream, disc, faded, gold, pleats }

const cheese_colors = ("#ffe066", "#f0a928")

// How far an empty catapult droops. The older it is, the slacker it hangs.
pub fn sag(member: Leftover) -> F64 { 5.0 * F64(min(member.age, 10)) }

pub fn catapult(pen: Pen, member: Leftover, pouch: Spot, middle: Spot) {
  span = F64(fridge.catapult_span)
  for peg in [pouch.plus(-span, 0), pouch.plus(span, 0)] {
    pleats(pen, foods.pleat_colors(member.food), peg, middle, 28, folds: 14)
    disc(pen, "#b98a2e", peg, 11)
    disc(pen, gold, peg, 7)
  }

  disc(pen, foods.pleat_colors(member.food).0, middle, 14)
}

// The string runs from an elder, over a little wheel of cheese, and down.
pub fn cheese(pen: Pen, holder: Spot, wheel: Spot, end: Spot) {
  pleats(pen, cheese_colors, holder.plus(0, 12), wheel, 8, folds: 18)
  pleats(pen, cheese_colors, wheel, end, 13, folds: 22)
  disc(pen, paper.red, wheel, 19)
  disc(pen, cheese_colors.0, wheel, 14)
  for i in 0..3 {
    disc(pen, cheese_colors.1, wheel.around(F64(i) * 2.1 + end.y / 19.0, 7), 3)
  }
}

// The dots stop at the first bump. What happens after that is for the player to learn.
pub fn aim(pen: Pen, course: Flight) {
  last = course.bumps.first() else (course.path.size - 1)
  for tick in 1..last by 2 { disc(pen, cream, paper.spot(course.path[tick]), 4) }
  faded(pen, 0.35, () => disc(pen, cream, paper.spot(course.path[last]), F64(flight.reach)))
  paper.star(pen, gold, paper.spot(course.path[last]), 4, 4, 12)
}
