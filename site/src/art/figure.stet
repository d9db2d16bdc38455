// A leftover's mold, face and tape, all of which tell its age.
import math { pi }
import ../rules/fridge { Point }
import ../rules/menu { Age, Food }
import ./foods
import ./paper { Pen, at, cream, cut, disc, faded, flat, ink, placed, scribble, wobble, write }

pub type Mood = calm | blinking | straining | thrilled | worried | spent

pub fn draw(pen: Pen, food: Food, age: Age, mood: Mood, time: F64) {
  claim mold(age: age) called

  mold(pen, age, time)
  foods.draw(pen, food)
  mold_spots(pen, age)
  eyes(pen, mood)
  mouth(pen, mood)
  signs_of_age(pen, age)
}

// There's a tuft for each day after the first, and all of them lengthen as the days go by.
fn mold(pen: Pen, age: Age, time: F64) {
  claim cut.calls.size == age - 1

  colors = ["#a5cf6b", "#dcebc8", "#6fbf9a"]
  tufts = age - 1
  spacing = min(0.55, 1.15 * pi / F64(age))
  for i in 0..tufts {
    angle = (F64(i) - F64(tufts - 1) / 2.0) * spacing - 1.2 / F64(age)
    sway = 0.08 * (time * 2.0 + F64(i)).sin()
    placed(
      pen,
      at(0, -1).around(angle - pi / 2.0, 25),
      () => {
        cut(
          pen,
          colors[i % 3],
          "M-5 9L-13-19L-9-21L-4-6L-5-25H-1L0-6L3-26L7-25L4-6L11-21L14-18L5 9Z",
        )
      },
      turn: angle + sway,
      size: min(0.72 + 0.045 * F64(age), 1.25),
    )
  }
}

fn mold_spots(pen: Pen, age: Age) {
  for i in 0..min(age / 2, 6) {
    center = at(0, 0).around(-0.3 - F64(i * 2 % 7) * 0.45, 23.0 + 2.0 * wobble(F64(i)))
    paper.star(pen, "#7fb069", center, 7, 3, 5.5)
  }
}

fn eyes(pen: Pen, mood: Mood) {
  match mood {
    :blinking => scribble(pen, ink, 2.2, "M-15-3q5 4 10 0M5-3q5 4 10 0")
    :straining => scribble(pen, ink, 2.4, "M-15-8l8 4l-8 4M15-8l-8 4l8 4")
    :spent => scribble(pen, ink, 2.8, "M-19 1q9 1 14-8M19 1q-9 1-14-8")
    :calm | :thrilled | :worried => {
      for x in [-10.0, 10.0] {
        disc(pen, "#ffffff", at(x, -4), if mood == :calm { 6.2 } else { 7.5 })
        flat(pen, () => disc(pen, ink, at(x, -5), if mood == :worried { 2.2 } else { 3.5 }))
      }
    }
  }
}

fn mouth(pen: Pen, mood: Mood) {
  match mood {
    :calm | :blinking => scribble(pen, ink, 2.2, "M-5 7q5 6 10 0")
    :straining | :worried => scribble(pen, ink, 2, "M-8 11l4-3l4 3l4-3l4 3")
    :spent => {
      cut(pen, "#e2556b", "M-1 7H10L11 18L5 22L0 18Z")
      scribble(pen, ink, 2.4, "M-10 11q10-9 21-2")
    }
    :thrilled => cut(pen, "#6d2222", "M-8 5H8L6 14L0 18L-6 14Z")
  }
}

// The young have rosy cheeks, the middle-aged have bags, and the old have whiskers.
fn signs_of_age(pen: Pen, age: Age) {
  if age <= 2 {
    for x in [-18.0, 18.0] { faded(pen, 0.6, () => disc(pen, "#f2705f", at(x, 6), 4)) }
  } else if age <= 6 {
    scribble(pen, "#8a6a55", 1.5, "M-16 3q5 3 9 1M16 3q-5 3-9 1M-16-11l9-3M16-11l-9-3")
  } else {
    cut(pen, cream, "M-3-14L-12-18L-22-8L-12-11ZM3-14L12-18L22-8L12-11Z")
    cut(pen, cream, "M0 2L-10 3L-20 13L-8 11L0 6L8 11L20 13L10 3Z")
  }
}

// Masking tape yellows, too.
pub table tape_color(age: Age) -> Literal {
  1     => "#ffffff"
  2..=3 => "#fbf0c8"
  4..=6 => "#f0d795"
  else  => "#dcb66c"
}

// A tape's outline fills its width and height, and it's stuck on at up to `tape_tilt` radians.
const tape_outline = "M-34-14L33-15L36-9L32-4L36 2L32 8L35 14L-34 15L-31 9L-36 3L-32-3L-36-8Z"
const tape_width = 72
const tape_height = 30
const tape_tilt = 0.07

// Two tapes can't touch if their centers are this far apart, either across or down.
pub const tape_room_across = tape_width + 2 * tilted_overhang(tape_height)
pub const tape_room_down = tape_height + 2 * tilted_overhang(tape_width)

// How far the tilt can swing out the end of a tape's edge.
fn tilted_overhang(edge: Int) -> Int {
  (tape_tilt * F64(edge) / 2.0).ceil().to_int() else panic("a tape is small")
}

pub fn tape(pen: Pen, age: Age, center: Point) {
  claim write(words: "{age}") called
  claim before write(_, _, words, _, _, _) { words == "{age}" or words is "day" | "days" }

  placed(pen, paper.spot(center), () => {
    cut(pen, tape_color(age), tape_outline)
    write(pen, ink, "{age}", at(-17, 3), if age < 10 { 29 } else { 25 }, 26)
    write(pen, ink, if age == 1 { "day" } else { "days" }, at(15.5, 3), 15, 30)
  }, turn: tape_tilt * wobble(F64(age)))
}

expect (tape_room_across, tape_room_down) == (76, 36)
