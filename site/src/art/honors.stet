// Crowns, rosettes, gold stars, and the freezer in which the crowned are kept forever.
import ../rules/leftover { Leftover }
import ./figure
import ./paper { Pen, Spot, at, cream, cut, disc, faded, gold, ink, placed, red, write }

// Only Monday's three can get old enough in a week.
const thrones = 3

pub const frozen_size = 0.78

pub fn throne(index: Int) -> Spot { at(104.0 + 290.0 * F64(index), 96) }

pub fn freezer(pen: Pen, crowned: [Leftover]) {
  for index in 0..thrones {
    placed(pen, throne(index), () => {
      if crowned.get(index) is some(monarch) { enthroned(pen, monarch) } else { vacancy(pen) }
    })
  }
}

fn enthroned(pen: Pen, monarch: Leftover) {
  ice_cube(pen)
  placed(pen, at(0, 0), () => {
    figure.draw(pen, monarch.food, monarch.age, :blinking, 0)
    crown(pen)
  }, size: frozen_size)

  faded(pen, 0.4, () => cut(pen, "#ffffff", "M-42-46H-24L-43-16ZM42 6V27H26Z"))
  cut(pen, gold, "M46-33L222-35L212-9L222 17L46 15Z")
  write(pen, ink, monarch.food.title, at(131, -18), 17, 160)
  write(pen, ink, "{monarch.age} days, forever", at(131, 3), 15, 160)
}

fn vacancy(pen: Pen) {
  faded(pen, 0.5, () => ice_cube(pen))
  placed(pen, at(0, 38), () => crown(pen))
  write(pen, "#2c6580", "Reserved", at(126, -22), 20, 146)
  write(pen, "#2c6580", "for the week-old", at(126, 1), 16, 146)
}

fn ice_cube(pen: Pen) {
  cut(pen, "#6fb5d2", "M-40-56L41-55L49-46L48 27L41 35H-42L-49 27L-48-47Z")
  cut(pen, "#92cde3", "M-37-50L38-49L43-43L42 24L38 29H-38L-43 24L-42-44Z")
}

pub fn gold_star(pen: Pen, center: Spot, time: F64) {
  placed(
    pen,
    center,
    () => {
      paper.star(pen, cream, at(0, 0), 5, 13, 25)
      paper.star(pen, gold, at(0, 0), 5, 9, 19)
    },
    turn: 0.2 * (time * 2.0 + center.x).sin(),
  )
}

// This and the rosette are placed to be worn by a figure.
pub fn crown(pen: Pen) {
  cut(pen, "#d2921f", "M-18-34L-12-62L0-46L12-62L18-34Z")
  cut(pen, gold, "M-20-29L-27-59L-11-45L0-66L11-45L27-59L20-29Z")
  disc(pen, red, at(0, -39), 4.5)
}

pub fn rosette(pen: Pen, count: Int) {
  for i in 0..count {
    placed(
      pen,
      at(27, -20),
      () => cut(pen, "#3f6fd0", "M-4 0H4L5 25L0 21L-5 25Z"),
      turn: -0.33 * F64(i),
    )
  }

  paper.star(pen, "#5b8cea", at(27, -20), 10, 9, 12.5)
  disc(pen, cream, at(27, -20), 5.5)
}
