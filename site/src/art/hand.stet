// What comes in when the door opens: the light, the hand and the bin.
import browser
import ./paper { Pen, Spot, at, card, cream, cut, flat, placed, pleats, polygon, scribble }

// The light slices in from the door's top corner, and widens as `openness` goes from 0 to 1. Its
// three orange sheets add up with the teal walls to make gold.
pub fn light(pen: Pen, openness: F64) {
  hinge = at(1150, -150)
  flat(pen, () => {
    pen.clip(Path2D("M30 150H910V1064H30Z"))
    pen.global_composite_operation = :lighter
    for width in [0.24, 0.27, 0.3] {
      spread = openness * width
      polygon(pen, "rgb(76 42 3)", [
        hinge,
        hinge.around(2.25 - spread, 2000),
        hinge.around(2.25 + spread, 2000),
      ])
    }
  })
}

// The finger and thumb meet around `grip`, and the sleeve's pleats run off to the right.
pub fn arm(pen: Pen, grip: Spot, is_pinching: Bool) {
  pleats(
    pen,
    ("#e4604e", "#b83c33"),
    grip.plus(205, -38),
    at(max(grip.x + 500.0, 1100.0), grip.y - 110.0),
    128,
    folds: 26,
  )
  opening = if is_pinching { 0.0 } else { 0.2 }
  placed(pen, grip.plus(110, -20), () => {
    placed(pen, at(0, 0), () => thumb(pen), turn: -opening)
    cut(pen, "#c98660", "M30-56L-20-82L-66-80L-92-62L-84-47L-56-56L-10-40Z")
    placed(pen, at(0, 0), () => finger(pen), turn: opening)
    cut(pen, "#eab188", "M100-58L44-62L-8-58L-34-34L-38 4L-22 44L20 50L62 30L100 24Z")
    scribble(pen, "#c98660", 3, "M-4-38l34 4M-8-20l36 1")
    cut(pen, cream, "M78-76L114-80L122 42L86 46Z")
    paper.disc(pen, "#b83c33", at(102, 20), 7)
  })
}

fn finger(pen: Pen) {
  cut(pen, "#e0a077", "M10-60L-56-64L-108-46L-134-20L-130-6L-114-5L-92-22L-52-32L0-10Z")
  cut(pen, "#f9dccb", "M-116-34L-130-19L-126-11L-109-25Z")
}

fn thumb(pen: Pen) {
  cut(pen, "#e0a077", "M30 46L-22 70L-68 72L-92 58L-90 42L-74 38L-44 40L-20 10Z")
}

pub const bin_mouth = at(815, 915)
pub const bin_reach = 106.0

// The bin slides up from below the picture as `raised` goes from 0 to 1.
pub fn rising_mouth(raised: F64) -> Spot { bin_mouth.plus(0, 210.0 * (1.0 - raised)) }

pub fn bin(pen: Pen, raised: F64) {
  placed(pen, rising_mouth(raised), () => {
    cut(pen, "#8493a0", "M-94 0H94L78 170H-78Z")
    for x in [-62.0, -26.0, 10.0, 46.0] { card(pen, "#a9b6c0", at(x, 46), 16, 124) }
    cut(pen, "#2b2f3a", "M-100 6H100L96 40L70 26L44 42L14 27L-18 43L-46 26L-74 41L-97 28Z")
    card(pen, "#c5cfd6", at(-bin_reach, -8), 2.0 * bin_reach, 20)
  })
}
