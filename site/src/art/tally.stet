// What a leftover has left to give, in paper and without a digit.
import browser
import ./paper { Pen, Spot, at, card, cream, disc, placed }

const backing = "#3f5fb8"
const dot_spacing = 32.0

// A dot for each throw, in rows of three. They go on the side of the face that's away from the
// pouch, which `outward` gives as 1 or -1. There they're clear of the catapult's tape, its
// passenger and anyone seated.
pub fn throws(pen: Pen, face: Spot, outward: F64, count: Size) {
  claim disc.calls.size == count

  (width, height) = (dot_spacing * F64(min(count, 3)), dot_spacing * F64(count.ceil_div(3)))
  placed(pen, face.plus(46.0 * outward, -48), () => {
    pen.scale(outward, 1)
    card(pen, backing, at(0, 0), width + 8.0, height + 8.0)
    for i in 0..count {
      disc(pen, cream, at(20.0 + dot_spacing * F64(i % 3), 20.0 + dot_spacing * F64(i / 3)), 11)
    }
  })
}

// A strip over a limp leftover's head, which fills as `part` goes from 0 to 1.
pub fn recovery(pen: Pen, face: Spot, part: F64) {
  placed(pen, face.plus(-35, -54), () => {
    card(pen, backing, at(0, 0), 70, 20)
    paper.polygon(pen, cream, [
      at(4, 4),
      at(4.0 + 62.0 * part, 4),
      at(4.0 + 62.0 * part, 16),
      at(4, 16),
    ])
  })
}
