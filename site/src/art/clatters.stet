// What a clatter looks like: a jar that rocks, and a scrap that says what it cost.
import math { tau }
import ../rules/fridge { Seat }
import ../rules/clatter { Clatter }
import ./paper { Pen, Spot, at, placed, red }

pub const lifetime = 1.8

const rocking_time = 1.1

pub data ShownClatter { clatter: Clatter, scrap_center: Spot, born: F64 }

// A scrap hangs over its jar, at a height where nobody who's keeping still has a tape. It goes to
// one side if it would hide anything that's `taken`.
pub fn show(clatter: Clatter, taken: [Spot], time: F64) -> ShownClatter {
  lid = lid_of(clatter.jar)
  places = List.filled_by(fridge.columns, column => at(F64(fridge.column_x(column)), lid.y - 68.0))
  best = places.min_by(place => {
    (taken.any(other => other.distance(place) < 70.0), place.point().distance(lid.point()))
  })

  ShownClatter { clatter, scrap_center: best else panic("there are no columns"), born: time }
}

fn lid_of(jar: Seat) -> Spot {
  at(F64(fridge.column_x(jar.column)), F64(fridge.shelf_y(jar.shelf) - fridge.jar_height))
}

// How far a jar is tipped, in radians. It rocks from side to side, and settles.
pub fn tilt(recent: [ShownClatter], jar: Seat, time: F64) -> F64 {
  latest = recent.last_where(shown => shown.clatter.jar == jar) else return 0.0
  part = min((time - latest.born) / rocking_time, 1.0)
  0.28 * (1.0 - part) * (3.5 * tau * part).sin()
}

// It's red and spiky, with a sign and a unit, so that it's nothing like a tape. Its tail points to
// the jar's lid.
pub fn scrap(pen: Pen, shown: ShownClatter, time: F64) {
  claim shown.clatter.seconds_lost == 0 or paper.write called
  claim before paper.write(_, _, words, _, _, _) { words == "−{shown.clatter.seconds_lost} s" }

  Clatter { jar, seconds_lost } = shown.clatter
  if seconds_lost == 0 { return }
  (center, tip) = (shown.scrap_center, lid_of(jar).plus(0, -6))
  aside = center.angle(tip) + tau / 4.0
  paper.faded(pen, (lifetime - (time - shown.born)) / 0.3, () => {
    paper.polygon(pen, red, [center.around(aside, 16), center.around(aside, -16), tip])
    placed(pen, center, () => {
      paper.cut(
        pen,
        red,
        "M-39-24L-24-20L-16-29L-4-21L8-29L18-20L38-26L35-10L40 0L35 9L39 25L22 20L12 28L0 21L-12 28"
          + "L-22 20L-38 26L-35 10L-40 0L-35-9Z",
      )

      paper.write(pen, "#ffffff", "−{seconds_lost} s", at(0, 2), 32, 64)
    })
  })
}
