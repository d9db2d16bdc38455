// The jars that get in the way.
import ../rules/fridge { Layout, Seat }
import ./clatters { ShownClatter }
import ./paper { Pen, at, cream, cut, disc, placed }

// `tremble` is from 0 to 1.
pub fn draw(pen: Pen, layout: Layout, tremble: F64, recent: [ShownClatter], time: F64) {
  for shelf in 0..=fridge.top_shelf {
    for column in 0..fridge.columns {
      if layout.cell(shelf, column) != :jar { continue }
      base = at(F64(fridge.column_x(column)), F64(fridge.shelf_y(shelf)))
      place = column + shelf * 13
      shake = tremble * (time * 43.0 + F64(place)).sin()
      tilt = clatters.tilt(recent, Seat { shelf, column }, time)

      // A jar that's tipped stands on the edge of its base.
      rattled = base.plus(2.0 * shake, -5.0 * shake.abs() - 22.0 * tilt.abs())
      placed(pen, rattled, () => jar(pen, place % 3), turn: 0.07 * shake + tilt)
    }
  }
}

table preserve_colors(kind: Int) -> (Str, Str) {
  0    => ("#b8324f", "#e2697c")
  1    => ("#e58a2b", "#f7bb55")
  else => ("#6a4a9c", "#9a7cc9")
}

// The pattern is cut to stand `fridge.jar_height` tall.
fn jar(pen: Pen, kind: Int) {
  (dark, light) = preserve_colors(kind)
  cut(pen, "#cfe9e4", "M-20-74H20L28-62L27-6L21 0H-22L-28-7L-27-62Z")
  cut(pen, dark, "M-23-58L24-60L23-8L19-4H-20L-24-9Z")
  cut(pen, cream, "M-19-46L19-47L20-17L-19-16Z")
  disc(pen, light, at(-4, -30), 8)
  disc(pen, dark, at(5, -32), 7)
  cut(pen, light, "M-26-84H26L30-68L21-72L14-65L7-71L0-65L-7-71L-14-65L-21-72L-30-68Z")
  cut(pen, cream, "M-26-78H26V-75H-26Z")
}
