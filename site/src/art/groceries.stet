// The jars that get in the way, and the dim groceries behind, which don't.
import ../rules/fridge { Layout }
import ./paper { Pen, at, cream, cut, disc, faded, placed, wobble }

// `tremble` is from 0 to 1.
pub fn draw(pen: Pen, layout: Layout, tremble: F64, time: F64) {
  for shelf in 0..=fridge.top_shelf {
    for column in 0..fridge.columns {
      base = at(F64(fridge.column_x(column)), F64(fridge.shelf_y(shelf)))
      place = column + shelf * 13
      shake = tremble * (time * 43.0 + F64(place)).sin()
      rattled = base.plus(2.0 * shake, -5.0 * shake.abs())
      match layout.cell(shelf, column) {
        :jar => placed(pen, rattled, () => jar(pen, place % 3), turn: 0.07 * shake)
        :rack if wobble(F64(place)) > -0.1 and shelf < fridge.top_shelf => {
          placed(
            pen,
            rattled,
            () => faded(pen, 0.5, () => backdrop(pen, place % 4)),
            turn: 0.05 * shake,
          )
        }
        else => continue
      }
    }
  }
}

table preserve_colors(kind: Int) -> (Str, Str) {
  0    => ("#b8324f", "#e2697c")
  1    => ("#e58a2b", "#f7bb55")
  else => ("#6a4a9c", "#9a7cc9")
}

fn jar(pen: Pen, kind: Int) {
  (dark, light) = preserve_colors(kind)
  cut(pen, "#cfe9e4", "M-20-74H20L28-62L27-6L21 0H-22L-28-7L-27-62Z")
  cut(pen, dark, "M-23-58L24-60L23-8L19-4H-20L-24-9Z")
  cut(pen, cream, "M-19-46L19-47L20-17L-19-16Z")
  disc(pen, light, at(-4, -30), 8)
  disc(pen, dark, at(5, -32), 7)
  cut(pen, light, "M-26-84H26L30-68L21-72L14-65L7-71L0-65L-7-71L-14-65L-21-72L-30-68Z")
  cut(pen, cream, "M-26-78H26V-75H-26Z")
}

fn backdrop(pen: Pen, kind: Int) {
  (dark, light) = ("#2f7882", "#4a979c")
  match kind {
    0 => {
      cut(pen, dark, "M-26 0V-84L-16-106H16L26-84V0Z")
      cut(pen, light, "M-16-114H16V-106H-16ZM-26-60L-8-66L8-56L26-62V-28H-26Z")
    }
    1 => {
      cut(pen, dark, "M-18 0L-19-64L-7-90V-112H7V-90L19-64L18 0Z")
      cut(pen, light, "M-9-122H9V-110H-9ZM-19-52H19V-20H-19Z")
    }
    2 => {
      for x in [-22.0, 0.0, 22.0] { disc(pen, light, at(x, -28), 12) }
      cut(pen, dark, "M-37-24H37L30 0H16L11-9L6 0H-6L-11-9L-16 0H-30Z")
    }
    else => {
      cut(pen, dark, "M-28-36H28L23 0H-23ZM-20-76H20L16-44H-16Z")
      cut(pen, light, "M-31-44H31V-36H-31ZM-23-83H23V-76H-23Z")
    }
  }
}
