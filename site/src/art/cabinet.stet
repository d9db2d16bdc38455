// The parts of the fridge that never move. They're painted once, and copied into each frame.
import browser
import math { pi }
import ../rules/fridge { Layout, Shelf }
import ./paper { Pen, at, card, cream, cut, disc, faded, flat, gold, placed, polygon, red, wobble }

const enamel = "#f4ead2"

pub fn draw(pen: Pen, layout: Layout) {
  cut(pen, "#15424f", "M20 100H920V1060H20Z")
  for shelf in reverse 0..=fridge.top_shelf { back_wall(pen, shelf) }
  bunting(pen)
  crisper(pen)
  freezer(pen)
  for shelf in 0..=fridge.top_shelf { racks(pen, layout, shelf) }
  casing(pen)
  for shelf in 0..=fridge.top_shelf { pegs(pen, shelf) }
  grain(pen)
}

// The paper gets lighter toward the top of the fridge.
table wall_colors(shelf: Shelf) -> (Str, Str, Str) {
  0 => ("#123746", "#163f4f", "#1a4858")
  1 => ("#164654", "#1a4f5d", "#1f5966")
  2 => ("#1b5762", "#20616b", "#266b74")
  3 => ("#236c70", "#2e7f7c", "#3f9488")
}

fn back_wall(pen: Pen, shelf: Shelf) {
  (far, middle, near) = wall_colors(shelf)
  base = F64(fridge.shelf_y(shelf))
  card(pen, far, at(20, base - 208.0), 900, 220)
  if shelf == fridge.top_shelf { sunburst(pen, middle, base) } else { frost(pen, middle, base, 96) }
  frost(pen, near, base, 40)
  if shelf < fridge.top_shelf { wallpaper(pen, base) }
}

// Groceries are printed on the wall, small, faint and adrift, so that none looks as if it could be
// hit.
fn wallpaper(pen: Pen, base: F64) {
  for i in 0..fridge.columns {
    center = at(F64(fridge.column_x(i)), base - (if i % 2 == 0 { 165.0 } else { 85.0 }))
    placed(
      pen,
      center,
      () => paper.scribble(pen, "rgb(120 190 190 / 0.2)", 2, grocery(i % 3)),
      turn: if i % 4 < 2 { 0.5 } else { -0.5 },
    )
  }
}

// A bottle, a tub and an egg.
table grocery(kind: Int) -> Str {
  0    => "M-8 20V-3L-3-12V-21H3V-12L8-3V20ZM-8 3H8M-8 13H8"
  1    => "M-15-10H15V-5H-15ZM-13-5L-10 12H10L13-5"
  else => "M0-14Q10-12 11 3Q10 14 0 14Q-10 14-11 3Q-10-12 0-14Z"
}

fn frost(pen: Pen, color: Str, base: F64, height: F64) {
  ridge = List.filled_by(19, i => {
    at(20.0 + F64(i) * 50.0, base - height + 14.0 * (F64(i) * 0.8 + base + height).sin())
  })

  polygon(pen, color, ridge + [at(920, base + 7.0), at(20, base + 7.0)])
}

fn sunburst(pen: Pen, color: Str, base: F64) {
  pen.save()
  pen.clip(Path2D("M20 140H920V{base}H20Z"))
  hub = at(470, base + 30.0)
  for i in 0..13 {
    angle = pi + (F64(i) + 0.25) * pi / 13.0
    polygon(pen, color, [hub, hub.around(angle, 600), hub.around(angle + 0.12, 600)])
  }

  pen.restore()
}

fn bunting(pen: Pen) {
  colors = [gold, "#ef7f62", cream, "#8fd0bd"]
  for i in 0..24 {
    along = (F64(i % 8) + 0.5) * pi / 8.0
    placed(pen, at(48.0 + F64(i) * 36.7, 146.0 + 14.0 * along.sin()), () => {
      cut(pen, colors[i % 4], "M-19 0H19V2H13L0 24L-13 2H-19Z")
    }, turn: 0.15 * along.cos())
  }
}

// They all curl toward the middle, so that none sticks out through a wall.
fn pegs(pen: Pen, shelf: Shelf) {
  for x in fridge.left_wall..=fridge.right_wall by fridge.column_width {
    placed(pen, at(F64(x), F64(fridge.pouch(shelf, 1).y)), () => {
      if x > fridge.width / 2 { pen.scale(-1, 1) }
      peg(pen)
    })
  }
}

// A brass hook on a plate.
fn peg(pen: Pen) {
  cut(pen, "#86b7b3", "M-5-14H5L9-10V3L5 7H-5L-9 3V-10Z")
  cut(pen, "#d99a2b", "M-3-4H3V14L6 18H10L13 14V7L16 3L19 7V16L13 24H3L-3 16Z")
  disc(pen, "#8a5a1c", at(0, -4), 4.5)
}

// Neighboring cells are cut as one rack.
fn racks(pen: Pen, layout: Layout, shelf: Shelf) {
  var run = 0
  for column in 0..=fridge.columns {
    if column < fridge.columns and layout.cell(shelf, column) != :gap {
      run += 1
    } else if run > 0 {
      left = fridge.left_wall + (column - run) * fridge.column_width
      rack(pen, F64(left), F64(fridge.shelf_y(shelf)), run * fridge.column_width)
      run = 0
    }
  }
}

fn rack(pen: Pen, left: F64, top: F64, width: Int) {
  card(pen, "#86b7b3", at(left + 2.0, top + 13.0), F64(width - 4), 5)
  for x in 6..width by 16 { card(pen, "#bcdcd2", at(left + F64(x), top + 4.0), 4, 13) }
  card(pen, cream, at(left, top), F64(width), 8)
}

fn crisper(pen: Pen) {
  card(pen, "#0f2f3b", at(20, 995), 900, 75)
  for i in 0..15 {
    center = at(64.0 + F64(i) * 58.0, 1044.0 + 5.0 * wobble(F64(i)))
    placed(pen, center, () => vegetable(pen, i % 4), turn: 0.5 * wobble(F64(i + 40)))
  }

  for left in [40.0, 476.0] {
    faded(pen, 0.45, () => card(pen, "#5f9ea3", at(left, 1026), 424, 44))
    card(pen, "#bcdcd2", at(left + 167.0, 1044), 90, 7)
  }
}

fn vegetable(pen: Pen, kind: Int) {
  match kind {
    1 => {
      cut(pen, "#4f8f4b", "M-18 0L-36-22L-24-14L-24-30L-12-10Z")
      cut(pen, "#dd8038", "M-24 4L-10-16L42 16L38 20Z")
    }
    3 => {
      disc(pen, "#c4513f", at(0, 2), 21)
      paper.star(pen, "#4f8f4b", at(0, -14), 5, 3, 11)
    }
    else => {
      paper.star(pen, "#3f7f4c", at(0, 2), 11, 25, 31)
      paper.star(pen, "#6aa35a", at(0, 4), 8, 15, 21)
    }
  }
}

fn freezer(pen: Pen) {
  card(pen, "#a9d6e5", at(20, 10), 900, 130)
  frost(pen, "#c4e6ef", 132, 46)
  frost(pen, "#e9f7f8", 132, 16)
  icicles = List.filled_by(61, i => {
    at(20.0 + F64(i) * 15.0, if i % 2 == 0 { 22.0 } else { 34.0 + 9.0 * wobble(F64(i)) })
  })

  polygon(pen, "#ffffff", icicles + [at(920, 10), at(20, 10)])
  card(pen, enamel, at(20, 132), 900, 18)
}

// Each layer is a frame, whose inner outline runs the other way round to leave a hole.
fn casing(pen: Pen) {
  cut(pen, enamel, "M40 4H900L936 40V1076H4V40ZM52 20L30 42V1064H910V42L888 20Z")
  cut(
    pen,
    "#7cc4ae",
    "M44 0H896L926 12L940 44V1080H0V44L14 12ZM46 9L24 20L15 46V1073H925V46L916 20L894 9Z",
  )
}

// The paper's fibers.
fn grain(pen: Pen) {
  flat(pen, () => {
    pen.global_composite_operation = :source_atop
    for i in 0..5000 {
      seed = F64(i)
      pen.fill_style = if i % 2 == 0 { "rgb(255 255 255 / 0.06)" } else { "rgb(0 0 0 / 0.06)" }
      (x, y) = (470.0 * (1.0 + wobble(seed)), 540.0 * (1.0 + wobble(seed * 1.37 + 5.0)))
      pen.fill_rect(x, y, 3.5 + 2.5 * wobble(seed + 0.5), 1.2)
    }
  })
}
