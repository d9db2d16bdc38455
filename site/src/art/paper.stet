// Scissors and glue. Every shape casts the pen's shadow, which is what makes it look like paper.
import browser
import math { tau }
import ../rules/fridge { Point }

pub type Pen = CanvasRenderingContext2D

pub const ink = "#33261f"
pub const cream = "#fff6df"
pub const gold = "#f6c23e"
pub const red = "#dd4632"

pub data Spot { x: F64, y: F64 }

pub fn at(x: F64, y: F64) -> Spot { Spot { x, y } }
pub fn spot(point: Point) -> Spot { at(F64(point.x), F64(point.y)) }
pub fn Spot.plus(self, x: F64, y: F64) -> Spot { at(@x + x, @y + y) }
pub fn Spot.distance(self, to: Spot) -> F64 { (to.x - @x).hypot(to.y - @y) }
pub fn Spot.angle(self, to: Spot) -> F64 { (to.y - @y).atan2(to.x - @x) }

pub fn Spot.point(self) -> Point { Point { x: nearest_unit(@x), y: nearest_unit(@y) } }
fn nearest_unit(length: F64) -> Int { length.round().to_int_clamped(-100_000, 100_000) }

pub fn Spot.toward(self, to: Spot, part: F64) -> Spot {
  @plus((to.x - @x) * part, (to.y - @y) * part)
}

pub fn Spot.around(self, angle: F64, radius: F64) -> Spot {
  @plus(angle.cos() * radius, angle.sin() * radius)
}

// A number from -1 to 1 that's always the same for a seed, so that a rough edge holds still.
pub fn wobble(seed: F64) -> F64 { ((seed * 12.9898).sin() * 437.585).floor_mod(2.0) - 1.0 }

// Goes smoothly from 0 to 1 as `part` does, and stays at those beyond them.
pub fn ease(part: F64) -> F64 {
  t = part.clamp(0.0, 1.0)
  t * t * (3.0 - 2.0 * t)
}

// Readies a pen to draw in the fridge's units. A shadow ignores the transform, so it's scaled here.
pub fn prepare(pen: Pen, scale: F64, softness: F64 = 0.0) {
  pen.set_transform(scale, 0, 0, scale, 0, 0)
  pen.shadow_color = "rgb(10 25 35 / 0.3)"
  pen.shadow_offset_x = 1.2 * scale
  pen.shadow_offset_y = (2.2 + softness / 4.0) * scale
  pen.shadow_blur = softness * scale
  pen.line_cap = :round
  pen.line_join = :round
  pen.text_align = :center
  pen.text_baseline = :middle
}

// A new pen's lines have square ends.
pub fn is_prepared(pen: Pen) -> Bool { pen.line_cap == :round }

pub fn placed(pen: Pen, origin: Spot, draw: fn(), turn: F64 = 0.0, size: F64 = 1.0) {
  pen.save()
  pen.translate(origin.x, origin.y)
  pen.rotate(turn)
  pen.scale(size, size)
  draw()
  pen.restore()
}

pub fn faded(pen: Pen, opacity: F64, draw: fn()) {
  pen.save()
  pen.global_alpha = pen.global_alpha * opacity.clamp(0.0, 1.0)
  draw()
  pen.restore()
}

// Ink and light lie flat, and cast no shadow.
pub fn flat(pen: Pen, draw: fn()) {
  pen.save()
  pen.shadow_color = "transparent"
  draw()
  pen.restore()
}

// The outline is in SVG's notation.
pub fn cut(pen: Pen, color: Str, outline: Str) {
  pen.fill_style = color
  pen.fill(Path2D(outline))
}

pub fn scribble(pen: Pen, color: Str, width: F64, line: Str) {
  pen.stroke_style = color
  pen.line_width = width
  flat(pen, () => pen.stroke(Path2D(line)))
}

pub fn polygon(pen: Pen, color: Str, corners: [Spot]) {
  pen.begin_path()
  for corner in corners { pen.line_to(corner.x, corner.y) }
  pen.fill_style = color
  pen.fill()
}

// A rectangle that's cut by eye.
pub fn card(pen: Pen, color: Str, corner: Spot, width: F64, height: F64) {
  corners = [corner, corner.plus(width, 0), corner.plus(width, height), corner.plus(0, height)]
  polygon(pen, color, corners.map(it => it.plus(wobble(it.x + it.y), 1.3 * wobble(it.x - it.y))))
}

pub fn disc(pen: Pen, color: Str, center: Spot, radius: F64) {
  polygon(pen, color, List.filled_by(11, i => {
    center.around(F64(i) * tau / 11.0, radius * (1.0 + 0.05 * wobble(F64(i))))
  }))
}

pub fn star(pen: Pen, color: Str, center: Spot, points: Size, inner: F64, outer: F64) {
  polygon(pen, color, List.filled_by(2 * points, i => {
    center.around(tau * (F64(i) / F64(2 * points) - 0.25), if i % 2 == 0 { outer } else { inner })
  }))
}

// A concertina. It always has the same number of folds, so they open and flatten as it's stretched.
pub fn pleats(pen: Pen, colors: (Str, Str), from: Spot, to: Spot, width: F64, folds: Int = 10) {
  step = from.distance(to) / F64(folds)
  depth = max(5.5 - step * 0.2, 1.5)
  half = width / 2.0 * (1.1 - step * 0.018).clamp(0.55, 1.0)
  placed(pen, from, () => {
    for i in 0..folds {
      (x, tilt) = (F64(i) * step, if i % 2 == 0 { depth } else { -depth })
      end = x + step + 0.5
      corners = [
        at(x, tilt - half),
        at(end, -tilt - half),
        at(end, half - tilt),
        at(x, half + tilt),
      ]
      polygon(pen, if i % 2 == 0 { colors.0 } else { colors.1 }, corners)
    }
  }, turn: from.angle(to))
}

// The font is the device's. If that makes the words wider than `room`, they're narrowed to fit.
pub fn write(pen: Pen, color: Str, words: Str, center: Spot, size: Int, room: F64) {
  pen.font = "bold {size}px 'Chalkboard SE', 'Trebuchet MS', 'Liberation Sans', sans-serif"
  pen.fill_style = color
  flat(pen, () => pen.fill_text(words, center.x, center.y, max_width: room))
}
