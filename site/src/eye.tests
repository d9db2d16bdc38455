// Reads the canvas's pixels, as a player would. `x` and `y` are the middle of what's looked at.
import test_tabs { BrowserTab, TestColor, wait }
import ./player { canvas }

// A blend of Liberation Sans and DejaVu Sans. A digit is read as whichever it's most like.
const numerals = [
  "..###.. ..###.. ..###.. .####.. ....##. .#####. ..####. ####### ..####. .####..",
  ".#####. .####.. .###### .###### ...###. .###### .#####. ####### .###### .##.##.",
  ".##..## ...##.. .#...## .....## ...###. .##.... .##.... .....## .#...## ##..##.",
  "##...## ...##.. .....## .....## ..####. .#..... ##..... ....##. .#...## ##...#.",
  "##...## ...##.. .....## .....## ..#.##. .####.. ##.##.. ....##. .##..## ##...##",
  "##...## ...##.. ....### ..####. .##.##. .#####. ######. ...##.. ..####. ##..###",
  "##...## ...##.. ...###. ...###. .#..##. ....### ###.### ...##.. .##.##. .######",
  "##...## ...##.. ..##... .....## ##..##. .....## ##...## ..###.. ##...## .....##",
  "##...## ...##.. .###... .....## ####### .....## ##...## ..##... ##...## .....#.",
  ".#...## ...##.. ###.... #....## ####### #...### .#...## ..##... ##...## .....#.",
  ".#####. ####### ####### ####### ###.##. ######. .#####. ..##... .###### .#.###.",
  ".#####. ####### ####### .####.. ....##. .#####. ..###.. .##.... ..####. .####..",
]

const mold_colors = [(0xa5, 0xcf, 0x6b), (0xdc, 0xeb, 0xc8), (0x6f, 0xbf, 0x9a)]

// The number is what comes before the widest strip of bare tape, and `gap` is that strip's width.
pub data Lettering { number: Text, height: Int, gap: Int, is_inside: Bool }

// The number on a leftover's tape, or "?" if there's no ink there.
pub fn read_tape(tab: BrowserTab, x: F64, y: F64) -> Text { look_at_tape(tab, x, y).number }

pub fn look_at_tape(tab: BrowserTab, x: F64, y: F64) -> Lettering {
  // These keep inside the torn edges, whose shadow is as brown as ink in the morning. A pixel is
  // slow to fetch, so they skip the middle of the word.
  (ink, right_margin) = (find_ink(tab, x, y, -30, 4), find_ink(tab, x, y, 30, 30))
  (number, gap) = before_widest_gap(ink)
  rows = number.map(dot => dot.1)
  Lettering {
    number: read_number(number),
    height: Set.of(rows).size,
    gap,
    is_inside: right_margin.is_empty() and ink.all(dot => dot.0 > -30 and 23 < dot.1 < 48),
  }
}

// The dots come in order, from left to right.
fn find_ink(tab: BrowserTab, x: F64, y: F64, left: Int, right: Int) -> List<(Int, Int)> {
  scale = player.scale(tab)
  var ink = List<(Int, Int)>()
  for across in left..=right {
    for down in 23..=48 {
      seen = tab.color_at(canvas, (x + F64(across)) * scale, (y + F64(down)) * scale)
      if is_ink(seen) { ink.push((across, down)) }
    }
  }

  ink
}

fn before_widest_gap(ink: [(Int, Int)]) -> (List<(Int, Int)>, Int) {
  var gap = 0, end = 0
  for i in 1..ink.size {
    bare = ink[i].0 - ink[i - 1].0 - 1
    if bare > gap { (gap, end) = (bare, i) }
  }

  (ink[..end], gap)
}

fn read_number(ink: [(Int, Int)]) -> Text {
  (tens, gap) = before_widest_gap(ink)
  if gap == 0 { read_digit(ink) } else { read_digit(tens) + read_digit(ink[tens.size..]) }
}

// It's a dark brown, which sets it apart from the blue wall and from a tape's blurred edge.
fn is_ink(color: TestColor) -> Bool { color.b < color.g < color.r < 110 }

fn read_digit(dots: [(Int, Int)]) -> Text {
  // A tape's tilt can leave one corner of a digit on a row of its own.
  ink = dots.filter(dot => dots.count(other => other.1 == dot.1) >= 3)
  if ink.is_empty() { return "?" }
  (columns, rows) = (ink.map(dot => dot.0).sorted(), ink.map(dot => dot.1).sorted())
  (width, height) = (columns[ink.size - 1] - columns[0] + 1, rows[ink.size - 1] - rows[0] + 1)
  var mismatches = [0; 10]
  for across in 0..width {
    for down in 0..height {
      is_inked = ink.has((columns[0] + across, rows[0] + down))
      (row, column) = ((down * 12 + 6) / height, (across * 14 + 7) / (2 * width))
      for digit in 0..10 {
        mark = numerals[row][digit * 8 + column]
        if is_inked != (mark == '#') { mismatches[digit] += 1 }
      }
    }
  }

  likeliest_first = List.filled_by(10, digit => digit).sorted_by(digit => mismatches[digit])
  "{likeliest_first[0]}"
}

// The white digit between the sign and the unit on a red scrap, or "" if there's no scrap there.
pub fn read_scrap(tab: BrowserTab, x: F64, y: F64) -> Text {
  scale = player.scale(tab)
  if tab.color_at(canvas, x * scale, (y - 17.0) * scale).r != 0xdd { return "" }
  var marks = List<List<(Int, Int)>>(), last_column = -99
  for across in -32..=32 {
    for down in -14..=15 {
      seen = tab.color_at(canvas, (x + F64(across)) * scale, (y + F64(down)) * scale)
      if seen.b < 200 { continue }
      if across > last_column + 1 { marks.push([]) }
      marks[marks.size - 1].push((across, down))
      last_column = across
    }
  }

  if marks.size == 3 { read_digit(marks[1]) } else { "?" }
}

// Follows a few arcs over a leftover's head, since a bun or a topping can be in the way of one.
pub fn count_tufts(tab: BrowserTab, x: F64, y: F64) -> Int {
  [41.0, 44.0, 48.0].map(radius => tufts_along(tab, x, y, radius)).max() else panic("no arcs")
}

// The tufts take their three colors in turn. Neighbors interlace, so a step back is taken off.
fn tufts_along(tab: BrowserTab, x: F64, y: F64, radius: F64) -> Int {
  scale = player.scale(tab)
  shades = List.filled_by(140, i => F64(i - 70) * 0.03).filter_map(angle => {
    (across, up) = (radius * angle.sin(), radius * angle.cos())
    seen = tab.color_at(canvas, (x + across) * scale, (y - up) * scale)
    mold_colors.find((Int(seen.r), Int(seen.g), Int(seen.b)))
  })

  var tufts = min(shades.size, 1)
  for i in 1..shades.size { tufts += (shades[i] - shades[i - 1] + 1).floor_mod(3) - 1 }
  tufts
}

// Counts the pale dots along the two rows beside a catapult's face. `outward` is 1 or -1.
pub fn count_dots(tab: BrowserTab, x: F64, y: F64, outward: F64) -> Int {
  scale = player.scale(tab)
  [y - 28.0, y + 4.0].sum(row => {
    is_pale = List.filled_by(36, i => {
      seen = tab.color_at(canvas, (x + outward * (48.0 + 4.0 * F64(i))) * scale, row * scale)
      seen.r > 220 and seen.b > 190
    })

    is_pale.chunks_by(it => it).count(run => run[0] and run.size >= 4)
  })
}

// How many of ten places along the strip over a seated leftover are pale.
pub fn tenths_recovered(tab: BrowserTab, x: F64) -> Int {
  List.filled_by(10, i => player.color(tab, x - 28.0 + 6.2 * F64(i), 917)).count(it => it.b == 0xdf)
}

// Watches the lids of the jars that stand at those places, for 0.4 s.
pub fn rocking(tab: BrowserTab, jars: [(F64, F64)]) -> List<Bool> {
  frames = List.filled_by(4, _ => {
    wait(100ms)
    jars.map(((x, y)) => [-20.0, 0.0, 20.0].map(across => player.color(tab, x + across, y - 83.0)))
  })

  List.filled_by(jars.size, i => frames.any(frame => frame[i] != frames[0][i]))
}
