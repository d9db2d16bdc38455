// The inside of the fridge. Lengths are in the picture's own units, and y grows downward.

pub const width = 940
pub const height = 1080
pub const left_wall = 30
pub const right_wall = 910
pub const ceiling = 150
pub const floor = 990
pub const shelf_spacing = 215
pub const rack_thickness = 14
pub const columns = 11
pub const column_width = 80
pub const top_shelf = 3
pub const jar_height = 84

// Shelf 0 is the floor.
pub type Shelf = Int where 0 <= it <= top_shelf
pub type Column = Int where 0 <= it < columns

// A catapult hangs between pegs on either side of its column, so it can't be next to a wall.
pub type Bay = Int where 1 <= it < columns - 1

pub data Point { x: Int, y: Int }
pub data Seat { shelf: Shelf, column: Column }
pub type Cell = rack | jar | gap

// If it's a jar and not a rack, `jar` says where it stands.
pub data Block { left: Int, top: Int, right: Int, bottom: Int, jar: Seat? = none }

pub fn Point.distance(self, to: Point) -> Int { ((to.x - @x).pow(2) + (to.y - @y).pow(2)).isqrt() }

pub fn shelf_y(shelf: Shelf) -> Int { floor - shelf * shelf_spacing }
pub fn column_x(column: Column) -> Int { left_wall + column * column_width + column_width / 2 }
pub fn bay_at(x: Int) -> Bay { ((x - left_wall) / column_width).clamp(1, columns - 2) }

// The shelf that's next below a height.
pub fn shelf_at(y: Int) -> Shelf { ((floor - y) / shelf_spacing).clamp(0, top_shelf) }

// Where a passenger waits, in a catapult or on the cheese.
pub fn pouch(shelf: Shelf, bay: Bay) -> Point {
  Point { x: column_x(bay), y: shelf_y(shelf) - 140 }
}

pub const catapult_span = 120

// A catapult's face goes on the peg that's farther from a wall. This is -1 if that's left of the
// pouch, and 1 if it's right.
pub fn face_side(bay: Bay) -> Int {
  if bay > columns / 2 { -1 } else { 1 }
}

// The peg on which a catapult's face goes.
pub fn inner_peg(shelf: Shelf, bay: Bay) -> Point {
  middle = pouch(shelf, bay)
  Point { ..middle, x: middle.x + face_side(bay) * catapult_span }
}

pub table shelf_name(shelf: Shelf) -> Str {
  0 => "bottom shelf"
  1 => "second shelf"
  2 => "third shelf"
  3 => "top shelf"
}

// In a row, `=` is rack, `J` is rack with a jar on it, and a space is a gap.
pub type Row = Text where it.size == columns

pub data Layout { top: Row, third: Row, second: Row, bottom: Row }

pub fn Layout.cell(self, shelf: Shelf, column: Column) -> Cell {
  mark = match shelf {
    0 => @bottom[column]
    1 => @second[column]
    2 => @third[column]
    else => @top[column]
  }

  if mark == ' ' { :gap } else if mark == 'J' { :jar } else { :rack }
}

// The columns in which a leftover can sit.
pub fn Layout.seats(self, shelf: Shelf) -> List<Column> {
  var seats = List<Column>()
  for column in 0..columns {
    if @cell(shelf, column) == :rack { seats.push(column) }
  }

  seats
}

// Everything that a leftover can hit, apart from the walls, the floor and the ceiling. Neighboring
// cells make one block, since each step of a flight looks at every block.
pub fn Layout.obstacles(self) -> List<Block> {
  // Only a jar is marked as one, and every jar is.
  claim every block in result { is_marked_rightly(self, block) }
  claim every jar: Seat {
    if @cell(jar.shelf, jar.column) == :jar {
      any block in result { block.jar == jar }
    }
  }

  var racks = List<Block>(), jars = List<Block>()
  for shelf in 0..=top_shelf {
    for column in 0..columns {
      invariant every block in racks { block.jar is none }
      invariant has_jars_before(self, jars, shelf, column)

      (x, y, cell) = (column_x(column), shelf_y(shelf), @cell(shelf, column))
      if cell == :jar {
        jar = Seat { shelf, column }
        jars.push(Block { left: x - 26, top: y - jar_height, right: x + 26, bottom: y, jar })
      }

      if cell == :gap or shelf == 0 { continue }
      (left, right) = (x - column_width / 2, x + column_width / 2)
      if column > 0 and @cell(shelf, column - 1) != :gap {
        racks[racks.size - 1].right = right
      } else {
        racks.push(Block { left, top: y, right, bottom: y + rack_thickness })
      }
    }
  }

  racks + jars
}

spec fn is_marked_rightly(layout: Layout, block: Block) -> Bool {
  jar = block.jar else return true
  (x, y) = (column_x(jar.column), shelf_y(jar.shelf))
  layout.cell(jar.shelf, jar.column) == :jar
    and (block.left, block.top, block.right, block.bottom) == (x - 26, y - 84, x + 26, y)
}

spec fn has_jars_before(layout: Layout, jars: [Block], shelf: Int, column: Int) -> Bool {
  every jar: Seat {
    is_before = jar.shelf < shelf or (jar.shelf == shelf and jar.column < column)
    if is_before and layout.cell(jar.shelf, jar.column) == :jar {
      any block in jars { block.jar == jar }
    }
  }
}

// The bay with the most room overhead. Of those that tie, it's the nearest to a seat.
pub fn Layout.open_bay(self, from: Seat) -> Bay {
  var best: Bay = 1
  for bay in 2..columns - 1 {
    if @appeal(bay, from) > @appeal(best, from) { best = bay }
  }

  best
}

fn Layout.appeal(self, bay: Bay, from: Seat) -> (Int, Int) {
  gaps = [bay - 1, bay, bay + 1].count(column => {
    from.shelf < top_shelf and @cell(from.shelf + 1, column) == :gap
  })

  (gaps, -(bay - from.column).abs())
}
