// The seven nights: how long each lasts, how its racks are set, and who's new.
import ./fridge { Layout, Point }
import ./menu { Food }

pub table Day | label: Str  | seconds: Int | newcomer: Food {
  monday      | "Monday"    | 90           | :noodles
  tuesday     | "Tuesday"   | 70           | :jelly
  wednesday   | "Wednesday" | 80           | :pizza
  thursday    | "Thursday"  | 90           | :sausage
  friday      | "Friday"    | 85           | :pancakes
  saturday    | "Saturday"  | 95           | :maki
  sunday      | "Sunday"    | 105          | :mochi
}

pub fn Day.next(self) -> Day? { Day.all.get(Int(self) + 1) }

pub fn Day.layout(self) -> Layout {
  match self {
    :monday => racks("====   ====", "===     ===", "===     ===", "J=========J")
    :tuesday => racks("=====    ==", "===    ===J", "J=    =====", "=========JJ")
    :wednesday => racks("====   ====", "=   ===   =", "J===   ===J", "==========J")
    :thursday => racks("=   =======", "==   ===J==", "==J===   ==", "JJ=========")
    :friday => racks("====   J===", "=  =====  =", "=  =====  =", "J=========J")
    :saturday => racks("=======   =", "=====  =J==", "=   =======", "=====J====J")
    :sunday => racks("====  =====", "======  ===", "===  ======", "J=========J")
  }
}

// A gold star is stuck over each rack, to be caught in flight.
pub fn Day.stars(self) -> List<Point> {
  (second, third, top) = star_columns(self)
  [star(1, second), star(2, third), star(3, top)]
}

table star_columns(day: Day) -> (Int, Int, Int) {
  :monday    => (8, 2, 7)
  :tuesday   => (1, 8, 3)
  :wednesday => (8, 5, 1)
  :thursday  => (3, 6, 8)
  :friday    => (5, 0, 9)
  :saturday  => (7, 9, 3)
  :sunday    => (8, 2, 10)
}

fn star(shelf: fridge.Shelf, column: fridge.Column) -> Point {
  Point { x: fridge.column_x(column), y: fridge.shelf_y(shelf) - 90 }
}

fn racks(top: Str, third: Str, second: Str, bottom: Str) -> Layout {
  Layout { top, third, second, bottom }
}

test "every shelf has a seat for everyone, even if nobody has left since Monday" {
  day = each(Day.all)
  expect day.layout().seats(each(0..=3)).size >= 3 + Int(day)
}

test "every rack has a gap, and the open bay is under it" {
  (layout, shelf) = (each(Day.all).layout(), each(0..3))
  bay = layout.open_bay(fridge.Seat { shelf, column: each(0, 5, 10) })
  expect layout.cell(shelf + 1, bay) == :gap
}

test "a rack is in the way from end to end, and a gap isn't" {
  (layout, shelf) = (each(Day.all).layout(), each(1..=3))
  blocks = layout.obstacles().filter(block => block.top == fridge.shelf_y(shelf))
  for x in 30..910 {
    is_gap = layout.cell(shelf, (x - 30) / 80) == :gap
    expect blocks.any(block => block.left <= x < block.right) == not is_gap
  }
}
