// The seven nights: how long each lasts, how its racks are set, and who's new.
import ./fridge { Layout }
import ./menu { Food }

pub table Day | label: Str  | seconds: Int | newcomer: Food {
  monday      | "Monday"    | 90           | :noodles
  tuesday     | "Tuesday"   | 70           | :jelly
  wednesday   | "Wednesday" | 80           | :pizza
  thursday    | "Thursday"  | 90           | :sausage
  friday      | "Friday"    | 85           | :pancakes
  saturday    | "Saturday"  | 95           | :maki
  sunday      | "Sunday"    | 105          | :mochi
}

pub fn Day.next(self) -> Day? { Day.all.get(Int(self) + 1) }

pub fn Day.layout(self) -> Layout {
  match self {
    :monday => racks("====   ====", "===     ===", "===     ===", "J=========J")
    :tuesday => racks("=====    ==", "===    ===J", "J=    =====", "=========JJ")
    :wednesday => racks("====   ====", "=   ===   =", "J===   ===J", "==========J")
    :thursday => racks("=   =======", "==   ===J==", "==J===   ==", "JJ=========")
    :friday => racks("====   J===", "=  =====  =", "=  =====  =", "J=========J")
    :saturday => racks("=======   =", "=====  =J==", "=   =======", "=====J====J")
    :sunday => racks("====  =====", "======  ===", "===  ======", "J=========J")
  }
}

fn racks(top: Str, third: Str, second: Str, bottom: Str) -> Layout {
  Layout { top, third, second, bottom }
}

test "every shelf has a seat for everyone, even if nobody has left since Monday" {
  day = each(Day.all)
  expect day.layout().seats(each(0..=3)).size >= 3 + Int(day)
}

test "every rack has a gap, and the open bay is under it" {
  (layout, shelf) = (each(Day.all).layout(), each(0..3))
  bay = layout.open_bay(fridge.Seat { shelf, column: each(0, 5, 10) })
  expect layout.cell(shelf + 1, bay) == :gap
}
