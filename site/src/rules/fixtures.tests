import ./calendar { Day }
import ./crew { Crew }
import ./fridge { Seat, Shelf }
import ./leftover { Leftover }
import ./week { Week }

pub const curry = 0
pub const dumpling = 1
pub const noodles = 2

// Monday's three, each on the shelf that's given for it.
pub fn trio(curry_shelf: Shelf, dumpling_shelf: Shelf, noodles_shelf: Shelf) -> Crew {
  var three = Crew()
  three.join(Leftover { food: :curry, age: 9, seat: Seat { shelf: curry_shelf, column: 1 } })
  three.join(Leftover { food: :dumpling, age: 4, seat: Seat { shelf: dumpling_shelf, column: 2 } })
  three.join(Leftover { food: :noodles, age: 1, seat: Seat { shelf: noodles_shelf, column: 8 } })
  three
}

pub fn wait_for_morning(edit week: Week) {
  week.night.call_footsteps()
  while not week.night.is_over() { week.night.tick() }
  week.file_report()
}

pub fn idle_until(day: Day) -> Week {
  var week = Week()
  while week.night.day != day {
    wait_for_morning(edit week)
    week.begin_next_night()
  }

  week
}
