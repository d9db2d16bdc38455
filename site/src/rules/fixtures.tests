import ./calendar { Day }
import ./crew { Crew }
import ./flight { Pull }
import ./fridge { Bay, Seat, Shelf }
import ./leftover { Leftover }
import ./night { Night }
import ./week { Week }

pub const curry = 0
pub const dumpling = 1
pub const noodles = 2

// Monday's three, each on the shelf that's given for it.
pub fn trio(curry_shelf: Shelf, dumpling_shelf: Shelf, noodles_shelf: Shelf) -> Crew {
  var three = Crew()
  three.join(Leftover { food: :curry, age: 9, seat: Seat { shelf: curry_shelf, column: 1 } })
  three.join(Leftover { food: :dumpling, age: 4, seat: Seat { shelf: dumpling_shelf, column: 2 } })
  three.join(Leftover { food: :noodles, age: 1, seat: Seat { shelf: noodles_shelf, column: 8 } })
  three
}

// From the floor's middle bay, this drops the curry back on the floor, and catches no star.
pub const dud = Pull { x: 0, y: 30 }

pub fn fling(edit night: Night, thrower: Size, passenger: Size, pull: Pull, bay: Bay = 5) {
  night.play(thrower, :hook(bay))
  night.play(passenger, :load)
  night.play(passenger, :fling(pull))
}

pub fn land(edit night: Night) {
  while night.crew.members.any(member => member.is_flying()) { night.tick() }
}

pub fn throw_duds(edit night: Night, thrower: Size, count: Int) {
  for _ in 0..count {
    fling(edit night, thrower, curry, dud)
    land(edit night)
  }
}

// Monday, once the noodles have thrown that many duds.
pub fn after_duds(count: Int) -> Night {
  var night = Week().night
  throw_duds(edit night, noodles, count)
  night
}

pub fn wait_for_morning(edit week: Week) {
  week.night.call_footsteps()
  while not week.night.is_over() { week.night.tick() }
  week.file_report()
}

pub fn idle_until(day: Day) -> Week {
  var week = Week()
  while week.night.day != day {
    wait_for_morning(edit week)
    week.begin_next_night()
  }

  week
}
