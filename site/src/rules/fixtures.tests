import ./calendar { Day }
import ./crew { Crew }
import ./flight { Pull }
import ./fridge { Bay, Seat, Shelf }
import ./leftover { Leftover, Move }
import ./night { Night }
import ./week { Week }

pub const curry = 0
pub const dumpling = 1
pub const noodles = 2

// Monday's three, each on the shelf that's given for it.
pub fn trio(curry_shelf: Shelf, dumpling_shelf: Shelf, noodles_shelf: Shelf) -> Crew {
  var three = Crew()
  three.join(Leftover { food: :curry, age: 9, seat: Seat { shelf: curry_shelf, column: 1 } })
  three.join(Leftover { food: :dumpling, age: 4, seat: Seat { shelf: dumpling_shelf, column: 2 } })
  three.join(Leftover { food: :noodles, age: 1, seat: Seat { shelf: noodles_shelf, column: 8 } })
  three
}

// From the floor's middle bay, this drops the curry back on the floor, and catches no star.
pub const dud = Pull { x: 0, y: 30 }

// From the floor's bay 4 on Monday, the noodles land each on the second shelf with these.
pub const curry_lob = Pull { x: 30, y: 90 }
pub const dumpling_lob = Pull { x: 30, y: 85 }

pub fn pass(edit night: Night, ticks: Int) {
  for _ in 0..ticks { night.tick() }
}

// A clatter, or a skip to the footsteps, can take the clock past that.
pub fn pass_until(edit night: Night, ticks_left: Int) {
  while night.clock.left > ticks_left { night.tick() }
}

pub fn pass_until_over(edit night: Night) {
  while not night.is_over() { night.tick() }
}

pub fn fling(edit night: Night, thrower: Size, passenger: Size, pull: Pull, bay: Bay = 5) {
  night.play(thrower, :hook(bay))
  night.play(passenger, :load)
  night.play(passenger, :fling(pull))
}

pub fn land(edit night: Night) {
  while night.crew.members.any(member => member.is_flying()) { night.tick() }
}

pub fn throws(night: Night) -> List<Int> { night.stamina.map(it => it.throws) }

pub fn throw_duds(edit night: Night, thrower: Size, count: Int) {
  for _ in 0..count {
    fling(edit night, thrower, curry, dud)
    land(edit night)
  }
}

// Monday, once the noodles have thrown that many duds.
pub fn after_duds(count: Int) -> Night {
  var night = Week().night
  throw_duds(edit night, noodles, count)
  night
}

pub fn wait_for_morning(edit week: Week) {
  week.night.call_footsteps()
  pass_until_over(edit week.night)
  week.file_report()
}

pub fn idle_until(day: Day) -> Week {
  var week = Week()
  while week.night.day != day {
    wait_for_morning(edit week)
    week.begin_next_night()
  }

  week
}

// The morning after that night, when it and all those before it were ended without a move.
pub fn idle_through(day: Day) -> Week {
  var week = idle_until(day)
  wait_for_morning(edit week)
  week
}

// The player below takes half a second over each move, and another second to aim.
pub fn play_slowly(edit night: Night, rank: Size, move: Move) {
  pass(edit night, if move is :fling(_) { 90 } else { 30 })
  night.play(rank, move)
  while night.crew.members[rank].is_flying() { night.tick() }
}

// Flings a leftover up just one shelf, which is the slowest way to win.
fn raise(edit night: Night, rank: Size) {
  goal = night.crew.members[rank].seat.shelf + 1
  for y in 70..=130 by 10 {
    for x in -60..=60 by 10 {
      pull = Pull.toward(x, y)
      if night.crew.aim(night.layout, rank, pull)?.shelf() == goal {
        return play_slowly(edit night, rank, :fling(pull))
      }
    }
  }

  panic("no pull reaches shelf {goal} on {night.day.label}")
}

pub fn climb(edit night: Night) {
  youngest = night.crew.members.size - 1
  for _ in 0..3 {
    bay: Bay = night.layout.open_bay(night.crew.members[youngest].seat)
    for rank in 0..youngest {
      if night.crew.catapult_for(rank) is none {
        while night.stamina[rank + 1..].all(it => it.is_limp()) { night.tick() }
        thrower = night.stamina.find_last_where(it => not it.is_limp()) else panic("all are limp")
        play_slowly(edit night, thrower, :hook(bay))
      }

      play_slowly(edit night, rank, :load)
      raise(edit night, rank)
    }

    play_slowly(edit night, youngest, :grab_cheese(bay))
    raise(edit night, youngest)
  }
}

// The morning after that night, when it and all those before it were swept.
pub fn sweep_through(day: Day) -> Week {
  var week = Week()
  loop {
    climb(edit week.night)
    wait_for_morning(edit week)
    if week.night.day == day { return week }
    week.begin_next_night()
  }
}
