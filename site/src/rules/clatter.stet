// What a flight that touches a jar costs. The touch itself is found in flight.stet.
import ./countdown { Countdown }
import ./crew { Crew }
import ./flight { Flight }
import ./fridge { Seat }
import ./leftover { Leftover }
import ./night { Night }

pub data Clatter { jar: Seat, seconds_lost: Int }

// Makes a clatter for each flight that's at its first touch, and takes their cost off the clock.
pub fn charge(crew: Crew, edit clock: Countdown) -> List<Clatter> {
  claim result.map(it => it.jar) == crew.members.filter_map(member => member.jar_struck())
  claim clock.left == ticks_left_after(old clock.left, result.size)
  claim clock.footsteps_heard == old clock.footsteps_heard

  // Between them, they own up to just what the timer dropped by.
  claim result.sum(it => it.seconds_lost) == old clock.seconds_left() - clock.seconds_left()

  var made = List<Clatter>()
  for member in crew.members {
    jar = member.jar_struck() else continue
    made.push(Clatter { jar, seconds_lost: clock.clatter() })
  }

  made
}

// In a tick, each flight that comes to its first touch makes one clatter, and nothing else does.
pub spec fn is_made_by_each_touch(was: Night, now: Night) -> Bool {
  now.clatters.map(it => it.jar)
    == was.clatters.map(it => it.jar) + was.crew.members.filter_map(member => next_hit(member))
}

// While anyone is in the air or has climbing to do, only those clatters cut a night short.
pub spec fn is_the_only_shortcut(was: Night, now: Night) -> Bool {
  if any member in now.crew.members { member.seat.shelf < 3 or member.is_flying() } {
    now.clock.left == ticks_left_before_any_skip(was)
  }
}

// The clock after the next tick and its clatters, but before any skip to the footsteps.
pub spec fn ticks_left_before_any_skip(night: Night) -> Int {
  hits = night.crew.members.filter_map(member => next_hit(member))
  ticks_left_after(max(night.clock.left - 1, 0), hits.size)
}

spec fn ticks_left_after(ticks_left: Int, clatters: Int) -> Int {
  if ticks_left <= 7 * 60 { ticks_left } else { max(ticks_left - clatters * 5 * 60, 7 * 60) }
}

// The jar that a flier will first touch on the next tick.
spec fn next_hit(member: Leftover) -> Seat? {
  :flying(course, tick) = member.pose else return none
  touch = try course.first_touch
  if touch.tick == tick + 1 and touch.tick < course.path.size { touch.jar } else { none }
}

// The touches that `charge` finds after a tick are those that `next_hit` foresaw before it.
pub proof fn each_touch_was_foreseen(was: [Leftover], now: [Leftover]) {
  require now.size == was.size
  require every rank, member in was { now[rank].jar_struck() == next_hit(member) }
  claim now.filter_map(member => member.jar_struck()) == was.filter_map(member => next_hit(member))

  if was.size > 0 {
    each_touch_was_foreseen(was[..was.size - 1], now[..now.size - 1])
  }
}

// A flight only goes forward, a point at a time, so it comes to its first touch just once.
pub proof fn a_flight_clatters_once(course: Flight, member: Leftover, earlier: Size, later: Size) {
  require earlier < later
  claim next_hit(Leftover { ..member, pose: :flying(course, earlier) }) is none
    or next_hit(Leftover { ..member, pose: :flying(course, later) }) is none
}
