// The seconds to spare, which are what the timer shows when everyone is first on top.
import ./countdown { Countdown }
import ./crew { Crew }
import ./night { Night }

pub fn note(edit noted: Size?, crew: Crew, clock: Countdown) {
  if noted is none and crew.is_home() { noted = clock.seconds_left() }
}

// A tick reads them only if nothing has yet, whether a move or a landing brought everyone home.
pub spec fn are_read_once(was: Night, now: Night) -> Bool {
  now.spare_seconds
    == (was.spare_seconds
      else timer_if_home(was.crew, was.clock.left)
      else timer_if_home(now.crew, max(was.clock.left - 1, 0)))
}

// The seconds that are skipped count for nothing, unless everyone was home already.
pub spec fn are_given_up_by_a_skip(was: Night, now: Night) -> Bool {
  now.spare_seconds == (was.spare_seconds else timer_if_home(now.crew, was.clock.left))
}

spec fn timer_if_home(crew: Crew, ticks_left: Int) -> Int? {
  is_home = every member in crew.members {
    member.seat.shelf == 3 and not member.is_dangling() and not member.is_flying()
  }

  if is_home { (ticks_left + 59) / 60 } else { none }
}
