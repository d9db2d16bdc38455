// Throws, and going limp. A catapult that has spent its last throw is limp, and throws come back in
// three ways: by waiting, by fright at the footsteps, and by a star.
import ./clatter
import ./countdown { Countdown, footsteps_time }
import ./crew { Crew }
import ./flight { ticks_per_second }
import ./night { Night }
import ./stars

pub const limp_time = 10 * ticks_per_second

const throws_for_waiting = 2

pub type Stamina {
  pub readonly full: Int,
  pub readonly throws: Int,
  // The ticks that were left on the night's clock when it last went limp.
  pub readonly limp_since: Size = 0,
}
  // Nobody has more throws than it started the night with.
  claim 0 <= @throws <= @full and @full >= 2

pub fn Stamina.new(throws: Int) -> Stamina {
  require throws >= 2

  Stamina { full: throws, throws }
}

pub fn Stamina.is_limp(self) -> Bool { @throws == 0 }

pub fn Stamina.spend(edit self, ticks_left: Size) {
  proved require @throws > 0

  @throws -= 1
  if @throws == 0 { @limp_since = ticks_left }
}

// Before the footsteps, a fling costs its catapult a throw that it had. No other move costs any.
pub spec fn is_spent_by_a_fling(was: Night, now: Night, mover: Int, is_flung: Bool) -> Bool {
  now.stamina.size == was.stamina.size and every rank, before in was.stamina {
    after = now.stamina[rank]
    if is_flung and now.clock.left > 7 * 60 and would_throw(was.crew, rank, mover) {
      before.throws >= 1
        and after.throws == before.throws - 1
        and after.full == before.full
        and (before.throws > 1
          or (after.limp_since == now.clock.left and now.crew.members[rank].pose is :resting))
    } else {
      after == before
    }
  }
}

pub spec fn would_throw(crew: Crew, thrower: Int, passenger: Int) -> Bool {
  0 <= passenger < thrower < crew.members.size
    and crew.members[thrower].pose is :hooked(_)
    and crew.members[thrower].seat.shelf == crew.members[passenger].seat.shelf
}

// The first way back. Whoever has been limp for ten seconds has 2 throws.
pub fn recover_by_waiting(edit everyone: [Stamina], clock: Countdown) {
  claim every rank, was in old everyone {
    has_come_to(was, everyone[rank], throws_after_waiting(was, clock.left))
  }

  for edit stamina in everyone {
    if stamina.is_limp() and stamina.ticks_to_wait(clock) <= 0 { stamina.gain(throws_for_waiting) }
  }
}

// A limp spell goes by the night's clock, so whatever a clatter takes off that comes off this too.
fn Stamina.ticks_to_wait(self, clock: Countdown) -> Int { limp_time - (@limp_since - clock.left) }

spec fn throws_after_waiting(was: Stamina, ticks_left: Int) -> Int {
  if was.throws == 0 and was.limp_since - ticks_left >= 10 * 60 { 2 } else { was.throws }
}

// The second way back. Once the footsteps have begun, whoever is still limp has 1 throw.
pub fn take_fright(edit everyone: [Stamina], clock: Countdown) {
  claim every rank, was in old everyone {
    has_come_to(was, everyone[rank], throws_after_fright(was.throws, clock.left))
  }

  if not clock.has_footsteps() { return }
  for edit stamina in everyone {
    if stamina.is_limp() { stamina.gain(1) }
  }
}

spec fn throws_after_fright(throws: Int, ticks_left: Int) -> Int {
  if throws == 0 and ticks_left <= 7 * 60 { 1 } else { throws }
}

// The third way back. stars.stet decides who has earned it.
pub fn Stamina.win_back(edit self) { @gain(1) }

fn Stamina.gain(edit self, throws: Int) {
  proved require throws > 0

  @throws = min(@throws + throws, @full)
}

// How long it has yet to lie limp, which the footsteps may cut short.
pub fn Stamina.ticks_to_recover(self, clock: Countdown) -> Int {
  if @is_limp() { min(@ticks_to_wait(clock), clock.left - footsteps_time) } else { 0 }
}

// In a tick, throws come back in those three ways, in that order, and in no other way.
pub spec fn comes_back_in_three_ways(was: Night, now: Night) -> Bool {
  now.stamina.size == was.stamina.size and every rank, before in was.stamina {
    // The tick may end with a skip to the footsteps. The seconds that it skips count toward
    // nobody's ten, so waiting goes by the clock before the skip, and fright by the one after it.
    waited = throws_after_waiting(before, clatter.ticks_left_before_any_skip(was))
    frightened = throws_after_fright(waited, now.clock.left)
    earned = stars.count_earned(was.stars_left, now.crew, now.thrown_by, rank)
    has_come_to(before, now.stamina[rank], min(frightened + earned, before.full))
  }
}

// In a skip to the footsteps, the limp get one throw, and the others keep what they have.
pub spec fn comes_back_by_fright_alone(was: [Stamina], now: [Stamina]) -> Bool {
  now.size == was.size and every rank, before in was { now[rank].throws == max(before.throws, 1) }
}

// It has that many throws, under the same limit. If that's none, it was limp already, and its spell
// hasn't started over.
pub spec fn has_come_to(was: Stamina, now: Stamina, throws: Int) -> Bool {
  now.throws == throws and now.full == was.full and (now.throws > 0 or now == was)
}

// Nobody is limp while the clock is waiting, or once the footsteps have begun. And nobody stays
// limp for ten seconds of the clock, whatever has run it down.
pub spec fn is_never_limp_for_long(everyone: [Stamina], has_begun: Bool, ticks_left: Int) -> Bool {
  every stamina in everyone {
    stamina.throws > 0
      or (has_begun and ticks_left > 7 * 60 and 0 <= stamina.limp_since - ticks_left < 10 * 60)
  }
}
