// The time until the door opens, in ticks.
import ./flight { ticks_per_second }

pub const footsteps_time = 7 * ticks_per_second
pub const clatter_seconds = 5

pub type Countdown { pub readonly left: Size, pub readonly footsteps_heard: Size = 0 }
  // The door can't open until the footsteps have been heard for seven whole seconds.
  claim @footsteps_heard + @left >= 7 * 60

pub fn Countdown.new(seconds: Size) -> Countdown {
  require seconds >= 7

  Countdown { left: seconds * ticks_per_second }
}

pub fn Countdown.has_footsteps(self) -> Bool { @left <= footsteps_time }
pub fn Countdown.seconds_left(self) -> Int { @left.ceil_div(ticks_per_second) }

pub fn Countdown.tick(edit self) {
  claim @left == max(old @left - 1, 0)
  claim @footsteps_heard <= old @footsteps_heard + (if old @has_footsteps() { 1 } else { 0 })

  if @left == 0 { return }
  if @has_footsteps() { @footsteps_heard += 1 }
  @left -= 1
}

// Brings the door nearer, but never at the footsteps' expense. Returns what the timer dropped by.
pub fn Countdown.clatter(edit self) -> Int {
  claim @left == (if old @left <= 7 * 60 { old @left } else { max(old @left - 5 * 60, 7 * 60) })
  claim @footsteps_heard == old @footsteps_heard
  claim result == old @seconds_left() - @seconds_left() and 0 <= result <= 5

  if @has_footsteps() { return 0 }
  before = @seconds_left()
  @left = max(@left - clatter_seconds * ticks_per_second, footsteps_time)
  before - @seconds_left()
}

// Skips to the first footstep.
pub fn Countdown.hurry(edit self) {
  claim @footsteps_heard == old @footsteps_heard and @left == min(old @left, 7 * 60)

  @left = min(@left, footsteps_time)
}

// A tick of the night takes at least itself off the clock.
pub spec fn has_run_down(was: Countdown, now: Countdown) -> Bool {
  now.left <= max(was.left - 1, 0)
}

// Whatever happens in a tick of the night, it takes no more than itself out of the footsteps. They
// can't be hurried, and none is counted while the page says that all is quiet.
pub spec fn spares_the_footsteps(was: Countdown, now: Countdown) -> Bool {
  now.left >= min(was.left - 1, 7 * 60)
    and now.footsteps_heard <= was.footsteps_heard + (if was.has_footsteps() { 1 } else { 0 })
}
