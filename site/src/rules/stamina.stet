// How many throws a leftover has left tonight, or since when it has been limp.
import ./flight { ticks_per_second }

pub const limp_time = 10 * ticks_per_second

const throws_after_a_rest = 2

pub type Stamina {
  pub readonly full: Int,
  pub readonly throws: Int,
  // The ticks that were left on the night's clock when it last went limp.
  pub readonly limp_since: Size = 0,
}
  // Nobody has more throws than it started the night with.
  claim 0 <= @throws <= @full and @full >= 2

pub fn Stamina.new(throws: Int) -> Stamina {
  require throws >= 2

  Stamina { full: throws, throws }
}

pub fn Stamina.is_limp(self) -> Bool { @throws == 0 }

pub fn Stamina.spend(edit self, ticks_left: Size) {
  proved require @throws > 0

  @throws -= 1
  if @throws == 0 { @limp_since = ticks_left }
}

// A limp spell goes by the night's clock, so whatever a clatter takes off that comes off this too.
pub fn Stamina.rest_needed(self, ticks_left: Size) -> Int { limp_time - (@limp_since - ticks_left) }

pub fn Stamina.rest_until(edit self, ticks_left: Size) {
  if @is_limp() and @rest_needed(ticks_left) <= 0 { @gain(throws_after_a_rest) }
}

pub fn Stamina.take_fright(edit self) {
  if @is_limp() { @gain(1) }
}

pub fn Stamina.win_back(edit self) { @gain(1) }

fn Stamina.gain(edit self, throws: Int) {
  proved require throws > 0

  @throws = min(@throws + throws, @full)
}
