// How many throws a leftover has left tonight, or how long it has yet to lie limp.
import ./flight { ticks_per_second }

pub const limp_time = 10 * ticks_per_second

const throws_after_a_rest = 2

pub type Stamina {
  pub readonly full: Int,
  pub readonly throws: Int,
  pub readonly limp_ticks: Int = 0,
  // The ticks that were left on the night's clock when it last went limp.
  pub readonly limp_since: Size = 0,
}
  // Nobody has more throws than it started the night with.
  claim 0 <= @throws <= @full and @full >= 2
  // Whoever has none is on the way to recovering, which is at most ten seconds off.
  claim if @throws == 0 { 1 <= @limp_ticks <= 10 * 60 } else { @limp_ticks == 0 }

pub fn Stamina.new(throws: Int) -> Stamina {
  require throws >= 2

  Stamina { full: throws, throws }
}

pub fn Stamina.is_limp(self) -> Bool { @throws == 0 }

pub fn Stamina.spend(edit self, ticks_left: Size) {
  proved require @throws > 0

  @throws -= 1
  if @throws == 0 { (@limp_ticks, @limp_since) = (limp_time, ticks_left) }
}

pub fn Stamina.tick(edit self) {
  if not @is_limp() { return }
  if @limp_ticks == 1 { @gain(throws_after_a_rest) } else { @limp_ticks -= 1 }
}

pub fn Stamina.take_fright(edit self) {
  if @is_limp() { @gain(1) }
}

pub fn Stamina.win_back(edit self) { @gain(1) }

fn Stamina.gain(edit self, throws: Int) {
  proved require throws > 0

  @throws = min(@throws + throws, @full)
  @limp_ticks = 0
}
