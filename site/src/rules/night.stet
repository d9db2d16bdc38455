// One night's climb, from the door's closing to its opening.
//
// This file gives the order in which things happen. Each rule has a file of its own, with its code
// beside the spec functions that judge it:
//
//   countdown.stet      the clock and the footsteps
//   crew.stet           moves and flights
//   stamina.stet        throws, and going limp
//   stars.stet          gold stars
//   clatter.stet        what touching a jar costs
//   spare_seconds.stet  the seconds to spare
//
// In all of them, a claim spells out its numbers from README.md, such as 7 * 60 where the code has
// `footsteps_time`. If the two shared a constant, a slip in it would change both, and still prove.
import ./calendar { Day }
import ./clatter { Clatter }
import ./countdown { Countdown }
import ./crew { Crew }
import ./flight { ticks_per_second }
import ./fridge { Layout, Point }
import ./leftover { Move, Refusal }
import ./menu
import ./spare_seconds
import ./stamina { Stamina }
import ./stars

pub type Night {
  pub readonly day: Day,
  pub readonly layout: Layout,
  pub readonly crew: Crew,
  // By rank. It's no part of a leftover, so it reaches no flight, no report and no other night.
  pub readonly stamina: List<Stamina>,
  // By rank, the catapult that last threw each. It's none after a fling off the cheese.
  pub readonly thrown_by: List<Size?>,
  pub readonly clock: Countdown,
  pub readonly stars_left: List<Point>,
  pub readonly clatters: List<Clatter> = [],
  // The clock waits for the first fling, so that there's time to study the racks.
  pub readonly has_begun: Bool = false,
  // What the timer showed when everyone was first on top.
  pub readonly spare_seconds: Size? = none,
}
  claim @stamina.size == @crew.members.size and @thrown_by.size == @crew.members.size
  // Every catapult has a throw to spend.
  claim every rank, member in @crew.members {
    member.pose is not :hooked(_) or @stamina[rank].throws > 0
  }
  claim stamina.is_never_limp_for_long(@stamina, @has_begun, @clock.left)

pub fn Night.new(day: Day, take crew: Crew) -> Night {
  claim result.clock.footsteps_heard == 0

  stamina = crew.members.map(member => Stamina(menu.throws(member.food, member.age)))
  thrown_by: List<Size?> = List.filled(crew.members.size, none)
  Night {
    day,
    layout: day.layout(),
    crew,
    stamina,
    thrown_by,
    clock: Countdown(day.seconds),
    stars_left: day.stars(),
  }
}

// A night that's over, or none if it couldn't have ended with those stars and seconds.
pub fn Night.ended(day: Day, take crew: Crew, stars_caught: Int, spare_seconds: Int) -> Night? {
  claim if result is some(over) {
    over.clock.left == 0 and over.day == day and over.crew == crew
  }

  var night = Night(day, crew)
  if not (0 <= stars_caught <= night.stars_left.size) { return none }
  if not (0 <= spare_seconds <= day.seconds) { return none }
  night.stars_left.remove_range(0, stars_caught)
  night.spare_seconds = spare_seconds
  night.call_footsteps()
  while night.clock.left > 0 { night.clock.tick() }
  night
}

// Everyone is on the floor with all its throws, under three stars and a full clock that's waiting.
pub spec fn Night.is_untouched(self) -> Bool {
  not @has_begun
    and @clock.left == @day.seconds * 60
    and @stars_left.size == 3
    and @spare_seconds is none
    and @clatters.is_empty()
    and every member in @crew.members { member.seat.shelf == 0 and member.pose is :resting }
    and every rank, member in @crew.members {
      @stamina[rank].throws == menu.throws(member.food, member.age)
    }
}

pub fn Night.is_over(self) -> Bool {
  // Nobody is caught in mid-air, or without fair warning.
  spec all_have_landed = every member in @crew.members { member.pose is not :flying(_, _) }
  claim result == (all_have_landed and @clock.left == 0)
  claim if result { @clock.footsteps_heard >= 7 * 60 }

  @clock.left == 0 and not @crew.members.any(member => member.is_flying())
}

pub fn Night.ticks_to_recover(self, rank: Size) -> Int {
  require rank < @crew.members.size

  @stamina[rank].ticks_to_recover(@clock)
}

pub fn Night.seconds_to_recover(self, rank: Size) -> Int {
  @ticks_to_recover(rank).ceil_div(ticks_per_second)
}

pub fn Night.play(edit self, rank: Size, move: Move) {
  require rank < @crew.members.size

  // A move takes no time, so there's room for a fling until the very last tick.
  claim @clock == old @clock and @spare_seconds == old @spare_seconds
  claim @clatters == old @clatters
  claim if @clock.left > 0 and move is :fling(pull) {
    succeeds == (old @crew.aim(@layout, rank, pull) is not none)
  }

  // So there is for the moves that get one ready, and for a retreat.
  claim if @clock.left > 0 and not old @crew.members[rank].is_flying() {
    match move {
      :hook(_) => succeeds == (@clock.left <= 7 * 60 or old @stamina[rank].throws > 0)
      :load => succeeds == (old @crew.catapult_for(rank) is not none)
      :grab_cheese(_) => succeeds == old @crew.is_stranded(rank)
      :rest => succeeds
      :climb_down => succeeds == (old @crew.members[rank].seat.shelf > 0)
      :fling(_) => true
    }
  }

  // The crew makes the very move that was asked for, whatever the time.
  claim @crew.members.size == old @crew.members.size
  claim if succeeds { crew.has_made(old @crew, @crew, @layout, rank, move) }
  claim if fails { identical(self, old self) }
  claim every i, was in old @crew.members { crew.is_undisturbed(was, @crew.members[i], i == rank) }

  // Only a fling starts the clock, costs a throw, or can earn one back.
  spec is_flung = succeeds and move is :fling(_)
  claim @has_begun == (old @has_begun or is_flung)
  claim stamina.is_spent_by_a_fling(old self, self, rank, is_flung)
  claim stars.know_who_threw(old self, self, rank, is_flung)

  if @clock.left == 0 { fail Refusal.door_open }
  if move is :hook(_) and @stamina[rank].is_limp() { fail Refusal.limp }
  @crew.play(@layout, rank, move)
  if move is not :fling(_) { return }
  @has_begun = true
  @thrown_by[rank] = @crew.catapult_for(rank).map(found => found.0)

  // Off the cheese there's no catapult, and once the footsteps begin, flings are free.
  thrower = @thrown_by[rank] else return
  if @clock.has_footsteps() { return }
  @stamina[thrower].spend(@clock.left)
  if @stamina[thrower].is_limp() { @crew.play(@layout, thrower, :rest) }
}

// Nothing happens until the night has begun.
pub fn Night.tick(edit self) {
  claim @has_begun == old @has_begun and @thrown_by == old @thrown_by
  claim if not @has_begun { identical(self, old self) }
  claim if @has_begun { crew.has_flown_on(old @crew, @crew) }
  claim if @has_begun { countdown.has_run_down(old @clock, @clock) }
  claim countdown.spares_the_footsteps(old @clock, @clock)
  claim if @has_begun { clatter.is_made_by_each_touch(old self, self) }
  claim if @has_begun { clatter.is_the_only_shortcut(old self, self) }
  claim if @has_begun { stamina.comes_back_in_three_ways(old self, self) }
  claim if @has_begun { spare_seconds.are_read_once(old self, self) }

  if not @has_begun { return }
  spare_seconds.note(edit @spare_seconds, @crew, @clock)
  @crew.tick(@layout)
  proof clatter.each_touch_was_foreseen(old @crew.members, @crew.members)
  @clock.tick()
  @clatters += clatter.charge(@crew, edit @clock)
  stamina.recover_by_waiting(edit @stamina, @clock)
  stamina.take_fright(edit @stamina, @clock)
  stars.collect(edit @stars_left, @crew, @thrown_by, edit @stamina)
  if @crew.is_home() { @call_footsteps() }
}

pub fn Night.stars_caught(self) -> Int { @day.stars().size - @stars_left.size }

// Skips to the footsteps, for "End the night" or because everyone is on top.
pub fn Night.call_footsteps(edit self) {
  claim @clock.footsteps_heard == old @clock.footsteps_heard and @clatters == old @clatters
  claim @has_begun and @clock.left == min(old @clock.left, 7 * 60)
  claim spare_seconds.are_given_up_by_a_skip(old self, self)
  claim stamina.comes_back_by_fright_alone(old @stamina, @stamina)

  @has_begun = true
  spare_seconds.note(edit @spare_seconds, @crew, @clock)
  @clock.hurry()
  stamina.take_fright(edit @stamina, @clock)
}
