// One night's climb, from the door's closing to its opening.
import ./calendar { Day }
import ./countdown { Countdown, footsteps_time }
import ./crew { Crew }
import ./flight { Flight, ticks_per_second }
import ./fridge { Layout, Point, Seat }
import ./leftover { Leftover, Move, Refusal }
import ./menu
import ./stamina { Stamina }

const star_reach = 48

pub data Clatter { jar: Seat, seconds_lost: Int }

pub type Night {
  pub readonly day: Day,
  pub readonly layout: Layout,
  pub readonly crew: Crew,
  // By rank. It's no part of a leftover, so it reaches no flight, no report and no other night.
  pub readonly stamina: List<Stamina>,
  // By rank, the catapult that last threw each. It's none after a fling off the cheese.
  thrown_by: List<Size?>,
  pub readonly clock: Countdown,
  pub readonly stars_left: List<Point>,
  pub readonly clatters: List<Clatter> = [],
  // The clock waits for the first fling, so that there's time to study the racks.
  pub readonly has_begun: Bool = false,
  // What the timer showed when everyone was first on top.
  pub readonly spare_seconds: Size? = none,
}
  claim @stamina.size == @crew.members.size and @thrown_by.size == @crew.members.size
  // Every catapult has a throw to spend.
  claim every rank, member in @crew.members {
    member.pose is not :hooked(_) or @stamina[rank].throws > 0
  }
  // Nobody is limp while the clock is waiting, or once the footsteps have begun.
  claim if not @has_begun or @clock.left <= 7 * 60 {
    every energy in @stamina { energy.throws > 0 }
  }
  // Nobody stays limp for ten seconds of the clock, whatever has run it down.
  claim every energy in @stamina {
    energy.throws > 0 or 0 <= energy.limp_since - @clock.left < 10 * 60
  }

pub fn Night.new(day: Day, take crew: Crew) -> Night {
  claim result.clock.footsteps_heard == 0

  stamina = crew.members.map(member => Stamina(menu.throws(member.food, member.age)))
  thrown_by: List<Size?> = List.filled(crew.members.size, none)
  Night {
    day,
    layout: day.layout(),
    crew,
    stamina,
    thrown_by,
    clock: Countdown(day.seconds),
    stars_left: day.stars(),
  }
}

// A night that's over, or none if it couldn't have ended with those stars and seconds.
pub fn Night.ended(day: Day, take crew: Crew, stars_caught: Int, spare_seconds: Int) -> Night? {
  claim if result is some(over) {
    over.clock.left == 0 and over.day == day and over.crew == crew
  }

  var night = Night(day, crew)
  if not (0 <= stars_caught <= night.stars_left.size) { return none }
  if not (0 <= spare_seconds <= day.seconds) { return none }
  night.stars_left.remove_range(0, stars_caught)
  night.spare_seconds = spare_seconds
  night.call_footsteps()
  while night.clock.left > 0 { night.clock.tick() }
  night
}

// Everyone is on the floor with all its throws, under three stars and a full clock that's waiting.
pub spec fn Night.is_untouched(self) -> Bool {
  not @has_begun
    and @clock.left == @day.seconds * 60
    and @stars_left.size == 3
    and @spare_seconds is none
    and @clatters.is_empty()
    and every member in @crew.members { member.seat.shelf == 0 and member.pose is :resting }
    and every rank, member in @crew.members {
      @stamina[rank].throws == menu.throws(member.food, member.age)
    }
}

pub fn Night.is_over(self) -> Bool {
  // Nobody is caught in mid-air, or without fair warning.
  spec all_have_landed = every member in @crew.members { member.pose is not :flying(_, _) }
  claim result == (all_have_landed and @clock.left == 0)
  claim if result { @clock.footsteps_heard >= 7 * 60 }

  @clock.left == 0 and not @crew.members.any(member => member.is_flying())
}

// How long someone has yet to lie limp, which the footsteps may cut short.
pub fn Night.ticks_to_recover(self, rank: Size) -> Int {
  require rank < @crew.members.size

  if @stamina[rank].is_limp() {
    min(@stamina[rank].rest_needed(@clock.left), @clock.left - footsteps_time)
  } else {
    0
  }
}

pub fn Night.seconds_to_recover(self, rank: Size) -> Int {
  @ticks_to_recover(rank).ceil_div(ticks_per_second)
}

pub fn Night.play(edit self, rank: Size, move: Move) {
  require rank < @crew.members.size

  // A move takes no time, so there's room for a fling until the very last tick.
  claim @clock == old @clock and @spare_seconds == old @spare_seconds
  claim @clatters == old @clatters
  claim if @clock.left > 0 and move is :fling(pull) {
    succeeds == (old @crew.aim(@layout, rank, pull) is not none)
  }

  // So there is for the moves that get one ready, and for a retreat.
  claim if @clock.left > 0 and not old @crew.members[rank].is_flying() {
    match move {
      :hook(_) => succeeds == (@clock.left <= 7 * 60 or old @stamina[rank].throws > 0)
      :load => succeeds == (old @crew.catapult_for(rank) is not none)
      :grab_cheese(_) => succeeds == old @crew.is_stranded(rank)
      :rest => succeeds
      :climb_down => succeeds == (old @crew.members[rank].seat.shelf > 0)
      :fling(_) => true
    }
  }

  // The crew makes the very move that was asked for, whatever the time.
  claim @crew.members.size == old @crew.members.size
  claim if succeeds { crew.has_made(old @crew, @crew, @layout, rank, move) }
  claim if fails { identical(self, old self) }
  claim every i, was in old @crew.members { crew.is_undisturbed(was, @crew.members[i], i == rank) }
  claim @has_begun == (old @has_begun or (succeeds and move is :fling(_)))

  // Before the footsteps, a fling costs its catapult a throw that it had. Nothing else costs any.
  claim every i, was in old @stamina {
    if succeeds and move is :fling(_) and @clock.left > 7 * 60 and would_throw(old @crew, i, rank) {
      was.throws >= 1
        and @stamina[i].throws == was.throws - 1
        and @stamina[i].full == was.full
        and (was.throws > 1
          or (@stamina[i].limp_since == @clock.left and @crew.members[i].pose is :resting))
    } else {
      @stamina[i] == was
    }
  }

  // It's remembered who threw whom, for the stars.
  claim every i in 0..@crew.members.size {
    if succeeds and move is :fling(_) and i == rank {
      every thrower in 0..@crew.members.size {
        (@thrown_by[i] == thrower) == would_throw(old @crew, thrower, rank)
      }
    } else {
      @thrown_by[i] == (old @thrown_by)[i]
    }
  }

  if @clock.left == 0 { fail Refusal.door_open }
  if move is :hook(_) and @stamina[rank].is_limp() { fail Refusal.limp }
  @crew.play(@layout, rank, move)
  if move is not :fling(_) { return }
  @has_begun = true
  @thrown_by[rank] = @crew.catapult_for(rank).map(found => found.0)

  // Off the cheese there's no catapult, and once the footsteps begin, flings are free.
  thrower = @thrown_by[rank] else return
  if @clock.has_footsteps() { return }
  @stamina[thrower].spend(@clock.left)
  if @stamina[thrower].is_limp() { @crew.play(@layout, thrower, :rest) }
}

spec fn would_throw(crew: Crew, thrower: Int, passenger: Int) -> Bool {
  0 <= passenger < thrower < crew.members.size
    and crew.members[thrower].pose is :hooked(_)
    and crew.members[thrower].seat.shelf == crew.members[passenger].seat.shelf
}

pub fn Night.tick(edit self) {
  // The footsteps can't be hurried, and none is counted while the page says that all is quiet.
  claim @clock.footsteps_heard
    <= old @clock.footsteps_heard + (if old @clock.has_footsteps() { 1 } else { 0 })

  // Once it has begun, the clock runs down, and every flight goes on by one point.
  claim @has_begun == old @has_begun and @crew.members.size == old @crew.members.size
  claim if @has_begun {
    @clock.left <= max(old @clock.left - 1, 0)
  } else {
    identical(self, old self)
  }

  claim if @has_begun {
    every rank, was in old @crew.members { crew.keeps_its_course(was, @crew.members[rank]) }
  }

  // Each flight that has just come to its first touch makes one clatter, and nothing else does.
  spec hits = (old @crew).members.filter_map(member => next_hit(member))
  claim if @has_begun {
    @clatters.map(it => it.jar) == (old @clatters).map(it => it.jar) + hits
  }

  // While anyone is in the air or has climbing to do, only those clatters cut a night short.
  claim if @has_begun
      and any member in @crew.members { member.seat.shelf < 3 or member.is_flying() } {
    @clock.left == after_clatters(max(old @clock.left - 1, 0), hits.size)
  }

  // Whatever happens, no tick takes more than itself out of the footsteps.
  claim @clock.left >= min(old @clock.left - 1, 7 * 60)

  // The seconds to spare are read just once, whether a move or a landing brought everyone home.
  claim if @has_begun {
    @spare_seconds
      == (old @spare_seconds
        else timer_if_home(old @crew, old @clock.left)
        else timer_if_home(@crew, max(old @clock.left - 1, 0)))
  }

  // Throws come back by a full rest, by fright and by stars, and in no other way. The clatters
  // count toward a rest, and a skip to the footsteps doesn't.
  spec rested_until = after_clatters(max(old @clock.left - 1, 0), hits.size)
  claim @thrown_by == old @thrown_by
  claim every rank, was in old @stamina {
    stars = (old @stars_left).count(star => is_earned_by(@crew, @thrown_by, star, rank))
    not @has_begun
      or (@stamina[rank].full == was.full
        and @stamina[rank].throws
          == min(after_a_tick(was, rested_until, @clock.left) + stars, was.full))
  }

  // No tick makes anyone limp, or starts a spell over.
  claim every rank, was in old @stamina { @stamina[rank].throws > 0 or @stamina[rank] == was }

  if not @has_begun { return }
  @note_spare_seconds()
  @crew.tick(@layout)
  @clock.tick()
  @clatters += clatter(@crew, edit @clock)
  recover(edit @stamina, @clock)
  @catch_stars()
  if @crew.is_home() { @call_footsteps() }
}

fn clatter(crew: Crew, edit clock: Countdown) -> List<Clatter> {
  claim result.map(it => it.jar) == crew.members.filter_map(member => member.jar_struck())
  claim clock.left == after_clatters(old clock.left, result.size)
  claim clock.footsteps_heard == old clock.footsteps_heard

  // Between them, they own up to just what the timer dropped by.
  claim result.sum(it => it.seconds_lost) == old clock.seconds_left() - clock.seconds_left()

  var made = List<Clatter>()
  for member in crew.members {
    jar = member.jar_struck() else continue
    made.push(Clatter { jar, seconds_lost: clock.clatter() })
  }

  made
}

// The jar that a flier will first touch on the next tick.
spec fn next_hit(member: Leftover) -> Seat? {
  :flying(course, tick) = member.pose else return none
  touch = try course.first_touch
  if touch.tick == tick + 1 and touch.tick < course.path.size { touch.jar } else { none }
}

// A flight only goes forward, a point at a time, so it comes to its first touch just once.
pub proof fn a_flight_clatters_once(course: Flight, member: Leftover, earlier: Size, later: Size) {
  require earlier < later
  claim next_hit(Leftover { ..member, pose: :flying(course, earlier) }) is none
    or next_hit(Leftover { ..member, pose: :flying(course, later) }) is none
}

spec fn after_clatters(ticks_left: Int, clatters: Int) -> Int {
  if ticks_left <= 7 * 60 { ticks_left } else { max(ticks_left - clatters * 5 * 60, 7 * 60) }
}

spec fn after_a_tick(was: Stamina, rested_until: Int, ticks_left: Int) -> Int {
  if was.throws > 0 { return was.throws }
  if was.limp_since - rested_until >= 10 * 60 { 2 } else if ticks_left <= 7 * 60 { 1 } else { 0 }
}

spec fn is_earned_by(crew: Crew, thrown_by: [Size?], star: Point, thrower: Int) -> Bool {
  catcher_of(crew, star) is some(catcher)
    and catcher < thrown_by.size
    and thrown_by[catcher] == thrower
}

fn recover(edit everyone: [Stamina], clock: Countdown) {
  claim every rank, was in old everyone {
    everyone[rank].full == was.full
      and everyone[rank].throws == after_a_tick(was, clock.left, clock.left)
      and (everyone[rank].throws > 0 or everyone[rank] == was)
  }

  for edit energy in everyone {
    energy.rest_until(clock.left)
    if clock.has_footsteps() { energy.take_fright() }
  }
}

fn Night.catch_stars(edit self) {
  claim identical(self, Night { ..old self, stamina: @stamina, stars_left: @stars_left })
  claim every rank, was in old @stamina {
    has_won_back(
      was,
      @stamina[rank],
      (old @stars_left).count(star => is_earned_by(@crew, @thrown_by, star, rank)),
    )
  }

  for done, star in @stars_left {
    invariant every rank, was in old @stamina {
      has_won_back(
        was,
        @stamina[rank],
        @stars_left[..done].count(it => is_earned_by(@crew, @thrown_by, it, rank)),
      )
    }

    catcher = catcher_of(@crew, star) else continue
    if @thrown_by[catcher] is some(thrower) { @stamina[thrower].win_back() }
  }

  @stars_left.retain(star => catcher_of(@crew, star) is none)
}

spec fn has_won_back(was: Stamina, now: Stamina, stars: Int) -> Bool {
  now.full == was.full
    and now.throws == min(was.throws + stars, was.full)
    and (now.throws > 0 or now == was)
}

// If two reach a star on the same tick, it's the elder's.
fn catcher_of(crew: Crew, star: Point) -> Size? {
  crew.members.find_where(
    member => member.is_flying() and member.position().distance(star) <= star_reach
  )
}

pub fn Night.stars_caught(self) -> Int { @day.stars().size - @stars_left.size }

pub fn Night.call_footsteps(edit self) {
  claim @clock.footsteps_heard == old @clock.footsteps_heard and @clatters == old @clatters
  claim @has_begun and @clock.left == min(old @clock.left, 7 * 60)

  // The seconds that are skipped count for nothing, unless everyone was home already.
  claim @spare_seconds == (old @spare_seconds else timer_if_home(@crew, old @clock.left))

  // The limp get one throw, and the others keep what they have.
  claim every rank, was in old @stamina { @stamina[rank].throws == max(was.throws, 1) }

  @has_begun = true
  @note_spare_seconds()
  @clock.hurry()
  for edit energy in @stamina { energy.take_fright() }
}

fn Night.note_spare_seconds(edit self) {
  if @spare_seconds is none and @crew.is_home() { @spare_seconds = @clock.seconds_left() }
}

spec fn timer_if_home(crew: Crew, ticks_left: Int) -> Int? {
  is_home = every member in crew.members {
    member.seat.shelf == 3 and not member.is_dangling() and not member.is_flying()
  }

  if is_home { (ticks_left + 59) / 60 } else { none }
}
