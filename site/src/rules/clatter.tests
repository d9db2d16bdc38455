import ./fixtures {
  after_duds, curry, curry_lob, dumpling, dumpling_lob, fling, idle_until, land, noodles, pass,
  pass_until, pass_until_over, throws,
}
import ./flight { Pull }
import ./fridge { Seat }

// On Monday, from the middle bay, this hits the left jar.
const at_the_jar = Pull { x: 110, y: 0 }

// By hand: the curry has 345 units to go, at 4.624 a step and four steps a tick.
const ticks_to_the_jar = 19

const left_jar = Seat { shelf: 0, column: 0 }

fn youngest(night: Night) -> Size { night.crew.members.size - 1 }
fn losses(night: Night) -> List<Int> { night.clatters.map(it => it.seconds_lost) }

// What the timer shows, in turn, until everyone has landed.
fn readings(edit night: Night) -> List<Int> {
  var shown: List<Int> = [night.clock.seconds_left()]
  while night.crew.members.any(member => member.is_flying()) {
    night.tick()
    if shown.last() != night.clock.seconds_left() { shown.push(night.clock.seconds_left()) }
  }

  shown
}

test "the timer drops by five as the curry reaches the jar, and there's no other fine" {
  var night = after_duds(0)
  fling(edit night, noodles, curry, at_the_jar)
  pass(edit night, ticks_to_the_jar - 1)
  expect night.clock.seconds_left() == 90 and night.clatters.is_empty()
  night.tick()
  expect night.clock.left == 85 * 60 - ticks_to_the_jar
  expect readings(edit night) == [85] and night.crew.members[curry].seat.shelf == 0
  expect night.clatters == [Clatter { jar: left_jar, seconds_lost: 5 }]
  expect throws(night) == [2, 2, 5]
}

test "a flight that falls short, or goes up a shelf, makes no clatter" {
  (bay, pull, shelf) = each((5, Pull { x: 70, y: 0 }, 0), (4, curry_lob, 1))
  var night = after_duds(0)
  fling(edit night, noodles, curry, pull, bay: bay)
  expect readings(edit night) == [90] and night.clatters.is_empty()
  expect night.crew.members[curry].seat.shelf == shelf
}

test "a flight that hits two jars clatters once, at the first" {
  var night = idle_until(:tuesday).night
  fling(edit night, youngest(night), noodles, Pull { x: -120, y: 10 })
  expect readings(edit night) == [70, 65]
  expect night.clatters.map(it => it.jar) == [Seat { shelf: 0, column: 9 }]
}

test "a flight can catch a star and clatter too" {
  var week = idle_until(:tuesday)
  fling(edit week.night, 3, curry, Pull { x: 50, y: 70 }, bay: 4)
  expect readings(edit week.night) == [70, 65] and week.night.crew.members[curry].seat.shelf == 1
  expect week.night.clatters.map(it => it.jar) == [Seat { shelf: 1, column: 0 }]
  expect week.night.stamina[3].throws == 4
  fixtures.wait_for_morning(edit week)
  expect week.report()?.star_bonus() == 40 and week.score() == 100 + 40
}

test "bouncing on a lid clatters once for each flight" {
  var night = idle_until(:saturday).night
  pancakes = youngest(night) - 1
  fling(edit night, youngest(night), pancakes, Pull { x: 0, y: 30 })
  expect night.crew.members[pancakes].pose is :flying(course, _) and course.bumps.size > 1
  expect readings(edit night) == [95, 90]
  (before, ticks) = (copy night.clock.left, 95 * 60 - 300 - night.clock.left)
  fling(edit night, youngest(night), pancakes, Pull { x: 0, y: 30 })
  land(edit night)
  expect night.clock.left == before - ticks - 300 and losses(night) == [5, 5]
}

test "a flight off the cheese clatters too" {
  var night = after_duds(0)
  for (passenger, lob) in [(curry, curry_lob), (dumpling, dumpling_lob)] {
    fling(edit night, noodles, passenger, lob, bay: 4)
    land(edit night)
    expect night.crew.members[passenger].seat.shelf == 1 and night.clatters.is_empty()
  }

  night.play(noodles, :grab_cheese(4))
  night.play(noodles, :fling(Pull { x: 100, y: 0 }))
  land(edit night)
  expect night.clatters == [Clatter { jar: left_jar, seconds_lost: 5 }]
}

test "two flights that hit on the same tick make two clatters, which share what there is to lose" {
  (ticks_left, lost, after) =
    each((60 * 60, [5, 5], 50 * 60), (14 * 60, [5, 2], 7 * 60), (9 * 60, [2, 0], 7 * 60))
  var night = after_duds(1)
  pass_until(edit night, ticks_left + ticks_to_the_jar)
  fling(edit night, noodles, curry, at_the_jar)
  fling(edit night, noodles, dumpling, Pull { x: -104, y: 0 })
  pass(edit night, ticks_to_the_jar - 1)
  expect night.clatters.is_empty()
  night.tick()
  expect losses(night) == lost and night.clock.left == after
  expect night.clatters.map(it => it.jar.column) == [0, 10]
}

test "a clatter can start the footsteps, but never shortens them" {
  // These are the ticks that are left at the hit, the seconds lost, and the ticks left after it.
  (ticks_left, lost, after) = each(
    (721, 5, 421),
    (720, 5, 420),
    (600, 3, 420),
    (421, 1, 420),
    (420, 0, 420),
    (200, 0, 200),
    (-5, 0, 0),
  )

  var night = after_duds(1)
  pass_until(edit night, ticks_left + ticks_to_the_jar)
  fling(edit night, noodles, curry, at_the_jar)
  pass(edit night, ticks_to_the_jar)
  expect losses(night) == [lost] and night.clock.left == after
  pass_until_over(edit night)
  expect night.clock.footsteps_heard == 7 * 60
}

// Monday, just as the noodles have spent their last throw on that pull.
fn gone_limp(seconds_left: Int, pull: Pull) -> Night {
  var night = after_duds(5)
  pass_until(edit night, seconds_left * 60)
  fling(edit night, noodles, curry, pull)
  night
}

fn pass_until_a_clatter(edit night: Night) {
  while night.clatters.is_empty() {
    expect night.stamina[noodles].is_limp()
    night.tick()
  }
}

test "noodles that go limp at 80 s recover at 70 s, with a clatter or without" {
  var night = gone_limp(80, each(at_the_jar, fixtures.dud))
  pass_until(edit night, 75 * 60)
  expect night.clock.seconds_left() == 75 and night.seconds_to_recover(noodles) == 5
  pass_until(edit night, 70 * 60 + 1)
  expect night.stamina[noodles].is_limp()
  night.tick()
  expect night.stamina[noodles].throws == 2
}

test "a clatter that uses up someone else's ten seconds gives 2 throws, even into the footsteps" {
  // These are the timer at the noodles' last throw, at the dumpling's throw, and after the hit.
  (limp_at, thrown_at, after, throws) =
    each((80, 73, 68, 2), (18, 10, 7, 2), (17, 10, 7, 2), (16, 10, 7, 1), (15, 10, 7, 1))
  var night = gone_limp(limp_at, fixtures.dud)
  pass_until(edit night, thrown_at * 60)
  fling(edit night, dumpling, curry, Pull { x: 130, y: 0 })
  pass_until_a_clatter(edit night)
  expect night.clock.seconds_left() == after and night.stamina[noodles].throws == throws
  night.play(noodles, :hook(5))
}

test "a clatter comes off every limp spell at once" {
  var night = gone_limp(80, fixtures.dud)
  land(edit night)
  fixtures.throw_duds(edit night, dumpling, 1)
  pass_until(edit night, 77 * 60)
  fling(edit night, dumpling, curry, Pull { x: 130, y: 0 })
  pass_until_a_clatter(edit night)
  expect night.clock.seconds_left() == 72
  expect [noodles, dumpling].map(rank => night.seconds_to_recover(rank)) == [2, 5]
}

test "a clatter that starts the footsteps revives the limp on that tick" {
  var night = gone_limp(11, at_the_jar)
  pass_until_a_clatter(edit night)
  expect night.clock.has_footsteps() and night.stamina[noodles].throws == 1
}
