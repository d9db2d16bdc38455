import ../rules/calendar { Day }
import ../rules/fixtures {
  after_duds, curry, curry_lob, dumpling, dumpling_lob, fling, land, noodles, pass, pass_until,
  throw_duds, trio,
}
import ../rules/flight { Pull }
import ../rules/fridge { Seat }
import ../rules/leftover { Leftover }
import ../rules/week { Week }

expect advise(Night(:monday, trio(0, 1, 0))).text
  == "Out of rank! Send its elders up, or tap the dumpling to climb down."

expect advise(Night(:monday, trio(3, 3, 3))) == Advice { text: "Everyone's on top. Act natural." }

test "tapping whoever is pointed at readies the eldest of the lowest for a fling" {
  (first, second, third) = (each(0..=3), each(0..=3), each(0..3))
  if not (first >= second >= third) { return }
  var night = Night(:monday, trio(first, second, third))
  expected = if first == third { 0 } else if second == third { dumpling } else { noodles }
  for _ in 0..(if expected == noodles { 1 } else { 2 }) {
    rank = advise(night).rank else panic("nobody is pointed at")
    night.play(rank, gesture.tap(night, rank))
  }

  expect night.crew.members[expected].is_dangling()
}

pub fn hint_to_hook(food: Str) -> Text {
  "Drag the {food} to the pegs under a gap, to make a catapult."
}

expect advise(after_duds(6)) == Advice { text: hint_to_hook("dumpling"), rank: dumpling }

test "if only the limp could throw the next passenger, the hint counts down their seconds" {
  var night = after_duds(5)
  fling(edit night, noodles, curry, curry_lob, bay: 4)
  recovery = night.clock.left - 600
  land(edit night)
  expect night.crew.members[curry].seat.shelf == 1 and night.stars_caught() == 0
  for (ticks, wait) in [(480, "8 seconds"), (61, "2 seconds"), (60, "1 second"), (1, "1 second")] {
    pass_until(edit night, recovery + ticks)
    expect advise(night)
      == Advice { text: "The noodles are recovering, and can throw again in {wait}." }
  }

  night.tick()
  expect advise(night) == Advice { text: hint_to_hook("noodles"), rank: noodles }
}

test "of two who are limp, the hint names the first to recover" {
  var night = after_duds(5)
  throw_duds(edit night, dumpling, 1)
  (first, second, words) =
    each((dumpling, noodles, "dumpling is"), (noodles, dumpling, "noodles are"))
  recovery = night.clock.left - 600
  throw_duds(edit night, first, 1)
  throw_duds(edit night, second, 1)
  expect advise(night).text.starts_with("The {words} recovering")
  pass_until(edit night, recovery)
  expect advise(night).rank == first
}

test "the hint counts down to the footsteps, if they'll revive the limp sooner" {
  var night = after_duds(5)
  pass_until(edit night, 13 * 60)
  fling(edit night, noodles, curry, curry_lob, bay: 4)
  pass_until(edit night, 10 * 60)
  expect advise(night).text == "The noodles are recovering, and can throw again in 3 seconds."
  pass_until(edit night, 7 * 60)
  expect advise(night).text == hint_to_hook("noodles")
}

test "the hint warns of someone out of rank before it counts down a recovery" {
  var night = after_duds(5)
  fling(edit night, noodles, dumpling, dumpling_lob, bay: 4)
  land(edit night)
  expect advise(night).text.starts_with("Out of rank!") and night.stamina[noodles].is_limp()
}

// Each of the pulls that raise a leftover by just one shelf and catch no star, which is the most
// tiring way to win, and that hit no jar. They come in order of how long they take.
fn plain_pulls(night: Night, rank: Size) -> List<Pull> {
  pulls = List.filled_by(13 * 7, i => Pull.toward(i % 13 * 10 - 60, 70 + i / 13 * 10))
  timed = pulls.filter_map(pull => {
    course = try night.crew.aim(night.layout, rank, pull)
    if course.shelf() != night.crew.members[rank].seat.shelf + 1 { return none }
    if course.first_touch is not none { return none }
    if course.path.any(point => night.stars_left.any(star => point.distance(star) <= 48)) {
      return none
    }

    (course.path.size, pull)
  })

  timed.sorted_by(it => it.0).map(it => it.1)
}

// It takes a second to hook, and two to load and aim. It waits out every flight. At a
// slowness of 0 it takes the quickest of the pulls, and at 100 the slowest.
fn follow_the_hints(edit night: Night, slowness: Int) {
  while not night.crew.is_home() and night.clock.left > 0 {
    rank = advise(night).rank else {
      night.tick()
      continue
    }

    pass(edit night, 60)
    if night.clock.left == 0 { return }
    if night.crew.members[rank].is_dangling() {
      pulls = plain_pulls(night, rank)
      night.play(rank, :fling(pulls[(pulls.size - 1) * slowness / 100]))
    } else {
      night.play(rank, gesture.tap(night, rank))
    }
  }
}

test "a player who follows the hints, never misses and hits no jar sweeps all seven nights" {
  set_time_limit(120s)
  slowness = each(0, 50, 100)
  var week = Week()
  for _ in 0..7 {
    follow_the_hints(edit week.night, slowness)
    expect week.night.clatters.is_empty()
    fixtures.wait_for_morning(edit week)
    week.begin_next_night()
  }

  expect week.reports.size == 7 and week.reports.all(report => report.is_clean_sweep())
}

// Nobody leaves in an idle week, so it has every pair that a hint could name.
test "however slack the catapult that's named, it can lift its passenger from any shelf" {
  set_time_limit(120s)
  (day, shelf) = (each(Day.all), each(0..3))
  members = fixtures.idle_until(day).night.crew.members
  for rank, passenger in members {
    for thrower in members[rank + 1..] {
      var pair = Crew()
      for column, member in [passenger, thrower] {
        pair.join(Leftover {
          ..member,
          seat: Seat { shelf, column: day.layout().seats(shelf)[column] },
        })
      }

      var night = Night(day, pair)
      for who in [1, 0] { night.play(who, gesture.tap(night, who)) }
      expect not plain_pulls(night, 0).is_empty()
    }
  }
}
