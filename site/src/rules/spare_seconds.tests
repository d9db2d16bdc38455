import ./fixtures { curry, noodles, pass, pass_until, pass_until_over, trio }
import ./flight { Pull }
import ./inspection

test "the footsteps come early once everyone is on top, and the time saved counts once" {
  var night = Night(:monday, trio(3, 3, 3))
  night.play(noodles, :hook(2))
  night.play(curry, :load)
  night.play(curry, :fling(Pull { x: 0, y: -60 }))
  pass(edit night, 60)
  expect night.clock.has_footsteps()
  night.call_footsteps()
  expect night.spare_seconds == 90
}

// The clock is running, and only the noodles have yet to come up.
fn all_but_the_noodles() -> Night {
  var night = Night(:monday, trio(3, 3, 2))
  night.play(noodles, :grab_cheese(1))
  night.play(noodles, :fling(Pull { x: 0, y: -20 }))
  pass(edit night, 120)
  night
}

// Times their fling to land with that many ticks left. Below 0, it lands after time is up.
fn land_the_noodles(edit night: Night, ticks_left: Int) {
  pull = Pull { x: 20, y: 70 }
  night.play(noodles, :grab_cheese(5))
  course = night.crew.aim(night.layout, noodles, pull) else panic("they're on the cheese")
  pass_until(edit night, ticks_left + course.path.size)
  night.play(noodles, :fling(pull))
  pass(edit night, course.path.size)
}

// The report's seconds to spare, and what the sweep pays.
fn sweep_pay(take night: Night) -> (Int, Int) {
  pass_until_over(edit night)
  report = inspection.inspect(night)
  (report.spare_seconds, report.sweep_bonus())
}

test "the seconds to spare are what the timer shows at the last landing" {
  var night = all_but_the_noodles()
  land_the_noodles(edit night, each(86 * 60, 85 * 60 + 1))
  expect night.clock.seconds_left() == 7 and sweep_pay(night) == (86, 730)
}

test "ending the night gives up the seconds that it skips" {
  (ticks_left, pay) = each((4 * 60, (4, 320)), (1, (1, 305)), (0, (0, 300)), (-10, (0, 300)))
  var night = all_but_the_noodles()
  pass_until(edit night, 80 * 60)
  night.call_footsteps()
  land_the_noodles(edit night, ticks_left)
  expect sweep_pay(night) == pay
}

test "the seconds to spare go by the first time on top, but pay only if everyone ends up there" {
  var night = all_but_the_noodles()
  land_the_noodles(edit night, 60 * 60)
  night.play(noodles, :climb_down)
  expect sweep_pay(night).1 == 0
  land_the_noodles(edit night, 2 * 60)
  expect sweep_pay(night) == (60, 600)
}

test "while someone dangles on top, the seconds aren't counted until it gets down" {
  var night = Night(:monday, trio(3, 3, 3))
  night.play(noodles, :hook(2))
  night.play(curry, :load)
  night.play(curry, :fling(Pull { x: 0, y: -60 }))
  night.play(fixtures.dumpling, :load)
  pass_until(edit night, 49 * 60 + 1)
  night.play(fixtures.dumpling, :rest)
  if each(true, false) { night.call_footsteps() }
  expect sweep_pay(night) == (50, 550)
}
