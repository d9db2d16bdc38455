import ./calendar { Day }
import ./fixtures {
  after_duds, curry, curry_lob, dud, dumpling, dumpling_lob, fling, idle_until, land, noodles, pass,
  pass_until, throw_duds, throws,
}
import ./flight { Pull }
import ./leftover { Pose, Refusal }

test "a night's throws go by food and age" {
  expect [Day.monday, :tuesday, :sunday].map(day => throws(idle_until(day).night))
    == [[2, 2, 6], [2, 2, 5, 4], [2, 2, 2, 2, 2, 2, 4, 4, 4]]
  expect Day.all.map(day => throws(idle_until(day).night).last()) == [6, 4, 5, 5, 6, 5, 4]
}

test "six duds fly alike, and the noodles drop limp as the last is let go" {
  var night = after_duds(0), flights = List<Pose>()
  for left in [5, 4, 3, 2, 1, 0] {
    land(edit night)
    fling(edit night, noodles, curry, dud)
    flights.push(night.crew.members[curry].pose)
    expect throws(night) == [2, 2, left]
    expect night.crew.members[noodles].pose == (if left == 0 { Pose.resting } else { :hooked(5) })
  }

  expect flights.all(flown => flown is :flying(_, 0) and flown == flights[0])
  expect night.crew.members[noodles].seat == after_duds(0).crew.members[noodles].seat
}

test "a limp dumpling can't be hooked but can be flung, and only it recovers" {
  var night = after_duds(0)
  throw_duds(edit night, dumpling, 1)
  pass_until(edit night, 85 * 60)
  throw_duds(edit night, dumpling, 1)
  night.play(noodles, :hook(5))
  night.play(curry, :load)
  before = copy night
  expect night.play(dumpling, :hook(2)) fails Refusal.limp
  expect night == before

  fling(edit night, noodles, dumpling, dud)
  pass_until(edit night, 76 * 60)
  pass(edit night, 59)
  expect throws(night) == [2, 0, 5]
  night.tick()
  expect throws(night) == [2, 2, 5] and night.crew.members[dumpling].pose == :resting
  pass_until(edit night, 50 * 60)
  expect throws(night) == [2, 2, 5]
}

test "limp noodles can take the cheese at once, and recover wherever they land" {
  var night = after_duds(4)
  fling(edit night, noodles, curry, curry_lob, bay: 4)
  land(edit night)
  fling(edit night, noodles, dumpling, dumpling_lob, bay: 4)
  last_throw = copy night.clock.left
  land(edit night)
  night.play(noodles, :grab_cheese(4))
  night.play(noodles, :fling(Pull { x: 30, y: 85 }))
  land(edit night)
  expect night.crew.members.all(it => it.seat.shelf == 1) and throws(night) == [2, 2, 0]
  if each(true, false) { night.play(noodles, :climb_down) }
  while night.stamina[noodles].is_limp() { night.tick() }
  expect last_throw - night.clock.left == 600 and throws(night) == [2, 2, 2]
}

test "ending the night gives the limp a throw at once, and flings are then free" {
  var night = after_duds(6)
  night.call_footsteps()
  expect throws(night) == [2, 2, 1]
  throw_duds(edit night, noodles, 2)
  expect throws(night) == [2, 2, 1] and night.crew.members[noodles].pose == :hooked(5)
}

test "footsteps that come by the clock give the limp 1 throw, or 2 if their ten seconds are up" {
  (last_throw, revived) = each((8, 1), (16, 1), (17, 2))
  var night = after_duds(5)
  pass_until(edit night, last_throw * 60)
  throw_duds(edit night, noodles, 1)
  pass_until(edit night, 7 * 60 + 1)
  expect throws(night) == [2, 2, 0]
  night.tick()
  expect throws(night) == [2, 2, revived]
  pass_until(edit night, 0)
  expect throws(night) == [2, 2, revived]
}

test "footsteps that come because everyone is on top give the limp 1 throw" {
  var night = Night(:monday, fixtures.trio(3, 3, 3))
  fling(edit night, dumpling, curry, dud, bay: 2)

  // Someone who's dangling keeps the footsteps away while the curry lands.
  night.play(noodles, :hook(8))
  night.play(dumpling, :load)
  land(edit night)
  fling(edit night, dumpling, curry, dud, bay: 2)
  expect throws(night) == [2, 0, 6]
  land(edit night)
  expect night.clock.has_footsteps() and throws(night) == [2, 1, 6]
}
