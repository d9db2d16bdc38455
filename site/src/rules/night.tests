import ./fixtures { curry, noodles, trio }
import ./flight { Pull }
import ./menu

const lob = Pull { x: 30, y: 90 }

fn pass(edit night: Night, ticks: Int) {
  for _ in 0..ticks { night.tick() }
}

fn loaded_night() -> Night {
  var night = Night(:monday, trio(0, 0, 0))
  night.play(noodles, :hook(4))
  night.play(curry, :load)
  night
}

test "the clock waits for the first fling" {
  var night = loaded_night()
  pass(edit night, 600)
  expect night.clock.seconds_left() == 90
  night.play(curry, :fling(lob))
  pass(edit night, 83 * 60 - 1)
  expect not night.clock.has_footsteps()
  night.tick()
  expect night.clock.has_footsteps() and night.clock.seconds_left() == 7
}

test "a fling on the last tick lands before the door opens, but there's no move after it" {
  var night = loaded_night()
  night.call_footsteps()
  pass(edit night, 7 * 60 - 1)
  night.play(curry, :fling(lob))
  pass(edit night, 10)
  expect not night.is_over()
  expect night.play(noodles, :rest) fails Refusal.door_open
  pass(edit night, flight.longest_flight)
  expect night.is_over() and night.crew.members[curry].seat.shelf == 1
}

test "the footsteps come early once everyone is on top, and the time saved counts once" {
  var night = Night(:monday, trio(3, 3, 3))
  night.play(noodles, :hook(2))
  night.play(curry, :load)
  night.play(curry, :fling(Pull { x: 0, y: -60 }))
  pass(edit night, 60)
  expect night.clock.has_footsteps()
  night.call_footsteps()
  expect night.spare_seconds == 82
}

test "every gold star can be caught from the shelf below it" {
  (day, shelf) = (each(Day.all), each(0..3))
  (star, body) = (day.stars()[shelf], menu.body(:dumpling, 4))
  launches = List.filled_by(9 * 19 * 3, i => flight.Launch {
    from: fridge.pouch(shelf, 1 + i % 9),
    pull: Pull.toward(i / 9 % 19 * 10 - 90, 80 + i / (9 * 19) * 15),
    spring: menu.spring(day.newcomer, 1),
    body,
  })

  expect launches.any(launch => {
    flight.fly(day.layout(), launch).path.any(point => point.distance(star) <= star_reach)
  })
}
