import ./fixtures { curry, curry_lob, noodles, pass, trio }
import ./flight
import ./leftover { Refusal }
import ./night { Night }

fn loaded_night() -> Night {
  var night = Night(:monday, trio(0, 0, 0))
  night.play(noodles, :hook(4))
  night.play(curry, :load)
  night
}

test "the clock waits for the first fling" {
  var night = loaded_night()
  pass(edit night, 600)
  expect night.clock.seconds_left() == 90
  night.play(curry, :fling(curry_lob))
  pass(edit night, 83 * 60 - 1)
  expect not night.clock.has_footsteps()
  night.tick()
  expect night.clock.has_footsteps() and night.clock.seconds_left() == 7
}

test "a fling on the last tick lands before the door opens, but there's no move after it" {
  var night = loaded_night()
  night.call_footsteps()
  pass(edit night, 7 * 60 - 1)
  night.play(curry, :fling(curry_lob))
  pass(edit night, 10)
  expect not night.is_over()
  expect night.play(noodles, :rest) fails Refusal.door_open
  pass(edit night, flight.longest_flight)
  expect night.is_over() and night.crew.members[curry].seat.shelf == 1
}
