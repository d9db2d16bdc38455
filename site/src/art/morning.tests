import ../rules/fixtures { idle_until, trio, wait_for_morning }
import ../rules/night { Night }

test "the hand bins, crowns and delivers just whom the report says" {
  var week = Week()
  week.night = Night(:monday, trio(3, 1, 2))
  week.night.call_footsteps()
  expect Morning.after(week) is none
  while not week.night.is_over() { week.night.tick() }
  week.file_report()

  var morning = Morning.after(week) else panic("the door is still shut")
  expect morning.errands.map(it => (it.purpose, it.leftover.food))
    == [(:bin, :noodles), (:crown, :curry), (:deliver, :jelly)]
  var heard = List<Cue>()
  while not morning.is_over() {
    heard += morning.advance(0.1)

    // Only these two marks take a tape out of the top layer.
    for actor in morning.direct(week, 0) {
      expect actor.is_dropped == (actor.member.food == :noodles and heard.has(:binned))
      expect actor.is_gone == (actor.member.food == :curry and heard.has(:crowned))
    }
  }

  expect heard == [:binned, :crowned, :delivered]
  [curry, dumpling, noodles, jelly] = morning.direct(week, 0) else panic("someone is missing")
  expect curry.center == honors.throne(0) and dumpling.center == at(230, 746)
  expect noodles.center.y > 1200.0 and jelly.center == at(470, 961)
  expect dumpling.member.age == 5 and curry.member.age == 9
  expect morning.grip() == (wings, false) and morning.bin_height() == 0.0
}

test "Sunday's maki isn't in the mouth of the bin that has come for the curry" {
  var week = idle_until(:sunday)
  week.night.play(8, :hook(4))
  week.night.play(0, :load)
  wait_for_morning(edit week)
  var morning = Morning.after(week) else panic("the door is still shut")
  _ = morning.advance(1.5)
  expect morning.direct(week, 0)[7].center.distance(hand.bin_mouth) > 150.0
}
