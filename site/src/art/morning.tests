import ../rules/calendar { Day }
import ../rules/crew { Crew }
import ../rules/fixtures { idle_until, pass_until_over, trio, wait_for_morning }
import ../rules/fridge { Bay, Column }
import ../rules/night { Night }
import ./stage { Stage }

test "the hand bins, crowns and delivers just whom the report says" {
  var week = Week()
  week.night = Night(:monday, trio(3, 1, 2))
  week.night.call_footsteps()
  expect Morning.after(week) is none
  pass_until_over(edit week.night)
  week.file_report()

  var morning = Morning.after(week) else panic("the door is still shut")
  expect morning.errands.map(it => (it.purpose, it.leftover.food))
    == [(:bin, :noodles), (:crown, :curry), (:deliver, :jelly)]
  var heard = List<Cue>()
  while not morning.is_over() {
    heard += morning.advance(0.1)

    // Only these two marks take a tape out of the top layer.
    for actor in morning.direct(week, 0) {
      expect actor.is_dropped == (actor.member.food == :noodles and heard.has(:binned))
      expect actor.is_gone == (actor.member.food == :curry and heard.has(:crowned))
    }
  }

  expect heard == [:binned, :crowned, :delivered]
  [curry, dumpling, noodles, jelly] = morning.direct(week, 0) else panic("someone is missing")
  expect curry.center == honors.throne(0) and dumpling.center == at(230, 746)
  expect noodles.center.y > 1200.0 and jelly.center == at(470, 961)
  expect dumpling.member.age == 5 and curry.member.age == 9
  expect morning.grip() == (wings, false) and morning.bin_height() == 0.0
}

test "Sunday's maki isn't in the mouth of the bin that has come for the curry" {
  var week = idle_until(:sunday)
  week.night.play(8, :hook(4))
  week.night.play(0, :load)
  wait_for_morning(edit week)
  var morning = Morning.after(week) else panic("the door is still shut")
  _ = morning.advance(1.5)
  expect morning.direct(week, 0)[7].center.distance(hand.bin_mouth) > 150.0
}

// The floor is as full as that day allows. Either the eldest dangles in a bay, or the next is
// out of rank.
fn crowded_morning(day: Day, columns: [Column], bay: Bay?) -> Week {
  var week = idle_until(day), crowd = Crew()
  for rank, member in week.night.crew.members {
    shelf: fridge.Shelf = if bay is none and rank == 1 { 1 } else { 0 }
    seat = crowd.free_seat(day.layout(), rank, shelf, fridge.column_x(columns[rank]))
    crowd.join(Leftover { ..member, seat: seat else panic("there's a seat for everyone") })
  }

  week.night = Night(day, crowd)
  if bay is some(hooked) {
    week.night.play(1, :hook(hooked))
    week.night.play(0, :load)
  }

  wait_for_morning(edit week)
  week
}

test "wherever the survivors are, they keep clear of the bin, the walls and each other" (
  day: Day,
  columns: [Column; 9],
  bay: Bay?,
) {
  week = crowded_morning(day, columns, bay)
  var morning = Morning.after(week) else panic("the door is still shut")
  var on_stage = Stage()
  frame = each(0.1, 1.0 / 60.0)
  while not morning.is_over() {
    _ = morning.advance(frame)
    on_stage.advance(frame, morning.direct(week, 0))
    mouth = hand.rising_mouth(morning.bin_height())
    spared = on_stage.actors.filter(it => it.member.food != morning.errands[0].leftover.food)

    // With its tape, a leftover reaches 38 to each side, and 54 down.
    for i, actor in spared {
      center = actor.center
      expect (center.x - mouth.x).abs() > hand.bin_reach + 38.0 or center.y + 54.0 < mouth.y - 8.0
      expect center.x - 38.0 > F64(fridge.left_wall)
      expect actor.is_held or spared[..i].all(other => other.center.distance(center) >= 76.0)
    }
  }
}
