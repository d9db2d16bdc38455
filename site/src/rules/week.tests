import json
import ./diary { Diary }
import ./fixtures { climb, pass, play_slowly, wait_for_morning }
import ./flight { Pull }
import ./fridge { Bay }
import ./leftover { Move }
import ./menu { Food }

fn reloaded(week: Week) -> Week {
  json.decode<Diary>(json.encode(Diary.of(week))).relive() else panic("a real week was refused")
}

// A reload makes no difference, either in the morning or at the start of the night.
fn go_on_and_compare_reloads(edit week: Week) {
  var twin = reloaded(week)
  expect twin.reports == week.reports and twin.night.crew == week.night.crew
  if week.next_day() is none { return }
  week.begin_next_night()
  twin.begin_next_night()
  expect twin == week and reloaded(week) == week
}

fn roll_call(week: Week) -> Text {
  week.night.crew.members.map(member => "{member.food.label} {member.age}").join(", ")
}

test "an idle week ages everyone, bins nobody and scores nothing" {
  var week = Week()
  for _ in 0..7 {
    wait_for_morning(edit week)
    week.file_report()
    week.begin_next_night()
    week.begin_next_night()
  }

  expect week.reports.size == 7 and week.score() == 0 and week.next_day() is none
  expect week.night.crew.members.map(member => member.age) == [15, 10, 7, 6, 5, 4, 3, 2, 1]
}

test "whoever is binned doesn't come back" {
  var week = Week()
  week.night.play(2, :hook(4))
  week.night.play(1, :load)
  wait_for_morning(edit week)
  week.begin_next_night()
  expect roll_call(week) == "curry 10, noodles 2, jelly 1"
}

test "every night can be won in time, and Monday's catapult is crowned on Sunday" {
  var week = Week()
  for _ in 0..7 {
    climb(edit week.night)
    wait_for_morning(edit week)
    go_on_and_compare_reloads(edit week)
  }

  expect week.reports.all(report => report.is_clean_sweep())
  expect week.crowned().map(it => (it.food, it.age)) == [(:curry, 9), (:dumpling, 7), (:noodles, 7)]
  expect week.night.crew.members.map(it => it.rosettes) == [6, 5, 4, 3, 2, 1, 0]

  // The seven crews' ages add up to 14, 8, 12, 17, 15, 21 and 28.
  expect week.score() - week.reports.sum(report => report.sweep_bonus() + report.star_bonus())
    == 115 * 30 + 3 * 250
}

test "the week ends early if nobody is left" {
  var week = Week()
  var pair = Crew()
  pair.join(Leftover { food: :curry, age: 9, seat: Seat { shelf: 3, column: 1 } })
  pair.join(Leftover { food: :noodles, age: 1, seat: Seat { shelf: 0, column: 1 } })
  week.night = Night(:monday, pair)
  week.night.play(1, :grab_cheese(4))
  wait_for_morning(edit week)
  expect week.report() is not none and week.next_day() is none
}

test standing {
  995  => "Compost Heap"
  1000 => "Passed the Sniff Test"
  2995 => "Passed the Sniff Test"
  3000 => "Well Preserved"
  4995 => "Well Preserved"
  5000 => "Vintage Reserve"
  6995 => "Vintage Reserve"
  7000 => "Legend of the Cold Chain"
}

test "a fling that falls back onto a full shelf returns to its own seat" {
  var week = Week()
  for _ in 0..6 {
    wait_for_morning(edit week)
    week.begin_next_night()
  }

  play_slowly(edit week.night, 8, :hook(7))
  play_slowly(edit week.night, 0, :load)
  play_slowly(edit week.night, 0, :fling(Pull { x: 0, y: 40 }))
  expect week.night.crew.members[0].seat == Seat { shelf: 0, column: 1 }
}

// A number picks a leftover, counting around the crew as often as it takes.
type Antic = throw(passenger: u8, thrower: u8, Bay, Pull) | rescue(Bay, Pull) | fidget(u8, Move)
type Evening = List<(Antic, u8)> where it.size <= 16
type Evenings = List<Evening> where it.size <= 7

fn moves_of(antic: Antic, size: Size) -> List<(Size, Move)> {
  match antic {
    :throw(first, second, bay, pull) => {
      (a, b) = (Int(first) % size, Int(second) % size)
      [(max(a, b), :hook(bay)), (min(a, b), :load), (min(a, b), :fling(pull))]
    }
    :rescue(bay, pull) => [(size - 1, :grab_cheese(bay)), (size - 1, :fling(pull))]
    :fidget(who, move) => [(Int(who) % size, move)]
  }
}

// Who should be there tomorrow, and how old, from the README alone.
fn model_of_the_hand(members: [Leftover]) -> List<(Food, Int)> {
  var spared = List<(Food, Int)>()
  for member in members {
    shelf = member.seat.shelf
    if member.pose is :loaded(_) | :on_cheese(_) { continue }
    if members.any(other => other.age > member.age and other.seat.shelf < shelf) { continue }
    if shelf == 3 and member.age >= 7 { continue }
    spared.push((member.food, member.age + 1))
  }

  spared
}

// The nights before `first_played` are idle, so that some of the crews are as large as can be.
test "however a week is played, everyone sits on a rack, and the right ones come back" (
  first_played: Day,
  evenings: Evenings,
) {
  var week = Week()
  for day in Day.all {
    for (antic, ticks) in evenings.get(Int(day) - Int(first_played)) else [] {
      for (rank, move) in moves_of(antic, week.night.crew.members.size) {
        week.night.play(rank, move) catch _ { continue }
      }

      pass(edit week.night, ticks)
      for member in week.night.crew.members {
        expect day.layout().cell(member.seat.shelf, member.seat.column) == :rack
      }
    }

    wait_for_morning(edit week)
    spared = model_of_the_hand(week.night.crew.members)
    expect (week.next_day() is none) == (day == :sunday or spared.is_empty())
    next_day = week.next_day()
    go_on_and_compare_reloads(edit week)
    tomorrow = next_day else return
    expect week.night.crew.members.map(it => (it.food, Int(it.age)))
      == spared + [(tomorrow.newcomer, 1)]
  }
}
