import ./fixtures { dumpling, noodles, pass, trio }
import ./flight
import ./fridge

// The curry is crowned, the dumpling is binned for dangling, and the noodles win a rosette.
fn monday_morning() -> Week {
  var week = Week()
  week.night = Night(:monday, trio(3, 3, 3))
  week.night.play(noodles, :hook(4))
  week.night.play(dumpling, :load)
  fixtures.wait_for_morning(edit week)
  week
}

fn tuesday_morning() -> Week {
  var week = monday_morning()
  week.begin_next_night()
  fixtures.wait_for_morning(edit week)
  week
}

fn read_back(text: Str) -> Week? { (try json.try_decode<Diary>(text)).relive() }

expect Diary.of(Week()).relive() == Week()

test "a morning comes back as it was, and isn't scored again" {
  var week = read_back(json.encode(Diary.of(monday_morning()))) else panic("it was refused")
  week.file_report()
  expect week.night.crew == monday_morning().night.crew and week.score() == 520 + 30
}

test "a night that's under way comes back as it started" {
  var week = monday_morning()
  week.begin_next_night()
  start = copy week
  week.night.play(1, :hook(6))
  week.night.play(0, :load)
  week.night.play(0, :fling(flight.Pull { x: -30, y: 100 }))
  pass(edit week.night, each(0, 10, 300))
  expect Diary.of(week).relive() == start
}

test "a week that ended early, with the last one binned from the cheese, is still over" {
  var week = Week(), pair = Crew()
  week.night = Night(:monday, trio(0, 1, 1))
  fixtures.wait_for_morning(edit week)
  pair.join(Leftover { food: :curry, age: 10, seat: fridge.Seat { shelf: 3, column: 1 } })
  pair.join(Leftover { food: :jelly, age: 1, seat: fridge.Seat { shelf: 0, column: 1 } })
  week.night = Night(:tuesday, pair)
  week.night.play(1, :grab_cheese(4))
  fixtures.wait_for_morning(edit week)
  relived = read_back(json.encode(Diary.of(week))) else panic("it was refused")
  expect relived.report()?.binned().size == 1 and relived.next_day() is none
}

test "a diary that breaks a rule is refused" {
  (right, wrong) = each(
    (`"age":4`, `"age":9`),
    (`"age":2`, `"age":3`),
    (`"food":"jelly"`, `"food":"mochi"`),
    (`"food":"dumpling"`, `"food":"curry"`),
    (`"rosettes":1`, `"rosettes":2`),
    (`"shelf":3,"column":2`, `"shelf":3,"column":1`),
    (`"shelf":3,"column":2`, `"shelf":3,"column":5`),
    (`"shelf":0,"column":3`, `"shelf":0,"column":10`),
    (`"shelf":3,"column":1`, `"shelf":2,"column":1`),
    (`{"hooked":4}`, `"resting"`),
    (`{"hooked":4}`, `{"hooked":5}`),
    (`"loaded"`, `"on_cheese"`),
    (`"loaded"`, `"hooked"`),
    (`"dangling"`, `"rosette"`),
    (`"stars":0`, `"stars":4`),
    (`"stars":0`, `"stars":-1`),
    (`"spare_seconds":0`, `"spare_seconds":91`),
    (`"spare_seconds":0`, `"spare_seconds":-1`),
    (`"tuesday","reports"`, `"monday","reports"`),
    (`"tuesday","reports"`, `"thursday","reports"`),
    (`"tuesday"`, `"wednesday"`),
  )

  text = json.encode(Diary.of(tuesday_morning()))
  expect text.contains(right)
  altered = json.decode<Diary>(text.replace(right, wrong))
  expect read_back(text) is not none and altered.relive() is none
}

test "a diary that repeats a night, leaves one out, or has them out of order is refused" {
  [monday, tuesday] = tuesday_morning().reports else panic("there were two nights")
  reports: List<Report> =
    each([], [tuesday], [tuesday, monday], [monday, monday], [monday, tuesday, tuesday])
  expect Diary { day: :tuesday, reports }.relive() is none
}

test "whatever a diary says of one leftover, it's refused or the week can go on" (
  verdict: Verdict,
) {
  var diary = Diary.of(monday_morning())
  edit altered = diary.reports[0].verdicts[each(0..3)]
  altered.leftover.seat = verdict.leftover.seat
  altered.leftover.pose = verdict.leftover.pose
  altered.fate = verdict.fate
  var week = diary.relive() else Week()
  week.begin_next_night()
  expect week.night.crew.members.all(member => member.seat.shelf == 0)
}
