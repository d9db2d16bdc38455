// These run in Liberation Sans, and test/dejavu.sh runs them again in DejaVu Sans.
import json
import test_tabs { BrowserTab, css, open_blank_tab, wait }
import ./eye
import ./rules/calendar { Day }
import ./rules/diary { Diary }
import ./rules/fixtures { idle_until, wait_for_morning }
import ./rules/week { Week }

with test_tabs

// The fridge is drawn at a pixel to a unit.
fn look_at(week: Week) -> BrowserTab {
  tab = open_blank_tab()
  tab.store(:local, "week", json.encode(Diary.of(week)))
  tab.resize(1400, 1100)
  tab.visit("/")
  wait(100ms)
  tab
}

test "on Sunday, bare tape shows between the two-digit ages and their word" {
  set_time_limit(120s)
  tab = look_at(idle_until(:sunday))
  tapes = [150.0, 230.0].map(x => eye.look_at_tape(tab, x, 961))
  expect tapes.map(tape => tape.number) == ["15", "10"] and tapes.all(tape => tape.gap >= 3)
}

// An idle week has someone of each age. Only the last morning's light makes anyone 16.
fn tape_of_someone_aged(age: Int) -> eye.Lettering {
  for day in Day.all {
    week = idle_until(day)
    member = week.night.crew.members.first_where(it => it.age == age) else continue
    return eye.look_at_tape(look_at(week), F64(member.position().x), 961)
  }

  var last = idle_until(:sunday)
  wait_for_morning(edit last)
  eye.look_at_tape(look_at(last), 150, 961)
}

fn expect_readable(age: Int, height: Int) {
  tape = tape_of_someone_aged(age)
  expect tape.number == "{age}" and tape.gap >= 3 and tape.is_inside and tape.height >= height
}

test "each one-digit age is tall, clear of its word, and inside its tape" {
  set_time_limit(300s)
  expect_readable(each(1..=9), 19)
}

test "so is each two-digit age" {
  set_time_limit(300s)
  expect_readable(each(10..=16), 17)
}

test "each tape on the door and in the report holds its age on one line" {
  var week = idle_until(:sunday)
  wait_for_morning(edit week)
  boxes = look_at(week).bounding_boxes(css(".tape"))
  expect boxes.size == 18 and boxes.all(box => box.height < 26.0)
}
