// These run in Liberation Sans, and test/dejavu.sh runs them again in DejaVu Sans.
import test_tabs { css }
import ./eye
import ./player { start_on }
import ./rules/calendar { Day }
import ./rules/fixtures { idle_through, idle_until }
import ./rules/week

with test_tabs

test "on Sunday, bare tape shows between the two-digit ages and their word" {
  set_time_limit(120s)
  tab = start_on(idle_until(:sunday))
  tapes = [150.0, 230.0].map(x => eye.look_at_tape(tab, x, 961))
  expect tapes.map(tape => tape.number) == ["15", "10"] and tapes.all(tape => tape.gap >= 3)
}

// An idle week has someone of each age. Only the last morning's light makes anyone 16.
fn tape_of_someone_aged(age: Int) -> eye.Lettering {
  for day in Day.all {
    week = idle_until(day)
    member = week.night.crew.members.first_where(it => it.age == age) else continue
    return eye.look_at_tape(start_on(week), F64(member.position().x), 961)
  }

  eye.look_at_tape(start_on(idle_through(:sunday)), 150, 961)
}

fn expect_readable(age: Int, height: Int) {
  tape = tape_of_someone_aged(age)
  expect tape.number == "{age}" and tape.gap >= 3 and tape.is_inside and tape.height >= height
}

test "each one-digit age is tall, clear of its word, and inside its tape" {
  set_time_limit(300s)
  expect_readable(each(1..=9), 19)
}

test "each two-digit age is tall, clear of its word, and inside its tape" {
  set_time_limit(300s)
  expect_readable(each(10..=16), 17)
}

test "each tape on the door and in the report holds its age on one line" {
  boxes = start_on(idle_through(:sunday)).bounding_boxes(css(".tape"))
  expect boxes.size == 18 and boxes.all(box => box.height < 26.0)
}
