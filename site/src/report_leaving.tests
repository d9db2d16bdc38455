// "A report goes away only by a click or a key press that began after it appeared."
import test_tabs { css, wait }
import ./player { await_report, blank_tab_keeping, canvas, day, has_report, start, start_on }
import ./rules/fixtures { idle_through }

with test_tabs

test "a key that's held as the report comes up leaves it there, and a fresh press goes on" {
  set_time_limit(120s)
  key = each("space", "enter", "escape")
  tab = start()
  tab.resize(320, 640)
  tab.click("End the night")
  wait(6s)
  tab.key_down(key)
  for _ in 0..50 {
    wait(100ms)
    tab.key_repeat(key)
  }

  tab.key_up(key)
  expect has_report(tab) and day(tab) == "Monday"
  tab.press(key)
  expect not has_report(tab) and day(tab) == "Tuesday"
}

type Key = space | enter | escape
type Fidget = repeat(Key) | let_go(Key) | press_tab | click_the_paper | switch_tabs | press_escape
type Fidgets = List<Fidget> where it.size <= 12
type Exit = click | tap | press_space | press_enter

test "however someone fidgets with keys that were already down, a report waits for a new press" (
  is_ending: Bool,
  fidgets: Fidgets,
  exit: Exit,
) {
  set_time_limit(120s)
  tab = blank_tab_keeping(idle_through(if is_ending { :sunday } else { :monday }))
  tab.resize(390, 700)
  tab.set_frame_rate(1)
  var held = Set.of(Key.all)
  for key in held { tab.key_down(key.name) }
  tab.visit("/")
  for fidget in fidgets + Key.all.map(key => Fidget.let_go(key)) {
    match fidget {
      :repeat(key) if held.has(key) => tab.key_repeat(key.name)
      :let_go(key) if held.has(key) => {
        tab.key_up(key.name)
        held.swap_remove(key)
      }
      :press_tab => tab.press("tab")
      :click_the_paper => tab.click(css(".total"))
      :switch_tabs => {
        tab.hide()
        tab.show()
      }
      :press_escape if is_ending and not held.has(:escape) => tab.press("escape")
      else => continue
    }

    expect has_report(tab)
  }

  button = if is_ending { "Cook up a new week" } else { "On to Tuesday" }
  match exit {
    :click => tab.click(button)
    :tap => tab.tap(button)
    :press_space => tab.press_in(button, "space")
    :press_enter => tab.press_in(button, "enter")
  }

  expect not has_report(tab) and day(tab) == (if is_ending { "Monday" } else { "Tuesday" })
}

test "a finger or a mouse that's already down where the button comes up doesn't press it" {
  set_time_limit(120s)
  twin = start_on(idle_through(:monday), width: 390, height: 700)
  button = twin.bounding_box("On to Tuesday")
  twin.close()

  tab = start()
  tab.resize(390, 700)
  tab.click("End the night")
  wait(10600ms)
  fridge = tab.bounding_box(canvas)
  (x, y) = (button.x + 30.0 - fridge.x, button.y + 10.0 - fridge.y)
  is_finger = each(true, false)
  if is_finger {
    tab.finger_down(canvas, x, y)
  } else {
    tab.point_at(canvas, x, y)
    tab.pointer_down()
  }

  expect not has_report(tab)
  await_report(tab)
  if is_finger { tab.finger_up() } else { tab.pointer_up() }
  expect has_report(tab)
  tab.tap("On to Tuesday")
  expect day(tab) == "Tuesday"
}
