// Pausing, and leaving the tab.
import test_tabs { wait }
import ./player { hint, hint_to_aim, hold, load_curry, start, timer }

with test_tabs

test "neither a pause nor a hidden tab uses up the footsteps" {
  tab = start()
  tab.click("End the night")
  tab.click("Help")
  wait(2s)
  tab.click("Carry on")
  tab.hide()
  wait(1m)
  tab.show()
  wait(300ms)
  expect timer(tab) == "Footsteps! 7 s"
}

test "a pause in the middle of a pull calls the pull off" {
  tab = start()
  load_curry(tab)
  hold(tab, 390, 850, 30, 90)
  tab.press("p")
  expect tab.is_visible("Carry on")
  tab.press("escape")
  tab.pointer_up()
  expect hint(tab) == hint_to_aim
}
