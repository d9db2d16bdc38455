// Pausing, and leaving the tab.
import test_tabs { wait }
import ./player { hint, hint_to_aim, hold, load_curry, lob_curry, start, timer }

with test_tabs

test "neither a pause nor a hidden tab uses up the footsteps" {
  tab = start()
  tab.click("End the night")
  tab.click("Help")
  wait(2s)
  tab.click("Carry on")
  tab.hide()
  wait(1m)
  tab.show()
  wait(300ms)
  expect timer(tab) == "Footsteps! 7 s"
}

test "a pause in the middle of a pull calls the pull off" {
  tab = start()
  load_curry(tab)
  hold(tab, 390, 850, 30, 90)
  tab.press("p")
  expect tab.is_visible("Carry on")
  tab.press("escape")
  tab.pointer_up()
  expect hint(tab) == hint_to_aim
}

test "switching tabs pauses the game, but only once the night's clock has started" {
  tab = start()
  tab.hide()
  tab.show()
  expect not tab.is_visible("Paused, and keeping cool")

  load_curry(tab)
  lob_curry(tab)
  tab.hide()
  tab.show()
  wait(3s)
  expect tab.is_visible("Paused, and keeping cool") and timer(tab) == "Door opens in 90 s"
  tab.click("Carry on")
  wait(1500ms)
  expect timer(tab) == "Door opens in 89 s"
}
