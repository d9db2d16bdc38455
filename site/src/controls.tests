import test_tabs { wait }
import ./player { canvas, hint, hold, load_curry, start, tap }

with test_tabs

const aiming = "Pull the curry back, aim for a gap, and let go."

test "hook, load, pull back and let go" {
  tab = start()
  load_curry(tab)
  expect hint(tab) == aiming
  hold(tab, 390, 850, 30, 90)
  wait(500ms)
  tab.pointer_up()
  expect hint(tab) == "Make way for the curry!"
  wait(2s)
  expect hint(tab) == "Oldest first. Tap the dumpling to load the catapult."
}

test "a move that's refused is explained for a while" {
  tab = start()
  tap(tab, 310, 960)
  expect hint(tab) == "It needs someone younger hooked across its own shelf."
  wait(3s)
  expect hint(tab) == "Drag the noodles to the pegs under a gap, to make a catapult."
}

test "neither a second finger nor an interrupted touch lets go" {
  tab = start()
  load_curry(tab)
  scale = player.scale(tab)
  tab.finger_down(canvas, 390.0 * scale, 850.0 * scale)
  tab.finger_move(canvas, 420.0 * scale, 940.0 * scale)
  tab.finger_down(canvas, 470.0 * scale, 960.0 * scale, finger: 2)
  tab.finger_up(finger: 2)
  expect hint(tab) == aiming
  tab.cancel_touch()
  expect hint(tab) == aiming
  player.drag(tab, 390, 850, 30, 90)
  expect hint(tab) == "Make way for the curry!"
}
