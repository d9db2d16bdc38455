import test_tabs { css, wait }
import ./player { canvas, hint, hold, load_curry, lob_curry, start, tap }

with test_tabs

const aiming = "Pull the curry back, aim for a gap, and let go."

test "hook, load, pull back and let go" {
  tab = start()
  load_curry(tab)
  expect hint(tab) == aiming
  hold(tab, 390, 850, 30, 90)
  wait(500ms)
  tab.pointer_up()
  expect hint(tab) == "Make way for the curry!"
  wait(2s)
  expect hint(tab) == "Oldest first. Tap the dumpling to load the catapult."
}

test "a move that's refused is explained for a while" {
  tab = start()
  tap(tab, 310, 960)
  expect hint(tab) == "It needs someone younger hooked across its own shelf."
  wait(3s)
  expect hint(tab) == "Drag the noodles to the pegs under a gap, to make a catapult."
}

test "neither a second finger nor an interrupted touch lets go" {
  tab = start()
  load_curry(tab)
  scale = player.scale(tab)
  tab.finger_down(canvas, 390.0 * scale, 850.0 * scale)
  tab.finger_move(canvas, 420.0 * scale, 940.0 * scale)
  tab.finger_down(canvas, 470.0 * scale, 960.0 * scale, finger: 2)
  tab.finger_up(finger: 2)
  expect hint(tab) == aiming
  tab.cancel_touch()
  expect hint(tab) == aiming
  lob_curry(tab)
  expect hint(tab) == "Make way for the curry!"
}

test "the keys hook, load, slide, aim and fling" {
  tab = start()
  for key in ["space", "space", "a", "a"] { tab.press(key) }
  expect hint(tab) == aiming
  tab.key_down("right")
  for _ in 0..4 { tab.key_repeat("right") }
  tab.key_up("right")
  tab.press("space")
  wait(2s)
  expect tab.texts(css(".order em")) == ["second shelf", "bottom shelf", "bottom shelf"]
}

test "the keys can choose another passenger and put it back, and a held Space acts once" {
  tab = start()
  tab.key_down("space")
  for _ in 0..3 { tab.key_repeat("space") }
  tab.key_up("space")
  for key in ["right", "space"] { tab.press(key) }
  expect tab.texts(css(".order em")) == ["bottom shelf", "dangling", "bottom shelf"]
  tab.click("Help")
  tab.press("escape")
  tab.press("s")
  expect tab.count(css(".at-risk")) == 0
}

test "a pause in the middle of a pull calls the pull off" {
  tab = start()
  load_curry(tab)
  hold(tab, 390, 850, 30, 90)
  tab.press("p")
  expect tab.is_visible("Carry on")
  tab.press("escape")
  tab.pointer_up()
  expect hint(tab) == aiming
}

test "Space follows the hint when someone is out of rank" {
  tab = start()
  player.drag(tab, 630, 960, -240, -110)
  tap(tab, 470, 960)
  player.drag(tab, 390, 850, 30, 85)
  wait(2s)
  expect hint(tab) == "Out of rank! Send its elders up, or tap the dumpling to climb down."
  tab.press("space")
  expect tab.texts(css(".order em")) == ["bottom shelf", "bottom shelf", "bottom shelf"]
}

test "the keys can bring down someone who's in rank, a shelf for each press" {
  tab = start()
  load_curry(tab)
  player.drag(tab, 390, 850, 16, 128)
  wait(3s)
  expect tab.texts(css(".order em"))[0] == "third shelf"
  tab.press("left")
  tab.key_down("x")
  tab.key_repeat("x")
  tab.key_up("x")
  expect tab.texts(css(".order em"))[0] == "second shelf"
}

test "whatever another pointer does, the fling goes where it was aimed" {
  set_time_limit(120s)
  tab = start()
  load_curry(tab)
  hold(tab, 390, 850, 30, 90)

  // It touches nothing, the passenger or the catapult.
  scale = player.scale(tab)
  for (x, y) in [(140.0, 140.0), (390.0, 850.0), (510.0, 850.0)] {
    for (moves, is_canceled) in [(false, false), (false, true), (true, false), (true, true)] {
      tab.finger_down(canvas, x * scale, y * scale)
      if moves { tab.finger_move(canvas, 300.0 * scale, 900.0 * scale) }
      if is_canceled { tab.cancel_touch() } else { tab.finger_up() }
      expect hint(tab) == aiming
    }
  }

  tab.pointer_up()
  expect hint(tab) == "Make way for the curry!"
  wait(2s)
  expect player.color(tab, 152, 772).b == 0x6c
}

test "the keys still play, whatever was clicked last" {
  set_time_limit(120s)
  tab = start()
  tab.press("space")
  notes = [css("h1"), css(".magnets"), css(".hint"), css(".order")]
  for target in notes[..] + ["Sound", "End the night", canvas] {
    tab.click(target)
    tab.press("space")
    expect hint(tab) == aiming
    tab.press("s")
    expect hint(tab) != aiming
  }
}

test "Space presses a button that has the focus, and makes no move" {
  tab = start()
  before = hint(tab)
  tab.press_in("Sound", "space")
  expect tab.attribute("Sound", "aria-pressed") == "false" and tab.is_focused("Sound")
  expect hint(tab) == before
}
