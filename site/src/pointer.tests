// Playing with a mouse or a finger.
import test_tabs { css, wait }
import ./player {
  canvas, color, drag, hint, hint_to_aim, hold, load_curry, load_curry_in_the_middle, lob_curry,
  look_closely, start, throws,
}

with test_tabs

test "a mouse can hook, load, pull back and let go" {
  tab = start()
  load_curry(tab)
  expect hint(tab) == hint_to_aim
  hold(tab, 390, 850, 30, 90)
  wait(500ms)
  tab.pointer_up()
  expect hint(tab) == "Make way for the curry!"
  wait(2s)
  expect hint(tab) == "Oldest first. Tap the dumpling to load the catapult."
}

test "a drag of 16 is a tap, one of 17 to 19 is called off, and one of 20 is a fling" {
  set_time_limit(120s)
  (down, place, left, words) = each(
    (16.0, "bottom shelf", 6, "Oldest first. Tap the curry to load the catapult."),
    (17.0, "dangling", 6, hint_to_aim),
    (19.0, "dangling", 6, hint_to_aim),
    (20.0, "bottom shelf", 5, "Make way for the curry!"),
  )

  tab = start()
  look_closely(tab)
  load_curry_in_the_middle(tab)
  drag(tab, 470, 850, 0, down)
  expect tab.texts(css(".order em"))[0] == place and hint(tab) == words
  expect throws(tab) == "2 throws | 2 throws | {left} throws"
}

test "neither a second finger nor an interrupted touch lets go" {
  tab = start()
  load_curry(tab)
  scale = player.scale(tab)
  tab.finger_down(canvas, 390.0 * scale, 850.0 * scale)
  tab.finger_move(canvas, 420.0 * scale, 940.0 * scale)
  tab.finger_down(canvas, 470.0 * scale, 960.0 * scale, finger: 2)
  tab.finger_up(finger: 2)
  expect hint(tab) == hint_to_aim
  tab.cancel_touch()
  expect hint(tab) == hint_to_aim
  lob_curry(tab)
  expect hint(tab) == "Make way for the curry!"
}

test "whatever another pointer does, the fling goes where it was aimed" {
  set_time_limit(120s)
  tab = start()
  load_curry(tab)
  hold(tab, 390, 850, 30, 90)

  // It touches nothing, the passenger or the catapult.
  scale = player.scale(tab)
  for (x, y) in [(140.0, 140.0), (390.0, 850.0), (510.0, 850.0)] {
    for (moves, is_canceled) in [(false, false), (false, true), (true, false), (true, true)] {
      tab.finger_down(canvas, x * scale, y * scale)
      if moves { tab.finger_move(canvas, 300.0 * scale, 900.0 * scale) }
      if is_canceled { tab.cancel_touch() } else { tab.finger_up() }
      expect hint(tab) == hint_to_aim
    }
  }

  tab.pointer_up()
  expect hint(tab) == "Make way for the curry!"
  wait(2s)
  expect color(tab, 152, 772).b == 0x6c
}
