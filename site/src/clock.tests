// The rules count in ticks. These tests time the same rules by the player's own clock.
import test_tabs { css, wait }
import ./player { color, drag, hint, hold, load_curry, lob_curry, start, tap, timer }

with test_tabs

test "the timer starts with the first fling" {
  tab = start()
  load_curry(tab)
  wait(2s)
  expect timer(tab) == "From first fling 90 s"
  hold(tab, 390, 850, 30, 110)
  wait(500ms)
  tab.pointer_up()
  wait(2500ms)
  expect timer(tab) == "Door opens in 88 s"
  tab.click("End the night")
  expect timer(tab) == "Footsteps! 7 s" and tab.is_disabled("End the night")
}

test "the footsteps last seven seconds on any screen, and a fling at the end of them lands" {
  set_time_limit(120s)
  tab = start()
  tab.resize(320, 640)
  tab.set_frame_rate(each(10, 60, 144))
  wait(200ms)
  load_curry(tab)
  tab.click("End the night")
  hold(tab, 390, 850, 30, 90)
  wait(6850ms)
  expect timer(tab) == "Footsteps! 1 s"

  tab.pointer_up()
  wait(300ms)
  expect timer(tab) == "Footsteps! 0 s" and hint(tab) == "Make way for the curry!"
  wait(2s)
  expect timer(tab) == "Door open! 0 s" and hint(tab) == "The door is open. Nobody move."
  expect tab.texts(css(".order em")) == ["second shelf", "bottom shelf", "bottom shelf"]
}

test "a whole fling can be made from scratch in the last second, by pointer or by keys" {
  tab = start()
  tab.click("End the night")
  wait(6800ms)
  if each(true, false) {
    load_curry(tab)
    lob_curry(tab)
  } else {
    for _ in 0..3 { tab.press("space") }
  }

  expect timer(tab) == "Footsteps! 1 s" and hint(tab) == "Make way for the curry!"
}

test "a night that runs out by itself ends with seven seconds of footsteps too" {
  set_time_limit(120s)
  tab = start()
  tab.resize(320, 640)
  load_curry(tab)
  lob_curry(tab)
  wait(82850ms)
  expect timer(tab) == "Door opens in 8 s"
  wait(300ms)
  expect timer(tab) == "Footsteps! 7 s"
  wait(6700ms)
  expect timer(tab) == "Footsteps! 1 s"
  wait(300ms)
  expect timer(tab) == "Door open! 0 s"
}

test "a stalled frame takes only a tenth of a second from the footsteps" {
  tab = start()
  tab.set_frame_rate(1)
  wait(1500ms)
  tab.click("End the night")

  // Seventy frames use them up. The test's browser draws one more at the end of each wait.
  wait(68s)
  expect timer(tab) == "Footsteps! 1 s"
  wait(1s)
  expect timer(tab) == "Door open! 0 s"
}

test "once time is up, no fling is on offer while the last one lands" {
  set_time_limit(120s)
  tab = start()
  load_curry(tab)
  tab.click("End the night")
  wait(6400ms)
  drag(tab, 390, 850, 14, 128)
  wait(200ms)
  tap(tab, 470, 960)
  if each(true, false) {
    hold(tab, 390, 850, 30, 90)
  } else {
    for _ in 0..5 { tab.press("right") }
  }

  // These are the star at the end of the aim, and the banner that says "One last fling!"
  wait(200ms)
  expect color(tab, 117, 746).r > 200 and color(tab, 40, 1040).r == 0xdd
  wait(400ms)
  expect timer(tab) == "Footsteps! 0 s" and hint(tab) == "Make way for the curry!"
  expect color(tab, 117, 746).r < 100 and color(tab, 40, 1040).r < 150
}
