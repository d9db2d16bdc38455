import test_tabs { css, wait }
import ./player { drag, load_curry, start, tap, timer }

with test_tabs

test "the order says who's dangling or out of rank, and a tap puts that right" {
  tab = start()
  drag(tab, 630, 960, -240, -110)
  tap(tab, 470, 960)
  expect tab.texts(css(".order em")) == ["bottom shelf", "dangling", "bottom shelf"]
  drag(tab, 390, 850, 30, 85)
  wait(2s)
  expect tab.texts(css(".order li")) == [
    "9 days curry 2 throws bottom shelf",
    "4 days dumpling 2 throws out of rank",
    "1 day noodles 5 throws bottom shelf",
  ]
  tap(tab, 70, 745)
  expect tab.count(css(".at-risk")) == 0
}

test "the timer starts with the first fling" {
  tab = start()
  load_curry(tab)
  wait(2s)
  expect timer(tab) == "From first fling 90 s"
  player.hold(tab, 390, 850, 30, 110)
  wait(500ms)
  tab.pointer_up()
  wait(2500ms)
  expect timer(tab) == "Door opens in 88 s"
  tab.click("End the night")
  expect timer(tab) == "Footsteps! 7 s" and tab.is_disabled("End the night")
}

test "turning the sound off is remembered" {
  tab = start()
  expect tab.attribute("Sound", "aria-pressed") == "true"
  tab.click("Sound")
  tab.reload()
  expect tab.attribute("Sound", "aria-pressed") == "false"
}
