import test_tabs { css, wait }
import ./player { drag, load_curry, start, tap, timer }

with test_tabs

test "the order says who's dangling or out of rank, and a tap puts that right" {
  tab = start()
  drag(tab, 630, 960, -240, -110)
  tap(tab, 470, 960)
  expect tab.texts(css(".order em")) == ["bottom shelf", "dangling", "bottom shelf"]
  drag(tab, 390, 850, 30, 85)
  wait(2s)
  expect tab.texts(css(".order li")) == [
    "9 days curry 2 throws bottom shelf",
    "4 days dumpling 2 throws out of rank",
    "1 day noodles 5 throws bottom shelf",
  ]
  tap(tab, 70, 745)
  expect tab.count(css(".at-risk")) == 0
}

test "the timer starts with the first fling" {
  tab = start()
  load_curry(tab)
  wait(2s)
  expect timer(tab) == "From first fling 90 s"
  player.hold(tab, 390, 850, 30, 110)
  wait(500ms)
  tab.pointer_up()
  wait(2500ms)
  expect timer(tab) == "Door opens in 88 s"
  tab.click("End the night")
  expect timer(tab) == "Footsteps! 7 s" and tab.is_disabled("End the night")
}

test "the whole fridge fits the window" {
  tab = start()
  for (width, height) in [(390, 760), (844, 390), (820, 1100), (1280, 640)] {
    tab.resize(width, height)
    box = tab.bounding_box(player.canvas)
    expect box.y + box.height <= F64(height) and not tab.overflows_horizontally(css("html"))
  }
}

test "in a window of any shape, the fridge is as large as on a small phone, or nearly fills it" {
  set_time_limit(120s)
  tab = start()
  for width in [320, 412, 568, 630, 640, 900] {
    for height in [200, 320, 400, 480, 620, 900] {
      tab.resize(width, height)
      box = tab.bounding_box(player.canvas)
      expect box.width >= 300.0 or box.height >= 0.85 * F64(height)
      expect box.height <= F64(height) and not tab.overflows_horizontally(css("html"))
    }
  }
}

test "turning the sound off is remembered" {
  tab = start()
  expect tab.attribute("Sound", "aria-pressed") == "true"
  tab.click("Sound")
  tab.reload()
  expect tab.attribute("Sound", "aria-pressed") == "false"
}
