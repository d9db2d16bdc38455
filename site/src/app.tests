// The page as a whole.
import test_tabs { css }
import ./player { end_night, start }

with test_tabs

test "an idle week ends on Sunday, and another can begin" {
  set_time_limit(180s)
  tab = start()
  player.load_curry(tab)
  tab.resize(320, 640)
  for day in ["Monday", "Tuesday", "Wednesday", "Thursday", "Friday", "Saturday", "Sunday"] {
    if day != "Monday" { tab.click("On to {day}") }
    end_night(tab)
  }

  expect tab.texts(css(".ending"))
    == ["The week is over. Compost Heap 0 points, 0 of 3 crowned, 1 binned"]
  tab.click("Cook up a new week")
  expect tab.texts(css(".order b")) == ["curry", "dumpling", "noodles"]
}

test "random steps don't break the page" {
  set_time_limit(180s)
  start().run_random_steps(30)
}

test "the whole fridge fits the window" {
  tab = start()
  for (width, height) in [(390, 760), (844, 390), (820, 1100), (1280, 640)] {
    tab.resize(width, height)
    box = tab.bounding_box(player.canvas)
    expect box.y + box.height <= F64(height) and not tab.overflows_horizontally(css("html"))
  }
}

test "in a window of any shape, the fridge is as large as on a small phone, or nearly fills it" {
  set_time_limit(120s)
  tab = start()
  for width in [320, 412, 568, 630, 640, 900] {
    for height in [200, 320, 400, 480, 620, 900] {
      tab.resize(width, height)
      box = tab.bounding_box(player.canvas)
      expect box.width >= 300.0 or box.height >= 0.85 * F64(height)
      expect box.height <= F64(height) and not tab.overflows_horizontally(css("html"))
    }
  }
}
