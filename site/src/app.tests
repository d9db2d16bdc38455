// The page as a whole.
import test_tabs { css }
import ./player { canvas, start }

with test_tabs

test "random steps don't break the page" {
  set_time_limit(180s)
  start().run_random_steps(30)
}

test "the whole fridge fits the window" {
  tab = start()
  for (width, height) in [(390, 760), (844, 390), (820, 1100), (1280, 640)] {
    tab.resize(width, height)
    box = tab.bounding_box(canvas)
    expect box.y + box.height <= F64(height) and not tab.overflows_horizontally(css("html"))
  }
}

test "in a window of any shape, the fridge is as large as on a small phone, or nearly fills it" {
  set_time_limit(120s)
  tab = start()
  for width in [320, 412, 568, 630, 640, 900] {
    for height in [200, 320, 400, 480, 620, 900] {
      tab.resize(width, height)
      box = tab.bounding_box(canvas)
      expect box.width >= 300.0 or box.height >= 0.85 * F64(height)
      expect box.height <= F64(height) and not tab.overflows_horizontally(css("html"))
    }
  }
}
