import test_tabs { BrowserTab, becomes_true, css, open_tab, wait }
import ./player { color, end_night, start }

test "the racks are drawn where the rules have them" with test_tabs {
  tab = open_tab("/")
  wait(100ms)
  scale = tab.bounding_box(css("#fridge")).width / 940.0
  expect tab.color_at(css("#fridge"), 260.0 * scale, 779.0 * scale).r > 230
  expect tab.color_at(css("#fridge"), 280.0 * scale, 779.0 * scale).r < 60
}

test "there's a brass hook at each end of every bay, on every shelf" with test_tabs {
  tab = start()
  for y in [205.0, 420.0, 635.0, 850.0] {
    for x in 30..=910 by 80 {
      seen = color(tab, F64(x), y + 12.0)
      expect seen.r > 190 and seen.b < 80
    }
  }
}

test "age shows in the tape and the mold" with test_tabs {
  tab = start()
  expect [310.0, 470.0, 630.0].map(x => color(tab, x + 2.0, 987).b) == [0x6c, 0x95, 0xff]

  // This counts pale paper along a line just over each one's head.
  fringes = [310.0, 470.0, 630.0].map(x => {
    List.filled_by(24, i => color(tab, x - 18.0 + 1.5 * F64(i), 920)).count(it => it.g > 140)
  })

  expect fringes[0] > 8 and fringes[1] > 8 and fringes[2] == 0
}

test "the aim ends where the flight will first touch, and the curry is drawn there" with test_tabs {
  tab = start()
  player.load_curry(tab)
  player.hold(tab, 390, 850, 24, 86)
  wait(500ms)

  // By hand: it leaves at 1.009 across and 3.616 up, in units a step, and gravity is 0.034. So it's
  // 104 higher and falling after 178 steps, by when it has gone 179 to the left.
  expect color(tab, 211, 746).r > 200
  tab.pointer_up()
  wait(3s)
  expect color(tab, 232, 772).b == 0x6c
}

test "an idle week ends on Sunday, and another can begin" with test_tabs {
  set_time_limit(180s)
  tab = start()
  player.load_curry(tab)
  tab.resize(320, 640)
  for day in ["Monday", "Tuesday", "Wednesday", "Thursday", "Friday", "Saturday", "Sunday"] {
    if day != "Monday" { tab.click("On to {day}") }
    end_night(tab)
  }

  expect tab.texts(css(".ending"))
    == ["The week is over. Compost Heap 0 points, 0 of 3 crowned, 1 binned"]
  tab.click("Cook up a new week")
  expect tab.texts(css(".order b")) == ["curry", "dumpling", "noodles"]
}

test "random steps don't break the page" with test_tabs {
  set_time_limit(180s)
  start().run_random_steps(30)
}

test "the footsteps show on the canvas, and shake the jars" with test_tabs {
  tab = start()
  expect color(tab, 40, 1040).r < 150 and not jar_shakes(tab)
  tab.click("End the night")
  expect jar_shakes(tab) and color(tab, 40, 1040).r == 0xdd
}

// Watches the edge of a lid for a second.
fn jar_shakes(tab: BrowserTab) -> Bool {
  before = color(tab, 70, 905)
  becomes_true(1s, () => color(tab, 70, 905) != before)
}

test "nothing but a jar stands on a rack" with test_tabs {
  set_time_limit(120s)
  tab = start()

  // Just over the second shelf, the wall is no lighter behind a rack than behind the gap.
  greens = List.filled_by(44, i => Int(color(tab, 40.0 + 20.0 * F64(i), 757).g)).sorted()
  expect greens[41] - greens[2] < 6
}
