// These run in Liberation Sans, and test/dejavu.sh runs them again in DejaVu Sans.
import json
import test_tabs { BrowserTab, open_blank_tab, wait }
import ./eye
import ./rules/diary { Diary }
import ./rules/fixtures { idle_until }
import ./rules/week { Week }

with test_tabs

// The fridge is drawn at a pixel to a unit.
fn look_at(week: Week) -> BrowserTab {
  tab = open_blank_tab()
  tab.store(:local, "week", json.encode(Diary.of(week)))
  tab.resize(1400, 1100)
  tab.visit("/")
  wait(100ms)
  tab
}

test "on Sunday, bare tape shows between the two-digit ages and their word" {
  set_time_limit(120s)
  tab = look_at(idle_until(:sunday))
  tapes = [150.0, 230.0].map(x => eye.look_at_tape(tab, x, 961))
  expect tapes.map(tape => tape.number) == ["15", "10"] and tapes.all(tape => tape.gap >= 3)
}
