// "A report goes away only by a click or a key press that began after it appeared."
import test_tabs { BrowserTab, css, wait }
import ./player { end_night, start }

with test_tabs

fn has_report(tab: BrowserTab) -> Bool { tab.is_visible(css(".verdicts")) }
fn day(tab: BrowserTab) -> Text { tab.texts(css(".day dd")).join("") }

fn keep_holding(tab: BrowserTab, key: Str) {
  wait(100ms)
  tab.key_repeat(key)
}

test "a key that's held as the report comes up leaves it there, and a fresh press goes on" {
  set_time_limit(120s)
  key = each("space", "enter", "escape")
  tab = start()
  tab.resize(320, 640)
  tab.click("End the night")
  wait(6s)
  tab.key_down(key)
  for _ in 0..50 { keep_holding(tab, key) }
  tab.key_up(key)
  expect has_report(tab) and day(tab) == "Monday"
  tab.press(key)
  expect not has_report(tab) and day(tab) == "Tuesday"
}

test "Escape goes on to each next night, but never leaves the week's ending" {
  set_time_limit(180s)
  tab = start()
  tab.resize(320, 640)
  for night in 1..=7 {
    end_night(tab)
    if night < 7 { tab.press("escape") }
  }

  for _ in 0..2 {
    for _ in 0..3 {
      tab.press("escape")
      expect tab.is_visible("0 points, 0 of 3 crowned, 0 binned")
    }

    tab.reload()
  }

  expect tab.is_focused("Cook up a new week")
  tab.press("enter")
  expect not has_report(tab) and tab.texts(css(".magnets dd")) == ["Monday", "90 s", "0"]
}
