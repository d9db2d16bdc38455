// What a reload keeps, and what happens when the browser won't save.
import test_tabs { BrowserTab, becomes_true, css, open_blank_tab, wait }
import ./player {
  await_report, canvas, color, drag, end_night, hint, hook_in_the_middle, load_curry, load_page,
  lob_curry, new_monday, reload, start, start_over, text, throw_duds, throws, timer,
}

with test_tabs

// The curry gets to the second shelf, for 90 points.
fn play_monday(tab: BrowserTab) {
  load_curry(tab)
  lob_curry(tab)
  end_night(tab)
  tab.click("On to Tuesday")
}

test "a reload during a night gives the start of that night, until the week is thrown out" {
  set_time_limit(120s)
  tab = start()
  play_monday(tab)
  for _ in 0..3 { tab.press("space") }
  wait(2500ms)
  expect timer(tab) == "Door opens in 68 s"
  reload(tab)
  expect text(tab, ".magnets") == "Night 2 of 7 Tuesday From first fling 70 s Score 90"
  expect tab.texts(css(".order li")) == [
    "10 days curry 2 throws bottom shelf",
    "5 days dumpling 2 throws bottom shelf",
    "2 days noodles 5 throws bottom shelf",
    "1 day jelly 4 throws bottom shelf",
  ]

  start_over(tab)
  reload(tab)
  expect text(tab, ".magnets") == new_monday and text(tab, ".best") == "Best week: 90"
}

test "starting again clears the week, but keeps the best score" {
  set_time_limit(120s)
  tab = start()
  load_curry(tab)
  lob_curry(tab)
  end_night(tab)
  tab.click("On to Tuesday")
  expect tab.texts(css(".magnets dd")) == ["Tuesday", "70 s", "90"]
  start_over(tab)
  expect tab.texts(css(".magnets dd")) == ["Monday", "90 s", "0"]
  end_night(tab)
  tab.reload()
  expect tab.texts(css(".best")) == ["Best week: 90"]
}

// "A reload never changes a night that the hand has judged, and never counts its points twice."
test "through a reload, the verdict stands from the moment that the door opens" {
  set_time_limit(120s)
  tab = start()
  load_curry(tab)
  tab.click("End the night")
  expect becomes_true(8s, () => timer(tab) == "Door open! 0 s")
  tab.reload()
  expect tab.is_visible("Farewell, curry")
  tab.press("enter")
  expect tab.texts(css(".order li")) == [
    "5 days dumpling 2 throws bottom shelf",
    "2 days noodles 5 throws bottom shelf",
    "1 day jelly 4 throws bottom shelf",
  ]
}

// Everyone goes by way of the third shelf. The curry catches a star on each of its flights.
fn sweep_monday(tab: BrowserTab) {
  hook_in_the_middle(tab, 630)
  for (right, down, time) in [(35.0, 115.0, 900ms), (-30.0, 110.0, 1s), (-30.0, 115.0, 800ms)] {
    tab.press("space")
    drag(tab, 470, 850, right, down)
    wait(time)
  }

  tab.press("space")
  for (right, down, time) in [(-40.0, 70.0, 700ms), (-25.0, 65.0, 700ms), (20.0, 70.0, 600ms)] {
    tab.press("space")
    drag(tab, 470, 420, right, down)
    wait(time)
  }
}

test "a sweep is counted once however often it's reloaded, and its honors are kept" {
  set_time_limit(120s)
  tab = start()
  sweep_monday(tab)
  expect timer(tab) == "Door opens in 86 s"
  await_report(tab)
  for _ in 0..3 {
    expect tab.is_visible("86 s to spare, and a clean sweep")
    expect text(tab, ".verdicts .points") == "520 | 120 | 30 | 730 | 80 | 1,480"
    expect text(tab, ".score dd") == "1,480" and text(tab, ".best") == "Best week: 1,480"
    reload(tab)
  }

  tab.click("On to Tuesday")
  reload(tab)
  expect text(tab, ".order b") == "dumpling | noodles | jelly" and text(tab, ".score dd") == "1,480"

  // These are the first throne's gold banner, and the blue of a rosette on each of the three.
  expect [300.0, 590.0].map(x => color(tab, x, 65).r == 0xf6) == [true, false]
  expect [310.0, 390.0, 470.0].map(x => has_rosette(tab, x)) == [true, true, false]
}

fn has_rosette(tab: BrowserTab, x: F64) -> Bool {
  [930.0, 932.0, 934.0, 936.0].any(y => color(tab, x + 27.0, y).b == 0xea)
}

test "a kept week that's nonsense or breaks a rule gives a new Monday, which is kept in its turn" {
  set_time_limit(120s)
  tab = start()
  play_monday(tab)
  kept = tab.stored(:local, "week") else panic("nothing was kept")
  for spoiled in ["nonsense", "", "null", `{}`, kept[..40], kept.replace(`"age":4`, `"age":9`)] {
    tab.store(:local, "week", spoiled)
    reload(tab)
    expect text(tab, ".magnets") == new_monday and text(tab, ".best") == "Best week: 90"
  }

  play_monday(tab)
  expect tab.stored(:local, "week") == kept
}

// An earlier version wrote this, after a sweep of Monday.
const old_week = `{"day":"tuesday","reports":[{"day":"monday","verdicts":[`
  + `{"leftover":{"food":"curry","age":9,"seat":{"shelf":3,"column":8},`
  + `"pose":"resting","rosettes":0},"fate":"crowned"},`
  + `{"leftover":{"food":"dumpling","age":4,"seat":{"shelf":3,"column":7},`
  + `"pose":"resting","rosettes":0},"fate":"rosette"},`
  + `{"leftover":{"food":"noodles","age":1,"seat":{"shelf":3,"column":3},`
  + `"pose":"resting","rosettes":0},"fate":"rosette"}],"spare_seconds":86,"stars":2}]}`

test "a week that an earlier version kept still opens, and a reload gives back what was spent" {
  set_time_limit(120s)
  tab = open_blank_tab()
  tab.store(:local, "week", old_week)
  load_page(tab)
  expect tab.texts(css(".magnets dd")) == ["Tuesday", "70 s", "1,480"]
  expect tab.texts(css(".order b")) == ["dumpling", "noodles", "jelly"]
  expect throws(tab) == "2 throws | 5 throws | 4 throws"

  // This is the gold banner of the curry's throne.
  expect color(tab, 300, 65).r == 0xf6
  hook_in_the_middle(tab, 470)
  throw_duds(tab, 2)
  expect throws(tab) == "2 throws | 5 throws | 2 throws"
  tab.reload()
  expect throws(tab) == "2 throws | 5 throws | 4 throws"
}

test "turning the sound off is remembered" {
  tab = start()
  expect tab.attribute("Sound", "aria-pressed") == "true"
  tab.click("Sound")
  tab.reload()
  expect tab.attribute("Sound", "aria-pressed") == "false"
}

test "each tab plays its own week, and a reload gives whichever was saved last" {
  set_time_limit(180s)
  (first, second) = (start(), start())
  load_curry(second)
  play_monday(first)
  expect text(second, ".magnets") == new_monday and text(second, ".at-risk") == "dangling"

  // Both nights run at once, and the second tab's door opens a second later.
  first.click("End the night")
  wait(1s)
  end_night(second)
  expect first.is_visible("Tuesday night") and text(first, ".score dd") == "90"
  expect second.is_visible("Farewell, curry") and text(second, ".score dd") == "0"
  expect start().is_visible("Farewell, curry")

  first.click("On to Wednesday")
  reload(second)
  expect text(second, ".magnets") == "Night 3 of 7 Wednesday From first fling 80 s Score 90"
}

test "starting again replaces a week that was saved while this tab was asleep" {
  set_time_limit(120s)
  tab = start()
  play_monday(tab)
  tuesday = tab.stored(:local, "week")
  start_over(tab)
  tab.store(:local, "week", tuesday, is_heard: false)
  start_over(tab)
  reload(tab)
  expect text(tab, ".magnets") == new_monday
}

// "Whatever fails to save, the only sign should be the usual note on the door."
const warning = "This browser won't save, so a reload may lose your progress."

test "the game still plays if the browser won't save" {
  set_time_limit(120s)
  tab = start()
  tab.set_storage_full(true)
  play_monday(tab)
  for _ in 0..3 { tab.press("space") }
  expect hint(tab) == "Make way for the curry!" and text(tab, ".score dd") == "90"
  start_over(tab)
  expect text(tab, ".magnets") == new_monday and tab.stored(:local, "week") is none

  expect tab.is_visible(warning) and not tab.is_visible("Dismiss")
  tab.set_storage_full(false)
  play_monday(tab)
  expect not tab.is_visible(warning)
}

test "with the storage full, the Sound button still works, and only the door says so" {
  set_time_limit(120s)
  tab = start()
  tab.resize(1366, 650)
  tab.set_storage_full(true)
  for is_on in ["false", "true"] {
    tab.click("Sound")
    wait(300ms)
    expect tab.attribute("Sound", "aria-pressed") == is_on
    expect tab.texts(css("[role=alert]")).filter(it => it != "") == [warning]
    expect not tab.is_visible("Dismiss")
  }

  note = tab.bounding_box(css(".note[role=alert]"))
  expect note.y + note.height < 650.0 and not note.overlaps(tab.bounding_box(canvas))
}

test "a sound setting that couldn't be saved lasts, and the note goes once it can be" {
  set_time_limit(120s)
  tab = open_blank_tab()
  tab.store(:local, "muted", each(none, some("false"), some("nonsense")))
  tab.set_storage_full(true)
  load_page(tab)
  tab.click("Sound")
  tab.hide()
  tab.show()
  end_night(tab)
  tab.click("On to Tuesday")
  expect tab.attribute("Sound", "aria-pressed") == "false"
  expect tab.texts(css("[role=alert]")).filter(it => it != "") == [warning]

  tab.set_storage_full(false)
  end_night(tab)
  tab.click("On to Wednesday")
  tab.click("Sound")
  expect tab.attribute("Sound", "aria-pressed") == "true" and not tab.is_visible(warning)
}
