// The week's ending.
import test_tabs { BrowserTab, css, open_blank_tab, wait }
import ./player {
  await_landing, drag, end_night, has_report, load_curry, load_page, lob_curry, new_monday, reload,
  start, start_on, text,
}
import ./rules/fixtures { idle_through }

with test_tabs

test "an idle week ends on Sunday, and another can begin" {
  set_time_limit(180s)
  tab = start()
  load_curry(tab)
  tab.resize(320, 640)
  for day in ["Monday", "Tuesday", "Wednesday", "Thursday", "Friday", "Saturday", "Sunday"] {
    if day != "Monday" { tab.click("On to {day}") }
    end_night(tab)
  }

  expect tab.texts(css(".ending"))
    == ["The week is over. Compost Heap 0 points, 0 of 3 crowned, 1 binned"]
  tab.click("Cook up a new week")
  expect tab.texts(css(".order b")) == ["curry", "dumpling", "noodles"]
}

// Everyone goes up to the second shelf, and then the curry is dragged back down.
fn leave_only_the_curry(tab: BrowserTab) {
  load_curry(tab)
  lob_curry(tab)
  for _ in 0..2 {
    await_landing(tab)
    tab.press("space")
    drag(tab, 390, 850, 30, 85)
  }

  await_landing(tab)
  drag(tab, 150, 746, 0, 200)
  expect text(tab, ".order em") == "bottom shelf | out of rank | out of rank"
}

// Both go by way of the second shelf, and the jelly ends up on the cheese.
fn send_the_curry_to_the_top(tab: BrowserTab) {
  drag(tab, 390, 960, 0, -110)
  for right in [-40.0, -20.0] {
    tab.press("space")
    drag(tab, 390, 850, right, 70)
    await_landing(tab)
  }

  drag(tab, 550, 746, -80, -110)
  tab.press("space")
  drag(tab, 470, 635, -40, 120)
  await_landing(tab)
  tab.press("space")
  expect text(tab, ".order em") == "top shelf | dangling"
}

test "a week ends early once nobody is left, and only its button leaves that ending" {
  set_time_limit(120s)
  tab = start()
  leave_only_the_curry(tab)
  end_night(tab)
  tab.click("On to Tuesday")
  send_the_curry_to_the_top(tab)
  end_night(tab)
  tab.press("escape")
  expect text(tab, ".card-of-paper h2") == "Farewell, jelly"
  expect text(tab, ".ending")
    == "Nobody is left on the shelves. Compost Heap 550 points, 1 of 3 crowned, 3 binned"
  expect text(tab, ".card-of-paper button") == "Cook up a new week"
}

test "Escape goes on to each next night, but never leaves the week's ending" {
  set_time_limit(180s)
  tab = start()
  tab.resize(320, 640)
  for night in 1..=7 {
    end_night(tab)
    if night < 7 { tab.press("escape") }
  }

  for _ in 0..2 {
    for _ in 0..3 {
      tab.press("escape")
      expect tab.is_visible("0 points, 0 of 3 crowned, 0 binned")
    }

    tab.reload()
  }

  expect tab.is_focused("Cook up a new week")
  tab.press("enter")
  expect not has_report(tab) and tab.texts(css(".magnets dd")) == ["Monday", "90 s", "0"]
}

test "Escape doesn't even close and reopen the ending, which would lose the reader's place" {
  tab = start_on(idle_through(:sunday), width: 320, height: 400)
  tab.click(css(".card-of-paper h2"))
  wait(500ms)
  place = tab.bounding_box(css(".total"))
  for _ in 0..3 {
    tab.press("escape")
    expect tab.bounding_box(css(".total")) == place
  }
}

test "a week's ending is kept until a new week is cooked up, and the old settings stay" {
  set_time_limit(180s)
  tab = open_blank_tab()
  tab.store(:local, "best-score", "2500")
  tab.store(:local, "muted", "true")
  tab.resize(320, 640)
  load_page(tab)
  for night in 1..=7 {
    end_night(tab)
    if night < 7 { tab.press("enter") }
  }

  reload(tab)
  expect tab.is_visible("0 points, 0 of 3 crowned, 0 binned")
  tab.click("Cook up a new week")
  reload(tab)
  expect text(tab, ".magnets") == new_monday and text(tab, ".best") == "Best week: 2,500"
  expect tab.attribute("Sound", "aria-pressed") == "false"
}
