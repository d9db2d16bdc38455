// "Age is always readable at a glance, from tape labels and fringes of paper mold."
import test_tabs { BrowserTab, wait }
import ./eye { count_dots, count_tufts, read_tape, tenths_recovered }
import ./player { end_night, load_curry_in_the_middle, look_closely, start }

with test_tabs

// All nine sit on the floor, 80 apart, from the curry at 150 to the mochi at 790.
fn idle_until_sunday() -> BrowserTab {
  tab = start()
  tab.resize(320, 640)
  for day in ["Tuesday", "Wednesday", "Thursday", "Friday", "Saturday", "Sunday"] {
    end_night(tab)
    tab.click("On to {day}")
  }

  look_closely(tab)
  tab
}

test "Monday's tapes give the ages, and there's a tuft of mold for each day after the first" {
  set_time_limit(120s)
  tab = start()
  look_closely(tab)
  seats = [310.0, 470.0, 630.0]
  expect seats.map(x => read_tape(tab, x, 961)) == ["9", "4", "1"]
  expect seats.map(x => count_tufts(tab, x, 961)) == [8, 3, 0]
}

test "on Sunday, the tapes and the mold have kept up with the days" {
  set_time_limit(300s)
  tab = idle_until_sunday()
  player.drag(tab, 790, 961, -400, -110)

  // Each is loaded in turn, to set its fringe apart from its neighbors'.
  var tapes = List<Text>(), tufts = List<Int>()
  for x in 150..=710 by 80 {
    player.tap(tab, F64(x), 961)
    wait(700ms)
    tapes.push(read_tape(tab, 390, 850))
    tufts.push(count_tufts(tab, 390, 850))
  }

  expect (tapes, tufts) == (["15", "10", "7", "6", "5", "4", "3", "2"], [14, 9, 6, 5, 4, 3, 2, 1])
}

test "a survivor that's in the bin's way steps aside, with its tape and its mold" {
  set_time_limit(300s)
  tab = idle_until_sunday()
  player.drag(tab, 790, 961, -400, -110)
  player.tap(tab, 150, 961)
  tab.click("End the night")
  wait(8500ms)

  // The bin's rim is up, and the light has made the maki three days old.
  expect player.color(tab, 800, 917).r == 0xc5
  expect (read_tape(tab, 630, 961), count_tufts(tab, 630, 961)) == ("3", 2)
}

test "a leftover that's held in front of another hides neither of their tapes" {
  set_time_limit(120s)
  tab = start()
  look_closely(tab)
  player.hold(tab, 630, 961, -320, 0)
  wait(1s)
  expect [961.0, 925.0].map(y => read_tape(tab, 310, y)) == ["9", "1"]
}

test "on a small phone, a catapult has a dot for each throw, and none once it's limp" {
  set_time_limit(120s)
  tab = start()
  tab.resize(320, 640)
  player.hook_in_the_middle(tab, 630)
  var dots = List<Int>()
  for _ in 0..6 {
    wait(300ms)
    dots.push(count_dots(tab, 590, 850, 1))
    player.throw_duds(tab, 1)
  }

  expect dots == [6, 5, 4, 3, 2, 1] and count_dots(tab, 590, 850, 1) == 0
}

test "by either wall, the dots are the catapult's own, and leave its tape to be read" {
  set_time_limit(120s)
  tab = start()
  look_closely(tab)
  for (pouch, face, outward) in [(150.0, 270.0, 1.0), (790.0, 670.0, -1.0)] {
    for (seat, age, throws) in [(470.0, "4", 2), (630.0, "1", 6)] {
      player.drag(tab, seat, 960, pouch - seat, -110)
      wait(700ms)
      expect (count_dots(tab, face, 850, outward), read_tape(tab, face, 850)) == (throws, age)
    }
  }
}

test "limp noodles slump under a strip that fills, and their tape can still be read" {
  set_time_limit(120s)
  tab = start()
  look_closely(tab)

  // This is the left side of their head, which is yellow even in shadow.
  stands_tall = player.color(tab, 610, 941).r > 140
  player.hook_in_the_middle(tab, 630)
  player.throw_duds(tab, 5)
  player.let_go_a_dud(tab)
  wait(2s)
  expect stands_tall and player.color(tab, 610, 941).r < 100
  expect tenths_recovered(tab, 630) == 2 and read_tape(tab, 630, 961) == "1"

  // Dragging them to the pegs shows no ghost of a catapult.
  peg = player.color(tab, 130, 850)
  player.hold(tab, 630, 960, -400, -110)
  wait(500ms)
  expect player.color(tab, 130, 850) == peg
  tab.pointer_up()

  wait(5500ms)
  expect tenths_recovered(tab, 630) == 8
  wait(2100ms)
  expect tenths_recovered(tab, 630) == 0 and player.color(tab, 610, 941).r > 140
}

// Whether the coral of an arrow shows anywhere in a box.
fn has_arrow(tab: BrowserTab, left: Int, top: Int, right: Int, bottom: Int) -> Bool {
  for x in left..=right by 8 {
    for y in top..=bottom by 8 {
      seen = player.color(tab, F64(x), F64(y))
      if (seen.r, seen.g, seen.b) == (0xef, 0x7f, 0x62) { return true }
    }
  }

  false
}

test "the arrow that means pull is on the passenger's tab, and never on the dumpling below" {
  set_time_limit(120s)
  tab = start()
  load_curry_in_the_middle(tab)
  for _ in 0..4 {
    wait(400ms)
    expect has_arrow(tab, 365, 830, 397, 890) and not has_arrow(tab, 430, 905, 520, 990)
  }

  // The tab's neck runs from there to the curry's mold, with no dark wall between.
  expect [395.0, 410.0, 420.0].all(x => player.color(tab, x, 845).r > 140)
}
