// What's drawn on the canvas. The tapes' lettering in other fonts is in lettering.tests.
import test_tabs { BrowserTab, becomes_true, css, open_tab, wait }
import ./eye { count_dots, count_tufts, read_scrap, read_tape, rocking, tenths_recovered }
import ./player {
  await_landing, color, drag, end_night, fling_at_the_jar, hold, hook_in_the_middle, let_go_a_dud,
  load_curry, load_curry_in_the_middle, look_closely, spoken, start, start_on, start_over, tap,
  throw_duds, timer,
}
import ./rules/fixtures { idle_until }

with test_tabs

test "the racks are drawn where the rules have them" {
  tab = open_tab("/")
  wait(100ms)
  scale = tab.bounding_box(css("#fridge")).width / 940.0
  expect tab.color_at(css("#fridge"), 260.0 * scale, 779.0 * scale).r > 230
  expect tab.color_at(css("#fridge"), 280.0 * scale, 779.0 * scale).r < 60
}

test "there's a brass hook at each end of every bay, on every shelf" {
  tab = start()
  for y in [205.0, 420.0, 635.0, 850.0] {
    for x in 30..=910 by 80 {
      seen = color(tab, F64(x), y + 12.0)
      expect seen.r > 190 and seen.b < 80
    }
  }
}

test "nothing but a jar stands on a rack" {
  set_time_limit(120s)
  tab = start()

  // Just over the second shelf, the wall is no lighter behind a rack than behind the gap.
  greens = List.filled_by(44, i => Int(color(tab, 40.0 + 20.0 * F64(i), 757).g)).sorted()
  expect greens[41] - greens[2] < 6
}

// "Age is always readable at a glance, from tape labels and fringes of paper mold."
test "age shows in the tape and the mold" {
  tab = start()
  expect [310.0, 470.0, 630.0].map(x => color(tab, x + 2.0, 987).b) == [0x6c, 0x95, 0xff]

  // This counts pale paper along a line just over each one's head.
  fringes = [310.0, 470.0, 630.0].map(x => {
    List.filled_by(24, i => color(tab, x - 18.0 + 1.5 * F64(i), 920)).count(it => it.g > 140)
  })

  expect fringes[0] > 8 and fringes[1] > 8 and fringes[2] == 0
}

// All nine sit on the floor, 80 apart, from the curry at 150 to the mochi at 790.
fn idle_until_sunday() -> BrowserTab {
  tab = start()
  tab.resize(320, 640)
  for day in ["Tuesday", "Wednesday", "Thursday", "Friday", "Saturday", "Sunday"] {
    end_night(tab)
    tab.click("On to {day}")
  }

  look_closely(tab)
  tab
}

test "Monday's tapes give the ages, and there's a tuft of mold for each day after the first" {
  set_time_limit(120s)
  tab = start()
  look_closely(tab)
  seats = [310.0, 470.0, 630.0]
  expect seats.map(x => read_tape(tab, x, 961)) == ["9", "4", "1"]
  expect seats.map(x => count_tufts(tab, x, 961)) == [8, 3, 0]
}

test "on Sunday, the tapes and the mold have kept up with the days" {
  set_time_limit(300s)
  tab = idle_until_sunday()
  drag(tab, 790, 961, -400, -110)

  // Each is loaded in turn, to set its fringe apart from its neighbors'.
  var tapes = List<Text>(), tufts = List<Int>()
  for x in 150..=710 by 80 {
    tap(tab, F64(x), 961)
    wait(700ms)
    tapes.push(read_tape(tab, 390, 850))
    tufts.push(count_tufts(tab, 390, 850))
  }

  expect (tapes, tufts) == (["15", "10", "7", "6", "5", "4", "3", "2"], [14, 9, 6, 5, 4, 3, 2, 1])
}

test "a survivor that's in the bin's way steps aside, with its tape and its mold" {
  set_time_limit(300s)
  tab = idle_until_sunday()
  drag(tab, 790, 961, -400, -110)
  tap(tab, 150, 961)
  tab.click("End the night")
  wait(8500ms)

  // The bin's rim is up, and the light has made the maki three days old.
  expect color(tab, 800, 917).r == 0xc5
  expect (read_tape(tab, 630, 961), count_tufts(tab, 630, 961)) == ("3", 2)
}

test "a leftover that's held in front of another hides neither of their tapes" {
  set_time_limit(120s)
  tab = start()
  look_closely(tab)
  hold(tab, 630, 961, -320, 0)
  wait(1s)
  expect [961.0, 925.0].map(y => read_tape(tab, 310, y)) == ["9", "1"]
}

test "on a small phone, a catapult has a dot for each throw, and none once it's limp" {
  set_time_limit(120s)
  tab = start()
  tab.resize(320, 640)
  hook_in_the_middle(tab, 630)
  var dots = List<Int>()
  for _ in 0..6 {
    wait(300ms)
    dots.push(count_dots(tab, 590, 850, 1))
    throw_duds(tab, 1)
  }

  expect dots == [6, 5, 4, 3, 2, 1] and count_dots(tab, 590, 850, 1) == 0
}

test "by either wall, the dots are the catapult's own, and leave its tape to be read" {
  set_time_limit(120s)
  tab = start()
  look_closely(tab)
  for (pouch, face, outward) in [(150.0, 270.0, 1.0), (790.0, 670.0, -1.0)] {
    for (seat, age, throws) in [(470.0, "4", 2), (630.0, "1", 6)] {
      drag(tab, seat, 960, pouch - seat, -110)
      wait(700ms)
      expect (count_dots(tab, face, 850, outward), read_tape(tab, face, 850)) == (throws, age)
    }
  }
}

test "limp noodles slump under a strip that fills, and their tape can still be read" {
  set_time_limit(120s)
  tab = start()
  look_closely(tab)

  // This is the left side of their head, which is yellow even in shadow.
  stands_tall = color(tab, 610, 941).r > 140
  hook_in_the_middle(tab, 630)
  throw_duds(tab, 5)
  let_go_a_dud(tab)
  wait(2s)
  expect stands_tall and color(tab, 610, 941).r < 100
  expect tenths_recovered(tab, 630) == 2 and read_tape(tab, 630, 961) == "1"

  // Dragging them to the pegs shows no ghost of a catapult.
  peg = color(tab, 130, 850)
  hold(tab, 630, 960, -400, -110)
  wait(500ms)
  expect color(tab, 130, 850) == peg
  tab.pointer_up()

  wait(5500ms)
  expect tenths_recovered(tab, 630) == 8
  wait(2100ms)
  expect tenths_recovered(tab, 630) == 0 and color(tab, 610, 941).r > 140
}

test "the aim ends where the flight will first touch, and the curry is drawn there" {
  tab = start()
  load_curry(tab)
  hold(tab, 390, 850, 24, 86)
  wait(500ms)

  // By hand: it leaves at 1.009 across and 3.616 up, in units a step, and gravity is 0.034. So it's
  // 104 higher and falling after 178 steps, by when it has gone 179 to the left.
  expect color(tab, 211, 746).r > 200
  tab.pointer_up()
  wait(3s)
  expect color(tab, 232, 772).b == 0x6c
}

// Whether the coral of an arrow shows anywhere in a box.
fn has_arrow(tab: BrowserTab, left: Int, top: Int, right: Int, bottom: Int) -> Bool {
  for x in left..=right by 8 {
    for y in top..=bottom by 8 {
      seen = color(tab, F64(x), F64(y))
      if (seen.r, seen.g, seen.b) == (0xef, 0x7f, 0x62) { return true }
    }
  }

  false
}

test "the arrow that means pull is on the passenger's tab, and never on the dumpling below" {
  set_time_limit(120s)
  tab = start()
  load_curry_in_the_middle(tab)
  for _ in 0..4 {
    wait(400ms)
    expect has_arrow(tab, 365, 830, 397, 890) and not has_arrow(tab, 430, 905, 520, 990)
  }

  // The tab's neck runs from there to the curry's mold, with no dark wall between.
  expect [395.0, 410.0, 420.0].all(x => color(tab, x, 845).r > 140)
}

test "the footsteps show on the canvas, and shake the jars" {
  tab = start()
  expect color(tab, 40, 1040).r < 150 and not jar_shakes(tab)
  tab.click("End the night")
  expect jar_shakes(tab) and color(tab, 40, 1040).r == 0xdd
}

// Watches the edge of a lid for a second.
fn jar_shakes(tab: BrowserTab) -> Bool {
  before = color(tab, 70, 905)
  becomes_true(1s, () => color(tab, 70, 905) != before)
}

test "the jar that's hit rocks under a scrap, which is soon gone, and the other keeps still" {
  set_time_limit(120s)
  tab = start_on(idle_until(:monday))
  jars = [(70.0, 990.0), (870.0, 990.0)]
  load_curry_in_the_middle(tab)
  fling_at_the_jar(tab)
  wait(200ms)
  expect read_scrap(tab, 70, 838) == ""
  wait(600ms)
  expect rocking(tab, jars) == [true, false]
  expect [70.0, 870.0].map(x => read_scrap(tab, x, 838)) == ["5", ""]
  expect read_tape(tab, 150, 961) == "9"
  wait(1200ms)
  expect read_scrap(tab, 70, 838) == "" and rocking(tab, jars) == [false, false]
}

test "of two jars that a flight hits, only the first rocks" {
  set_time_limit(120s)
  tab = start_on(idle_until(:tuesday))
  hook_in_the_middle(tab, 470)
  tap(tab, 390, 960)
  drag(tab, 470, 850, -120, 10)
  await_landing(tab)
  expect timer(tab) == "Door opens in 65 s" and spoken(tab) == ["Clatter! 5 seconds lost."]
  expect [790.0, 870.0].map(x => read_scrap(tab, x, 838)) == ["5", ""]
  expect rocking(tab, [(790.0, 990.0), (870.0, 990.0)]) == [true, false]
}

test "two clatters on one lid have a scrap each, clear of the next passenger and the tapes" {
  set_time_limit(120s)
  tab = start_on(idle_until(:saturday))
  hook_in_the_middle(tab, 710)
  for passenger in [630.0, 550.0] {
    tap(tab, passenger, 960)
    drag(tab, 470, 850, 0, 30)
  }

  await_landing(tab)
  tap(tab, 70, 960)
  wait(500ms)
  expect [310.0, 390.0, 470.0].map(x => read_scrap(tab, x, 838)) == ["5", "5", ""]
  expect [470.0, 590.0].map(x => read_tape(tab, x, 850)) == ["14", "1"]
}

test "starting again leaves no scrap behind" {
  set_time_limit(120s)
  tab = start_on(idle_until(:monday))
  load_curry_in_the_middle(tab)
  fling_at_the_jar(tab)
  wait(400ms)
  expect read_scrap(tab, 70, 838) == "5"
  start_over(tab)
  wait(100ms)
  expect read_scrap(tab, 70, 838) == "" and timer(tab) == "From first fling 90 s"
}
