import test_tabs { BrowserTab, css, wait }
import ./play/advice
import ./play/gesture
import ./player {
  await_landing, await_report, color, drag, end_night, hint, hold, load_curry, start, start_on, tap,
  text,
}
import ./rules/crew { Crew }
import ./rules/fixtures { sweep_through }
import ./rules/flight { Pull }
import ./rules/fridge { Seat }
import ./rules/leftover { Leftover }
import ./rules/night { Night }

with test_tabs

test "a dangling curry is binned, and the others meet the jelly a day older" {
  set_time_limit(120s)
  tab = start()
  load_curry(tab)
  tab.click("End the night")

  // The pull is still held when the door opens, and letting go afterward does nothing.
  hold(tab, 390, 850, 30, 90)
  await_report(tab)
  expect tab.is_visible("Farewell, curry")
  expect tab.texts(css(".verdicts em"))
    == ["binned, dangling", "bottom shelf", "bottom shelf", "Monday night"]
  tab.press("enter")
  tab.pointer_up()
  expect tab.texts(css(".order li")) == [
    "5 days dumpling 2 throws bottom shelf",
    "2 days noodles 5 throws bottom shelf",
    "1 day jelly 4 throws bottom shelf",
  ]
  expect tab.texts(css(".magnets dd")) == ["Tuesday", "70 s", "0"]
  expect hint(tab) == "Drag the jelly to the pegs under a gap, to make a catapult."
}

test "the hand bins a dumpling that's above the dangling curry, and neither comes back" {
  set_time_limit(120s)
  tab = start()
  drag(tab, 630, 960, -240, -110)
  tap(tab, 470, 960)
  drag(tab, 390, 850, 30, 85)
  await_landing(tab)
  tap(tab, 310, 960)
  end_night(tab)
  expect text(tab, ".card-of-paper h2") == "2 went in the bin"
  expect tab.texts(css(".verdicts li")) == [
    "9 days curry binned, dangling 0",
    "4 days dumpling binned, out of rank 0",
    "1 day noodles bottom shelf 0",
    "Monday night 0",
  ]
  tab.click("On to Tuesday")
  expect text(tab, ".order b") == "noodles | jelly"
    and text(tab, ".order .tape") == "2 days | 1 day"
}

// Finds the pull that lands a leftover as high as its rank allows.
fn best_pull(night: Night, rank: Size) -> Pull {
  limit = if rank == 0 { 3 } else { night.crew.members[rank - 1].seat.shelf }
  pulls = List.filled_by(91, i => Pull.toward(i % 13 * 10 - 60, 70 + i / 13 * 10))
  pulls.max_by(pull => {
    shelf = night.crew.aim(night.layout, rank, pull)?.shelf() else panic("it isn't loaded")
    if shelf <= limit { shelf } else { 0 }
  }) else panic("there are no pulls")
}

// Follows the page's hints. A second night is played beside the page's to find the pulls, so this
// only gets to the top if the same pull gives the same flight in both.
fn win_monday(tab: BrowserTab) {
  var twin = week.Week().night
  while not twin.crew.is_home() {
    next = advice.advise(twin)
    expect hint(tab) == next.text
    rank = next.rank else panic("nobody is pointed at")
    from = twin.crew.members[rank].position()
    if twin.crew.members[rank].pose is :on_cheese(_) {
      // The string zigzags, so at any one height it may be to either side of the middle.
      wait(400ms)
      expect [-3, 0, 3].any(x => color(tab, F64(from.x + x), F64(from.y - 120)).r > 200)
    }

    if twin.crew.members[rank].is_dangling() {
      pull = best_pull(twin, rank)
      drag(tab, F64(from.x), F64(from.y), F64(pull.x), F64(pull.y))
      twin.play(rank, :fling(pull))
    } else {
      tap(tab, F64(from.x), F64(from.y))
      twin.play(rank, gesture.tap(twin, rank))
    }

    while twin.crew.members[rank].is_flying() { twin.tick() }
    while hint(tab).starts_with("Make way") { wait(500ms) }
  }
}

test "a clean sweep on Monday crowns the curry, and pays for the time to spare" {
  set_time_limit(120s)
  tab = start()
  win_monday(tab)
  await_report(tab)
  expect tab.texts(css(".verdicts li")) == [
    "9 days curry crowned Maharaja of Mold 520",
    "4 days dumpling won a rosette 120",
    "1 day noodles won a rosette 30",
    "83 s to spare, and a clean sweep 715",
    "1 gold star 40",
    "Monday night 1,425",
  ]
  tab.click("On to Tuesday")
  expect tab.texts(css(".score dd")) == ["1,425"]

  // Only the first throne in the freezer has a gold banner.
  wait(200ms)
  expect [300.0, 590.0].map(x => color(tab, x, 65).r == 0xf6) == [true, false]
}

test "a gold star that's caught leaves the picture, and is scored once" {
  set_time_limit(120s)
  tab = start()
  expect color(tab, 710, 685).r == 0xf6
  load_curry(tab)
  drag(tab, 390, 850, -60, 85)
  wait(3s)
  expect color(tab, 710, 685).r < 0x40
  end_night(tab)
  expect tab.texts(css(".verdicts .points")) == ["90", "0", "0", "40", "130"]
  expect tab.is_visible("1 gold star")
}

test "Wednesday's report says that the dumpling is a day short of a crown, even on a small phone" {
  set_time_limit(120s)
  tab = start_on(sweep_through(:wednesday), width: 320, height: 640)
  expect tab.texts(css(".verdicts li"))[..2] == [
    "6 days dumpling won a rosette, a day short of a crown 180",
    "3 days noodles won a rosette 90",
  ]
  expect not tab.overflows_horizontally(css(".card-of-paper, .verdicts li, .verdicts em"))
}

test "after four sweeps, Thursday's report says that the dumpling is crowned" {
  set_time_limit(120s)
  tab = start_on(sweep_through(:thursday), width: 320, height: 640)
  line = tab.texts(css(".verdicts li"))[0]
  expect line.starts_with("7 days dumpling crowned ") and line.ends_with(" 460")
}

test "just those who see their tape reach seven days on top, and get no crown, are told why" {
  for age in 2..=15 {
    for (shelf, elder_shelf) in [(0, 3), (1, 3), (2, 3), (3, 3), (3, 2)] {
      for is_dangling in [false, true] {
        var three = Crew()
        three.join(Leftover { food: :curry, age: 16, seat: Seat { shelf: elder_shelf, column: 1 } })
        three.join(Leftover { food: :dumpling, age, seat: Seat { shelf, column: 2 } })
        three.join(Leftover { food: :noodles, age: 1, seat: Seat { shelf, column: 8 } })
        three.play(Day.monday.layout(), 2, :hook(5))
        if is_dangling { three.play(Day.monday.layout(), 1, :load) }
        verdict = inspection.judge(three)[1]
        is_passed_by = shelf == 3 and verdict.fate.stays and age + 1 >= 7
        expect outcome(verdict).contains("short of a crown") == is_passed_by
      }
    }
  }
}
