// What the page makes of a flight that hits a jar.
import json
import test_tabs { BrowserTab, becomes_true, css, open_blank_tab, wait }
import ./eye { read_scrap, read_tape, tenths_recovered }
import ./player {
  await_landing, await_timer, drag, hint, load_curry_in_the_middle, lob_curry, start, start_on,
  start_over, timer,
}
import ./rules/calendar { Day }
import ./rules/diary { Diary }
import ./rules/fixtures { idle_until }

with test_tabs

const five_lost = "Clatter! 5 seconds lost."

fn spoken(tab: BrowserTab) -> List<Text> { tab.texts(css("[role=log] p")) }

// It reaches the left jar in 0.32 s.
fn fling_at_the_jar(tab: BrowserTab) { drag(tab, 470, 850, 110, 0) }

test "the timer drops at the hit, a screen reader is told, and a reload undoes it" {
  tab = start()
  load_curry_in_the_middle(tab)
  fling_at_the_jar(tab)
  wait(200ms)
  expect timer(tab) == "Door opens in 90 s" and spoken(tab).is_empty()
  wait(200ms)
  expect timer(tab) == "Door opens in 85 s" and spoken(tab) == [five_lost]
  expect hint(tab) == "Make way for the curry!"
  await_landing(tab)
  expect timer(tab) == "Door opens in 85 s" and tab.texts(css(".order em"))[0] == "bottom shelf"
  expect tab.texts(css(".order .throws"))[2] == "5 throws"

  tab.press("space")
  fling_at_the_jar(tab)
  await_landing(tab)
  expect spoken(tab) == [five_lost, five_lost]
  tab.reload()
  expect tab.texts(css(".magnets dd")) == ["Monday", "90 s", "0"] and spoken(tab).is_empty()
}

test "aiming at a jar makes no clatter, and nor does landing short of it" {
  tab = start()
  load_curry_in_the_middle(tab)
  player.hold(tab, 470, 850, 110, 0)
  for x in [470.0, 540.0] {
    wait(500ms)
    player.point(tab, x, 850)
  }

  tab.pointer_up()
  expect hint(tab) == "Make way for the curry!"
  await_landing(tab)
  expect timer(tab) == "Door opens in 90 s" and spoken(tab).is_empty()
}

test "a pause holds off the hit, and a sweep afterward pays for what the timer shows" {
  set_time_limit(120s)
  tab = start()
  load_curry_in_the_middle(tab)
  fling_at_the_jar(tab)
  wait(100ms)
  tab.click("Help")
  wait(3s)
  expect timer(tab) == "Door opens in 90 s"
  tab.click("Carry on")
  wait(300ms)
  expect timer(tab) == "Door opens in 85 s"
  await_landing(tab)

  // Everyone goes by way of the third shelf. Space follows the hints, until someone is dangling.
  for (pouch, right, down) in [
    (850.0, 35.0, 115.0),
    (850.0, -30.0, 110.0),
    (850.0, -30.0, 115.0),
    (420.0, -40.0, 70.0),
    (420.0, -25.0, 65.0),
  ] {
    while not hint(tab).starts_with("Pull") { tab.press("space") }
    drag(tab, 470, pouch, right, down)
    await_landing(tab)
  }

  tab.press("space")
  await_timer(tab, 50)
  drag(tab, 470, 420, 20, 70)
  player.await_report(tab)
  expect tab.is_visible("50 s to spare, and a clean sweep")
  expect tab.texts(css(".verdicts .points")) == ["520", "120", "30", "550", "80", "1,300"]
}

test "a late clatter starts the footsteps, and one during them costs nothing" {
  set_time_limit(120s)
  tab = start()
  tab.resize(320, 640)
  load_curry_in_the_middle(tab)
  fling_at_the_jar(tab)
  await_timer(tab, 10)
  tab.resize(1400, 1100)
  for (timer_shows, scrap) in [("Footsteps! 7 s", "3"), ("Footsteps! 5 s", "")] {
    tab.press("space")
    fling_at_the_jar(tab)
    wait(400ms)
    expect timer(tab) == timer_shows and read_scrap(tab, 70, 838) == scrap
    expect rocking(tab, [(70.0, 990.0)]) == [true]
    wait(1500ms)
  }

  expect spoken(tab) == [five_lost, "Clatter! 3 seconds lost.", "Clatter! No time lost."]
}

fn noodles_throws(tab: BrowserTab) -> Text { tab.texts(css(".order .throws"))[2] }

test "the order and the strip show at once what a clatter takes off a limp spell" {
  set_time_limit(120s)
  tab = start()
  player.hook_in_the_middle(tab, 630)
  player.throw_duds(tab, 5)
  tab.press("space")
  await_timer(tab, 80)
  fling_at_the_jar(tab)
  wait(200ms)
  expect noodles_throws(tab) == "recovers in 10 seconds" and tenths_recovered(tab, 630) == 0
  wait(200ms)
  expect timer(tab) == "Door opens in 75 s" and noodles_throws(tab) == "recovers in 5 seconds"
  expect tenths_recovered(tab, 630) == 5
  await_timer(tab, 71)
  expect noodles_throws(tab) == "recovers in 1 second"
  await_timer(tab, 70)
  expect noodles_throws(tab) == "2 throws"
}

test "so does the hint, when nobody else can throw" {
  set_time_limit(120s)
  tab = start()
  player.load_curry(tab)
  lob_curry(tab)
  await_landing(tab)

  // With the curry gone up, Space loads the dumpling, and only the noodles are younger.
  drag(tab, 390, 850, 80, 0)
  player.throw_duds(tab, 4)
  tab.press("space")
  await_timer(tab, 80)
  fling_at_the_jar(tab)
  await_timer(tab, 73)
  expect hint(tab) == "The noodles are recovering, and can throw again in 3 seconds."
}

// Watches the lids of the jars that stand at those places, for 0.4 s.
fn rocking(tab: BrowserTab, jars: [(F64, F64)]) -> List<Bool> {
  frames = List.filled_by(4, _ => {
    wait(100ms)
    jars.map(((x, y)) => [-20.0, 0.0, 20.0].map(across => player.color(tab, x + across, y - 83.0)))
  })

  List.filled_by(jars.size, i => frames.any(frame => frame[i] != frames[0][i]))
}

test "the jar that's hit rocks under a scrap, which is soon gone, and the other keeps still" {
  set_time_limit(120s)
  tab = start_on(idle_until(:monday))
  jars = [(70.0, 990.0), (870.0, 990.0)]
  load_curry_in_the_middle(tab)
  fling_at_the_jar(tab)
  wait(200ms)
  expect read_scrap(tab, 70, 838) == ""
  wait(600ms)
  expect rocking(tab, jars) == [true, false]
  expect [70.0, 870.0].map(x => read_scrap(tab, x, 838)) == ["5", ""]
  expect read_tape(tab, 150, 961) == "9"
  wait(1200ms)
  expect read_scrap(tab, 70, 838) == "" and rocking(tab, jars) == [false, false]
}

test "of two jars that a flight hits, only the first rocks" {
  set_time_limit(120s)
  tab = start_on(idle_until(:tuesday))
  player.hook_in_the_middle(tab, 470)
  player.tap(tab, 390, 960)
  drag(tab, 470, 850, -120, 10)
  await_landing(tab)
  expect timer(tab) == "Door opens in 65 s" and spoken(tab) == [five_lost]
  expect [790.0, 870.0].map(x => read_scrap(tab, x, 838)) == ["5", ""]
  expect rocking(tab, [(790.0, 990.0), (870.0, 990.0)]) == [true, false]
}

test "two clatters on one lid have a scrap each, clear of the next passenger and the tapes" {
  set_time_limit(120s)
  tab = start_on(idle_until(:saturday))
  player.hook_in_the_middle(tab, 710)
  for passenger in [630.0, 550.0] {
    player.tap(tab, passenger, 960)
    drag(tab, 470, 850, 0, 30)
  }

  await_landing(tab)
  player.tap(tab, 70, 960)
  wait(500ms)
  expect [310.0, 390.0, 470.0].map(x => read_scrap(tab, x, 838)) == ["5", "5", ""]
  expect [470.0, 590.0].map(x => read_tape(tab, x, 850)) == ["14", "1"]
}

test "starting again leaves no scrap behind" {
  set_time_limit(120s)
  tab = start_on(idle_until(:monday))
  load_curry_in_the_middle(tab)
  fling_at_the_jar(tab)
  wait(400ms)
  expect read_scrap(tab, 70, 838) == "5"
  start_over(tab)
  wait(100ms)
  expect read_scrap(tab, 70, 838) == "" and timer(tab) == "From first fling 90 s"
}
