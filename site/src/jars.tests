// What the door and a screen reader make of a clatter. What it looks like is in picture.tests.
import test_tabs { BrowserTab, css, wait }
import ./eye { read_scrap, rocking, tenths_recovered }
import ./player {
  await_landing, await_timer, drag, fling_at_the_jar, hint, load_curry_in_the_middle, lob_curry,
  spoken, start, timer,
}

with test_tabs

const five_lost = "Clatter! 5 seconds lost."

test "the timer drops at the hit, a screen reader is told, and a reload undoes it" {
  tab = start()
  load_curry_in_the_middle(tab)
  fling_at_the_jar(tab)
  wait(200ms)
  expect timer(tab) == "Door opens in 90 s" and spoken(tab).is_empty()
  wait(200ms)
  expect timer(tab) == "Door opens in 85 s" and spoken(tab) == [five_lost]
  expect hint(tab) == "Make way for the curry!"
  await_landing(tab)
  expect timer(tab) == "Door opens in 85 s" and tab.texts(css(".order em"))[0] == "bottom shelf"
  expect tab.texts(css(".order .throws"))[2] == "5 throws"

  tab.press("space")
  fling_at_the_jar(tab)
  await_landing(tab)
  expect spoken(tab) == [five_lost, five_lost]
  tab.reload()
  expect tab.texts(css(".magnets dd")) == ["Monday", "90 s", "0"] and spoken(tab).is_empty()
}

test "aiming at a jar makes no clatter, and nor does landing short of it" {
  tab = start()
  load_curry_in_the_middle(tab)
  player.hold(tab, 470, 850, 110, 0)
  for x in [470.0, 540.0] {
    wait(500ms)
    player.point(tab, x, 850)
  }

  tab.pointer_up()
  expect hint(tab) == "Make way for the curry!"
  await_landing(tab)
  expect timer(tab) == "Door opens in 90 s" and spoken(tab).is_empty()
}

test "a pause holds off the hit, and a sweep afterward pays for what the timer shows" {
  set_time_limit(120s)
  tab = start()
  load_curry_in_the_middle(tab)
  fling_at_the_jar(tab)
  wait(100ms)
  tab.click("Help")
  wait(3s)
  expect timer(tab) == "Door opens in 90 s"
  tab.click("Carry on")
  wait(300ms)
  expect timer(tab) == "Door opens in 85 s"
  await_landing(tab)

  // Everyone goes by way of the third shelf. Space follows the hints, until someone is dangling.
  for (pouch, right, down) in [
    (850.0, 35.0, 115.0),
    (850.0, -30.0, 110.0),
    (850.0, -30.0, 115.0),
    (420.0, -40.0, 70.0),
    (420.0, -25.0, 65.0),
  ] {
    while not hint(tab).starts_with("Pull") { tab.press("space") }
    drag(tab, 470, pouch, right, down)
    await_landing(tab)
  }

  tab.press("space")
  await_timer(tab, 50)
  drag(tab, 470, 420, 20, 70)
  player.await_report(tab)
  expect tab.is_visible("50 s to spare, and a clean sweep")
  expect tab.texts(css(".verdicts .points")) == ["520", "120", "30", "550", "80", "1,300"]
}

test "a late clatter starts the footsteps, and one during them costs nothing" {
  set_time_limit(120s)
  tab = start()
  tab.resize(320, 640)
  load_curry_in_the_middle(tab)
  fling_at_the_jar(tab)
  await_timer(tab, 10)
  tab.resize(1400, 1100)
  for (timer_shows, scrap) in [("Footsteps! 7 s", "3"), ("Footsteps! 5 s", "")] {
    tab.press("space")
    fling_at_the_jar(tab)
    wait(400ms)
    expect timer(tab) == timer_shows and read_scrap(tab, 70, 838) == scrap
    expect rocking(tab, [(70.0, 990.0)]) == [true]
    wait(1500ms)
  }

  expect spoken(tab) == [five_lost, "Clatter! 3 seconds lost.", "Clatter! No time lost."]
}

fn noodles_throws(tab: BrowserTab) -> Text { tab.texts(css(".order .throws"))[2] }

test "the order and the strip show at once what a clatter takes off a limp spell" {
  set_time_limit(120s)
  tab = start()
  player.hook_in_the_middle(tab, 630)
  player.throw_duds(tab, 5)
  tab.press("space")
  await_timer(tab, 80)
  fling_at_the_jar(tab)
  wait(200ms)
  expect noodles_throws(tab) == "recovers in 10 seconds" and tenths_recovered(tab, 630) == 0
  wait(200ms)
  expect timer(tab) == "Door opens in 75 s" and noodles_throws(tab) == "recovers in 5 seconds"
  expect tenths_recovered(tab, 630) == 5
  await_timer(tab, 71)
  expect noodles_throws(tab) == "recovers in 1 second"
  await_timer(tab, 70)
  expect noodles_throws(tab) == "2 throws"
}

test "the hint's countdown shows at once what a clatter takes off a limp spell" {
  set_time_limit(120s)
  tab = start()
  player.load_curry(tab)
  lob_curry(tab)
  await_landing(tab)

  // With the curry gone up, Space loads the dumpling, and only the noodles are younger.
  drag(tab, 390, 850, 80, 0)
  player.throw_duds(tab, 4)
  tab.press("space")
  await_timer(tab, 80)
  fling_at_the_jar(tab)
  await_timer(tab, 73)
  expect hint(tab) == "The noodles are recovering, and can throw again in 3 seconds."
}
