// What the page makes of a flight that hits a jar.
import test_tabs { BrowserTab, becomes_true, css, wait }
import ./player { await_landing, drag, hint, load_curry_in_the_middle, start }

with test_tabs

const five_lost = "Clatter! 5 seconds lost."

fn timer(tab: BrowserTab) -> Text { tab.texts(css(".timer dd")).join("") }
fn spoken(tab: BrowserTab) -> List<Text> { tab.texts(css("[role=log] p")) }

// It reaches the left jar in 0.32 s.
fn fling_at_the_jar(tab: BrowserTab) { drag(tab, 470, 850, 110, 0) }

fn wait_for(tab: BrowserTab, seconds: Int) {
  expect becomes_true(90s, () => timer(tab) == "{seconds} s")
}

test "the timer drops at the hit, a screen reader is told, and a reload undoes it" {
  tab = start()
  load_curry_in_the_middle(tab)
  fling_at_the_jar(tab)
  wait(200ms)
  expect timer(tab) == "90 s" and spoken(tab).is_empty()
  wait(200ms)
  expect timer(tab) == "85 s" and spoken(tab) == [five_lost]
  expect hint(tab) == "Make way for the curry!"
  await_landing(tab)
  expect timer(tab) == "85 s" and tab.texts(css(".order em"))[0] == "bottom shelf"
  expect tab.texts(css(".order .throws"))[2] == "5 throws"

  tab.press("space")
  fling_at_the_jar(tab)
  await_landing(tab)
  expect spoken(tab) == [five_lost, five_lost]
  tab.reload()
  expect tab.texts(css(".magnets dd")) == ["Monday", "90 s", "0"] and spoken(tab).is_empty()
}

test "aiming at a jar makes no clatter, and nor does landing short of it" {
  tab = start()
  load_curry_in_the_middle(tab)
  player.hold(tab, 470, 850, 110, 0)
  for x in [470.0, 540.0] {
    wait(500ms)
    player.point(tab, x, 850)
  }

  tab.pointer_up()
  expect hint(tab) == "Make way for the curry!"
  await_landing(tab)
  expect timer(tab) == "90 s" and spoken(tab).is_empty()
}

test "a pause holds off the hit, and a sweep afterward pays for what the timer shows" {
  set_time_limit(120s)
  tab = start()
  load_curry_in_the_middle(tab)
  fling_at_the_jar(tab)
  wait(100ms)
  tab.click("Help")
  wait(3s)
  expect timer(tab) == "90 s"
  tab.click("Carry on")
  wait(300ms)
  expect timer(tab) == "85 s"
  await_landing(tab)

  // Everyone goes by way of the third shelf. Space follows the hints, until someone is dangling.
  for (pouch, right, down) in [
    (850.0, 35.0, 115.0),
    (850.0, -30.0, 110.0),
    (850.0, -30.0, 115.0),
    (420.0, -40.0, 70.0),
    (420.0, -25.0, 65.0),
  ] {
    while not hint(tab).starts_with("Pull") { tab.press("space") }
    drag(tab, 470, pouch, right, down)
    await_landing(tab)
  }

  tab.press("space")
  wait_for(tab, 50)
  drag(tab, 470, 420, 20, 70)
  player.await_report(tab)
  expect tab.is_visible("50 s to spare, and a clean sweep")
  expect tab.texts(css(".verdicts .points")) == ["520", "120", "30", "550", "80", "1,300"]
}

test "a late clatter starts the footsteps, and one during them costs nothing" {
  set_time_limit(120s)
  tab = start()
  tab.resize(320, 640)
  load_curry_in_the_middle(tab)
  fling_at_the_jar(tab)
  wait_for(tab, 10)
  for _ in 0..2 {
    tab.press("space")
    fling_at_the_jar(tab)
    wait(400ms)
    expect tab.texts(css(".timer")) == ["Footsteps! 7 s"]
    await_landing(tab)
  }

  expect spoken(tab) == [five_lost, "Clatter! 3 seconds lost.", "Clatter! No time lost."]
}
