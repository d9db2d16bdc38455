// What the page says of the throws, as they're spent and come back.
import test_tabs { wait }
import ./play/advice { hint_to_hook }
import ./player {
  await_landing, await_timer, canvas, drag, hint, hook_in_the_middle, let_go_a_dud, load_curry,
  lob_curry, start, tap, throw_duds, throws, timer,
}

with test_tabs

const too_limp = "It's gone limp, and can't be hooked until it has recovered."

test "six duds wear the noodles out, and the footsteps revive them for a fling at the very end" {
  set_time_limit(120s)
  tab = start()
  hook_in_the_middle(tab, 630)
  for left in ["6 throws", "5 throws", "4 throws", "3 throws", "2 throws", "1 throw"] {
    await_landing(tab)
    expect throws(tab) == "2 throws | 2 throws | {left}"
    let_go_a_dud(tab)
  }

  expect throws(tab) == "2 throws | 2 throws | recovers in 10 seconds"
  await_landing(tab)
  expect hint(tab) == hint_to_hook("dumpling")
  hook_in_the_middle(tab, 630)
  expect hint(tab) == too_limp

  tab.click("End the night")
  expect throws(tab) == "2 throws | 2 throws | 1 throw" and hint(tab) == hint_to_hook("noodles")
  hook_in_the_middle(tab, 630)
  throw_duds(tab, 2)
  expect throws(tab) == "2 throws | 2 throws | 1 throw"
  await_timer(tab, 1)
  wait(600ms)
  let_go_a_dud(tab)
  await_timer(tab, 0)
  expect timer(tab) == "Footsteps! 0 s" and hint(tab) == "Make way for the curry!"
  await_landing(tab)
  expect timer(tab) == "Door open! 0 s" and throws(tab) == ""
}

test "a limp dumpling is refused and can be flung, and it doesn't recover during a pause" {
  set_time_limit(180s)
  tab = start()
  tab.resize(390, 800)
  hook_in_the_middle(tab, 470)
  throw_duds(tab, 1)
  await_timer(tab, 85)
  throw_duds(tab, 1)
  hook_in_the_middle(tab, 630)
  drag(tab, 470, 960, -240, -110)
  expect hint(tab) == too_limp

  // Only the noodles can have caught it.
  tap(tab, 470, 960)
  drag(tab, 470, 850, 0, 30)
  expect hint(tab) == "Make way for the dumpling!"
  tab.click("Help")
  wait(1m)
  tab.click("Carry on")
  await_timer(tab, 76)
  expect throws(tab).starts_with("2 throws | recovers in ") and throws(tab).ends_with("| 5 throws")
  for seconds in [74, 50] {
    await_timer(tab, seconds)
    expect throws(tab) == "2 throws | 2 throws | 5 throws"
  }
}

test "the hint and the order count down together, and then Space hooks the noodles" {
  set_time_limit(120s)
  tab = start()
  hook_in_the_middle(tab, 630)
  throw_duds(tab, 5)
  for key in ["space", "a"] { tab.press(key) }
  lob_curry(tab)
  wait(2500ms)
  for wait_left in ["8 seconds", "7 seconds", "6 seconds"] {
    expect hint(tab) == "The noodles are recovering, and can throw again in {wait_left}."
    expect throws(tab) == "2 throws | 2 throws | recovers in {wait_left}"
    wait(1s)
  }

  wait(4s)
  tab.press("space")
  expect hint(tab) == too_limp
  wait(1s)
  expect hint(tab) == hint_to_hook("noodles") and throws(tab) == "2 throws | 2 throws | 2 throws"
  tab.press("space")
  expect hint(tab) == "Oldest first. Tap the dumpling to load the catapult."
}

test "a finger spends a throw only by letting go of a real pull" {
  tab = start()
  scale = player.scale(tab)
  load_curry(tab)
  for (let_go_at, left) in [(855.0, 6), (880.0, 5)] {
    tab.finger_down(canvas, 390.0 * scale, 850.0 * scale)
    tab.finger_move(canvas, 390.0 * scale, 950.0 * scale)
    tab.finger_move(canvas, 390.0 * scale, let_go_at * scale)
    tab.finger_up()
    expect throws(tab) == "2 throws | 2 throws | {left} throws"
  }
}
