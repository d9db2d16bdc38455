import test_tabs { css, wait }
import ./eye { read_tape }
import ./play/advice { hint_to_hook }
import ./play/cursor { Cursor }
import ./play/gesture { Grip }
import ./player {
  await_landing, canvas, drag, end_night, hint, hint_to_aim, load_curry, look_closely, start, tap,
  text, throws,
}
import ./rules/fixtures { after_duds, trio }
import ./rules/fridge { Point }
import ./rules/leftover { Pose }
import ./rules/night { Night }

test "the keys hook, load, slide, aim and fling" with test_tabs {
  tab = start()
  for key in ["space", "space", "a", "a"] { tab.press(key) }
  expect hint(tab) == hint_to_aim
  tab.key_down("right")
  for _ in 0..4 { tab.key_repeat("right") }
  tab.key_up("right")
  tab.press("space")
  wait(2s)
  expect tab.texts(css(".order em")) == ["second shelf", "bottom shelf", "bottom shelf"]
}

test "the keys keep their pull from one fling to the next" with test_tabs {
  set_time_limit(120s)
  tab = start()
  for key in ["space", "space", "a", "a"] { tab.press(key) }
  for _ in 0..5 { tab.press("right") }
  tab.press("space")
  await_landing(tab)
  expect text(tab, ".order em") == "second shelf | bottom shelf | bottom shelf"
  for _ in 0..2 { tab.press("space") }
  await_landing(tab)
  expect text(tab, ".order em") == "second shelf | second shelf | bottom shelf"
  expect throws(tab) == "2 throws | 2 throws | 4 throws" and hint(tab).starts_with("Stranded!")
  end_night(tab)
  expect text(tab, ".verdicts .points") == "90 | 40 | 0 | 130"
}

test "X is refused on the floor, and A stops sliding at the leftmost bay" with test_tabs {
  set_time_limit(120s)
  tab = start()
  tab.press("x")
  wait(2900ms)
  expect hint(tab) == "It can't get any lower."
  wait(100ms)
  expect hint(tab) == hint_to_hook("noodles")

  for _ in 0..2 { tab.press("space") }
  for _ in 0..8 { tab.press("a") }
  expect hint(tab) == hint_to_aim and tab.texts(css(".order em"))[0] == "dangling"

  // The leftmost bay's pouch is at 150, and the face of a catapult that's hooked there is at 270.
  look_closely(tab)
  expect read_tape(tab, 270, 850) == "1"
  tap(tab, 150, 850)
  expect tab.count(css(".at-risk")) == 0
}

test "the keys can choose another passenger and put it back, and a held Space acts once"
    with test_tabs {
  tab = start()
  tab.key_down("space")
  for _ in 0..3 { tab.key_repeat("space") }
  tab.key_up("space")
  for key in ["right", "space"] { tab.press(key) }
  expect tab.texts(css(".order em")) == ["bottom shelf", "dangling", "bottom shelf"]
  tab.click("Help")
  tab.press("escape")
  tab.press("s")
  expect tab.count(css(".at-risk")) == 0
}

test "Space follows the hint when someone is out of rank" with test_tabs {
  tab = start()
  drag(tab, 630, 960, -240, -110)
  tap(tab, 470, 960)
  drag(tab, 390, 850, 30, 85)
  wait(2s)
  expect hint(tab) == "Out of rank! Send its elders up, or tap the dumpling to climb down."
  tab.press("space")
  expect tab.texts(css(".order em")) == ["bottom shelf", "bottom shelf", "bottom shelf"]
}

test "the keys can bring down someone who's in rank, a shelf for each press" with test_tabs {
  tab = start()
  load_curry(tab)
  drag(tab, 390, 850, 16, 128)
  wait(3s)
  expect tab.texts(css(".order em"))[0] == "third shelf"
  tab.press("left")
  tab.key_down("x")
  tab.key_repeat("x")
  tab.key_up("x")
  expect tab.texts(css(".order em"))[0] == "second shelf"
}

test "the keys still play, whatever was clicked last" with test_tabs {
  set_time_limit(120s)
  tab = start()
  tab.press("space")
  notes = [css("h1"), css(".magnets"), css(".hint"), css(".order")]
  for target in notes[..] + ["Sound", "End the night", canvas] {
    tab.click(target)
    tab.press("space")
    expect hint(tab) == hint_to_aim
    tab.press("s")
    expect hint(tab) != hint_to_aim
  }
}

test "Space presses a button that has the focus, and makes no move" with test_tabs {
  tab = start()
  before = hint(tab)
  tab.press_in("Sound", "space")
  expect tab.attribute("Sound", "aria-pressed") == "false" and tab.is_focused("Sound")
  expect hint(tab) == before
}

fn arrangement(night: Night) -> List<(Int, Pose)> {
  night.crew.members.map(member => (Int(member.seat.shelf), member.pose))
}

fn choose_and_press(take night: Night, steps_right: u8, key: Key) -> Night {
  var keyed = Cursor()
  for _ in 0..steps_right { _ = keyed.press(night, :right) }
  for plan in keyed.press(night, key) {
    night.play(plan.rank, plan.move) catch _ { break }
  }

  night
}

// All that the keys on the help card can lead to, short of a fling.
fn reachable_by_keys(start: Night) -> Map<List<(Int, Pose)>, Night> {
  var reached = Map<List<(Int, Pose)>, Night>(), waiting: List<Night> = [start]
  while waiting.pop() is some(night) {
    if reached.has(arrangement(night)) or night.crew.members.any(it => it.is_flying()) { continue }
    for command in commands {
      :steer(key) = command.id else continue
      for steps in 0..3 { waiting.push(choose_and_press(night, u8(steps), key)) }
    }

    reached[arrangement(night)] = night
  }

  reached
}

// While someone is dangling, the arrows aim, so the keys have to deal with that one first.
fn expect_keys_to_match_drags(start: Night) {
  reached = reachable_by_keys(start)
  for _, night in reached {
    if night.crew.members.any(it => it.is_dangling()) { continue }
    for rank, member in night.crew.members {
      for x in 70..=870 by 80 {
        for y in [0, fridge.height] {
          grip = Grip { rank, from: member.position(), to: Point { x, y }, has_moved: true }
          var dragged = copy night
          dragged.play(rank, grip.move(night) else panic("a drop is a move")) catch _ { continue }
          expect reached.has(arrangement(dragged))
        }
      }
    }
  }
}

test "whatever a drag can do while nobody is dangling, the keys can do too" {
  set_time_limit(120s)
  expect_keys_to_match_drags(Night(:monday, trio(each(0, 1, 3), each(0, 1, 3), each(0, 1, 3))))
}

test "whatever a drag can do while the noodles are limp, the keys can do too" {
  set_time_limit(120s)
  expect_keys_to_match_drags(after_duds(6))
}
