import ./play/cursor { Cursor }
import ./play/gesture { Grip }
import ./rules/fixtures { after_duds, trio }
import ./rules/fridge { Point }
import ./rules/leftover { Pose }
import ./rules/night { Night }

fn arrangement(night: Night) -> List<(Int, Pose)> {
  night.crew.members.map(member => (Int(member.seat.shelf), member.pose))
}

fn choose_and_press(take night: Night, steps_right: u8, key: Key) -> Night {
  var keyed = Cursor()
  for _ in 0..steps_right { _ = keyed.press(night, :right) }
  for plan in keyed.press(night, key) {
    night.play(plan.rank, plan.move) catch _ { break }
  }

  night
}

// All that the keys on the help card can lead to, short of a fling.
fn reachable_by_keys(start: Night) -> Map<List<(Int, Pose)>, Night> {
  var reached = Map<List<(Int, Pose)>, Night>(), waiting: List<Night> = [start]
  while waiting.pop() is some(night) {
    if reached.has(arrangement(night)) or night.crew.members.any(it => it.is_flying()) { continue }
    for command in commands {
      :steer(key) = command.id else continue
      for steps in 0..3 { waiting.push(choose_and_press(night, u8(steps), key)) }
    }

    reached[arrangement(night)] = night
  }

  reached
}

// While someone is dangling, the arrows aim, so the keys have to deal with that one first.
fn expect_keys_to_match_drags(start: Night) {
  reached = reachable_by_keys(start)
  for _, night in reached {
    if night.crew.members.any(it => it.is_dangling()) { continue }
    for rank, member in night.crew.members {
      for x in 70..=870 by 80 {
        for y in [0, fridge.height] {
          grip = Grip { rank, from: member.position(), to: Point { x, y }, has_moved: true }
          var dragged = copy night
          dragged.play(rank, grip.move(night) else panic("a drop is a move")) catch _ { continue }
          expect reached.has(arrangement(dragged))
        }
      }
    }
  }
}

test "whatever a drag can do while nobody is dangling, the keys can do too" {
  set_time_limit(120s)
  expect_keys_to_match_drags(Night(:monday, trio(each(0, 1, 3), each(0, 1, 3), each(0, 1, 3))))
}

test "so they can while the noodles are limp" {
  set_time_limit(120s)
  expect_keys_to_match_drags(after_duds(6))
}
