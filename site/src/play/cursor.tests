import ../rules/fixtures { pass, trio }
import ../rules/fridge { Shelf }

test "whatever keys are pressed, someone who's dangling can be flung" (
  shelf: Shelf,
  presses: List<(Key, u8)>,
) {
  var night = Night(:monday, trio(shelf, shelf, 0)), cursor = Cursor()
  for (key, ticks) in presses {
    for plan in cursor.press(night, key) {
      night.play(plan.rank, plan.move) catch _ { continue }
    }

    pass(edit night, ticks)
    if cursor.plan(night) is some(plan) {
      expect night.crew.aim(night.layout, plan.rank, cursor.pull) is not none
    }
  }
}
