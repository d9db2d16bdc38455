// What the player is in the middle of doing.
import ./game
import ./play/gesture { Grip, Plan }
import ./rules/fridge { Point }

var grip: Grip? = none

// Only the pointer that took hold counts, so a second finger can't spoil an aim.
var gripping_pointer = 0

pub live plan: Plan? = if @grip is some(grip) { grip.plan(game.week.night) } else { none }

pub live pointed_at: Size? = if game.is_playing and @grip is none {
  game.suggestion.rank
} else {
  none
}

pub fn press(event: PointerEvent) {
  if not game.is_playing or event.button != 0 or @grip is not none { return }
  @grip = gesture.grab(game.week.night.crew, point_of(event))
  @gripping_pointer = event.id
}

pub fn drag(event: PointerEvent) {
  if event.id != @gripping_pointer { return }
  if edit @grip is some(grip) { grip.drag(point_of(event)) }
}

pub fn release(event: PointerEvent) {
  if event.id != @gripping_pointer { return }
  held = @grip.take() else return
  if held.move(game.week.night) is some(move) { game.play(held.rank, move) }
}

task let_go_when_play_stops {
  restart on game.is_playing

  cancel()
}

pub fn cancel() { @grip = none }

fn point_of(event: PointerEvent) -> Point {
  scale = F64(fridge.width) / event.width
  Point { x: nearest_unit(event.x * scale), y: nearest_unit(event.y * scale) }
}

fn nearest_unit(length: F64) -> Int { length.round().to_int_clamped(-100_000, 100_000) }
