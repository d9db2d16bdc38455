// What the player is in the middle of doing.
import ./art/paper
import ./game
import ./play/cursor { Cursor, Key }
import ./play/gesture { Grip, Plan }
import ./rules/fridge { Point }

var grip: Grip? = none

// Only the pointer that took hold counts, so a second finger can't spoil an aim.
var gripping_pointer = 0

// This is none unless the keyboard was used last.
var cursor: Cursor? = none

// The page lines up a move, or suggests one, only while the rules would take it.
tested claim game.week.night.clock.left > 0
  or (plan() is none and pointed_at() is none and game.suggestion.rank is none)

pub fn plan() -> Plan? {
  if not game.is_playing { return none }
  if @grip is some(grip) { grip.plan(game.week.night) } else { (try @cursor).plan(game.week.night) }
}

pub fn pointed_at() -> Size? {
  if not game.is_playing or @grip is not none or plan() is not none { return none }
  if @cursor is some(keyed) { keyed.rank(game.week.night) } else { game.suggestion.rank }
}

pub fn press(event: PointerEvent) {
  if not game.is_playing or event.button != 0 { return }
  if @grip is not none and event.id != @gripping_pointer { return }
  @cursor = none
  @grip = gesture.grab(game.week.night.crew, point_of(event))
  @gripping_pointer = event.id
}

pub fn drag(event: PointerEvent) {
  if event.id != @gripping_pointer { return }
  if edit @grip is some(grip) { grip.drag(point_of(event)) }
}

pub fn release(event: PointerEvent) {
  if event.id != @gripping_pointer { return }
  held = @grip.take() else return
  if held.move(game.week.night) is some(move) { game.play(held.rank, move) }
}

pub fn cancel(event: PointerEvent) {
  if event.id == @gripping_pointer { @grip = none }
}

pub fn steer(key: Key) {
  if not game.is_playing { return }
  @grip = none
  var moved = @cursor else Cursor()
  for next in moved.press(game.week.night, key) { game.play(next.rank, next.move) }
  @cursor = moved
}

// No gesture outlasts a pause or a night. Afterward the keys go to the fridge again, and not to
// whichever button was pressed last.
task start_afresh {
  restart on game.is_playing

  @grip = none
  @cursor = none
  await next_draw()
  if game.is_playing { Window.focus("fridge") }
}

fn point_of(event: PointerEvent) -> Point {
  scale = F64(fridge.width) / event.width
  paper.at(event.x * scale, event.y * scale).point()
}
