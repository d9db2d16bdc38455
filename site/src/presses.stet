// Keeps a card that comes up by itself from being pressed by someone who hasn't seen it.
import browser

var fresh_keys = Set<Text>()
var has_fresh_pointer = false

// For as long as the caller's element is there, whatever was already down does nothing. It listens
// at the window, since Escape closes a dialog even if the focus has left it.
pub fn ignore_those_under_way() {
  (@fresh_keys, @has_fresh_pointer) = (Set(), false)
  window.on_keydown(event => {
    if not event.repeat { @fresh_keys.add(event.code) }
    if not @fresh_keys.has(event.code) { event.prevent_default() }
  }, capture: true)

  // A mouse only clicks what it went down on, but a finger clicks whatever is there as it lifts.
  window.on_pointerdown(_ => @has_fresh_pointer = true, capture: true)
  window.on_click(event => {
    if event.pointer_type is "touch" | "pen" and not @has_fresh_pointer { event.stop_propagation() }
  }, capture: true)
}
