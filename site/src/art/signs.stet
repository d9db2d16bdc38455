// Things that catch the player's eye: warnings, a pointing arrow, and the footsteps.
import browser
import ../play/cues { ticks_per_footstep }
import ../play/gesture
import ../rules/countdown { Countdown, footsteps_time }
import ./paper { Pen, Spot, at, card, cream, cut, faded, gold, ink, placed, red, write }
import ../rules/flight

pub fn arrow(pen: Pen, target: Spot, time: F64) {
  placed(pen, target.plus(0, -66.0 - 9.0 * (time * 4.0).sin().abs()), () => arrowhead(pen))
}

// A pull tab that's tucked behind a dangling leftover, on the side that `outward` gives as 1 or -1.
// Its arrow stays on the tab, and the tab stays between the racks and the heads of those seated.
pub fn pull_me(pen: Pen, target: Spot, outward: F64, time: F64) {
  part = (time * 0.8).floor_mod(1.0)
  placed(pen, target, () => {
    pen.scale(outward, 1)
    cut(pen, cream, "M20-10L58-24L62-44L116-43L119-38L118 38L113 42L62 41L58 20L20 8Z")
  })

  middle = target.plus(F64(gesture.tab_reach) * outward, 0)
  write(pen, ink, "pull", middle.plus(0, -28), 24, 50)
  placed(pen, middle.plus(0, 14.0 + 16.0 * paper.ease(part)), () => arrowhead(pen), size: 0.7)
}

fn arrowhead(pen: Pen) {
  cut(pen, cream, "M0 12L-25-17H-12V-39H12V-17H25Z")
  cut(pen, "#ef7f62", "M0 6L-17-13H-8V-35H8V-13H17Z")
}

pub fn warning(pen: Pen, target: Spot, words: Str, time: F64) {
  placed(pen, target.plus(0, -70), () => {
    cut(pen, red, "M-41-13L41-14L40 12H8L0 21L-8 12H-40Z")
    write(pen, "#ffffff", words, at(0, 0), 16, 76)
  }, turn: 0.06 * (time * 9.0).sin())
}

// How hard the jars shake, from 0 to 1. Each step is nearer than the last, and dies away.
pub fn tremble(clock: Countdown) -> F64 {
  if not clock.has_footsteps() or clock.left == 0 { return 0.0 }
  (0.4 + 0.6 * nearness(clock)) * (1.0 - stride(clock))
}

fn nearness(clock: Countdown) -> F64 { F64(clock.footsteps_heard) / F64(footsteps_time) }

fn stride(clock: Countdown) -> F64 {
  F64(clock.footsteps_heard % ticks_per_footstep) / F64(ticks_per_footstep)
}

// This lies over the crisper, where it hides nobody. The prints cross it as the time runs out.
pub fn footsteps(pen: Pen, clock: Countdown, words: Str) {
  card(pen, red, at(30, 1018), 880, 48)
  write(pen, "#ffffff", words, at(220, 1043), 25, 370)
  for step in 0..footsteps_time / ticks_per_footstep {
    is_taken = step <= clock.footsteps_heard / ticks_per_footstep
    place = at(440.0 + 48.0 * F64(step), if step % 2 == 0 { 1033.0 } else { 1051.0 })
    faded(pen, if is_taken { 1.0 } else { 0.18 }, () => {
      placed(pen, place, () => footprint(pen, if is_taken { cream } else { ink }))
    })
  }
}

fn footprint(pen: Pen, color: Str) {
  cut(pen, color, "M-6-6L8-9L18-6L21 0L18 6L8 9L-6 6ZM-10-6V6H-18L-21 0L-18-6Z")
}

// A strip along the freezer's lip, which shortens through the night.
pub fn fuse(pen: Pen, clock: Countdown, seconds: Int) {
  length = 872.0 * F64(clock.left) / F64(seconds * flight.ticks_per_second)
  pen.fill_style = if clock.has_footsteps() { red } else { "#e9a23b" }
  pen.fill_rect(34, 137, length, 7)
}
