// The week that's being played, and the loop that moves it on.
import ./art/morning { Morning }
import ./play/advice
import ./rules/flight { ticks_per_second }
import ./rules/leftover { Move }
import ./rules/week { Week }

pub var week = Week()

// This is none while the door is shut.
pub var morning: Morning? = none

// Why the last move was refused.
var refusal: Text? = none

// The part of a tick that the last frame left over.
var ticks_due = 0.0

pub live suggestion = advice.advise(@week.night.crew)
pub live report = if @morning?.is_over() == true { @week.report() } else { none }
pub live is_playing = @morning is none

pub live hint = if @morning is none {
  @refusal else @suggestion.text
} else {
  "The door is open. Nobody move."
}

pub fn play(rank: Size, move: Move) {
  @refusal = none
  @week.night.play(rank, move) catch refused { explain(refused.reason) }
}

action explain(reason: Text) {
  restart if running

  @refusal = reason
  await sleep(3s)
  @refusal = none
}

pub fn advance(seconds: F64) {
  if edit @morning is some(morning) { morning.advance(seconds) } else { advance_night(seconds) }
}

fn advance_night(seconds: F64) {
  @ticks_due += seconds * F64(ticks_per_second)
  while @ticks_due >= 1.0 {
    @ticks_due -= 1.0
    @week.night.tick()
  }

  @week.file_report()
  @morning = Morning.after(@week)
}

pub fn call_footsteps() { @week.night.call_footsteps() }

// Leaves the morning's report, for the next night or a new week.
pub fn go_on() {
  if @report is none { return }
  @morning = none
  if @week.next_day() is none { @week = Week() } else { @week.begin_next_night() }
}
