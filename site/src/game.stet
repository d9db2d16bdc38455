// The week that's being played, and the loop that moves it on.
import storage
import ./art/morning { Morning }
import ./play/advice
import ./play/cues { Cue }
import ./rules/diary { Diary }
import ./rules/flight { ticks_per_second }
import ./rules/leftover { Move, Refusal }
import ./rules/week { Week }
import ./sound

live kept = storage.slot("week", Diary.of(Week()), shows_notice: false)
live best = storage.slot("best-score", 0, shows_notice: false)
pub live has_failed_to_save = @kept.has_failed or @best.has_failed

// The kept week is read only as the page opens, so another tab's saves can't disturb this one.
pub var week = @kept.value.relive() else Week()

// This is none while the door is shut.
pub var morning: Morning? = Morning.finished(@week)

pub var is_paused = false

// Whose move was last refused, and why.
var refusal: (Size, Refusal)? = none

// The part of a tick that the last frame left over.
var ticks_due = 0.0

// What has happened since the picture was last drawn.
var unseen_cues: List<Cue> = []

pub live best_score = @best.value
pub live report = if @morning?.is_over() == true { @week.report() } else { none }

// The clock can run out before the morning, which waits for anyone who's in the air.
live has_time = @week.night.clock.left > 0
pub live is_playing = @has_time and not @is_paused

pub live suggestion = if @has_time {
  advice.advise(@week.night)
} else {
  advice.stand_by(@week.night.crew)
}

pub live hint = if @has_time { objection() else @suggestion.text } else { @suggestion.text }

// Nobody is called limp once it has recovered.
fn objection() -> Text? {
  (rank, refused) = try @refusal
  is_limp = @week.night.stamina.get(rank)?.is_limp() == true
  if refused == :limp and not is_limp { none } else { refused.reason }
}

pub fn play(rank: Size, move: Move) {
  @refusal = none
  @week.night.play(rank, move) catch refused {
    explain(rank, refused)
    return announce(:refused)
  }

  announce(if move is :fling(pull) { :twang(pull.length()) } else { :rustle })
}

action explain(rank: Size, refused: Refusal) {
  restart if running

  @refusal = (rank, refused)
  await sleep(3s)
  @refusal = none
}

pub fn advance(seconds: F64) {
  if @is_paused { return }
  if @morning is none { return advance_night(seconds) }
  var morning_cues = List<Cue>()
  if edit @morning is some(morning) { morning_cues = morning.advance(seconds) }
  for cue in morning_cues { announce(cue) }
}

fn advance_night(seconds: F64) {
  @ticks_due += seconds * F64(ticks_per_second)
  while @ticks_due >= 1.0 {
    @ticks_due -= 1.0
    for cue in cues.tick(edit @week.night) { announce(cue) }
  }

  if @week.night.is_over() { open_door() }
}

fn open_door() {
  @week.file_report()
  keep_week()
  @morning = Morning.after(@week)
  announce(:door)
  score = @week.score()
  @best.change(it => it = max(it, score))
}

fn keep_week() { @kept.set(Diary.of(@week)) }

pub fn call_footsteps() { @week.night.call_footsteps() }

// Leaves the morning's report for the next night, if there is one.
pub fn go_on() {
  if @report is none or @week.next_day() is none { return }
  @morning = none
  @week.begin_next_night()
  keep_week()
}

pub fn pause() { @is_paused = @morning is none }
pub fn resume() { @is_paused = false }

pub fn start_over() {
  @morning = none
  @week = Week()
  keep_week()
  resume()
}

task pause_when_left {
  loop {
    await Window.wait_for(["blur"])
    if @week.night.has_begun { pause() }
  }
}

fn announce(cue: Cue) {
  sound.play(cue)
  @unseen_cues.push(cue)
}

pub fn take_cues() -> List<Cue> { replace(edit @unseen_cues, []) }
