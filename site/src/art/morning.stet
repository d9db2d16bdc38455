// The play that's put on when the door opens. Everything in it follows from the night's report, and
// from how many seconds the door has been open.
import ../play/cues { Cue }
import ../rules/fridge { Seat }
import ../rules/leftover { Leftover }
import ../rules/week { Week }
import ./cast { Actor }
import ./figure
import ./hand
import ./honors
import ./paper { Spot, at, ease, spot }

const opening_time = 1.3
const errand_time = 1.5
const closing_time = 0.9
const wings = at(1100, 560)

// The bin stands over the other columns. If anyone is binned, these can hold all who are left.
const last_clear_column = 7

// The cue is for the end of the errand.
pub table Purpose | cue: Cue {
  bin             | :binned
  crown           | :crowned
  deliver         | :delivered
}

// The hand spends the first half of an errand reaching `from`, and the second carrying to `to`.
pub data Errand { purpose: Purpose, leftover: Leftover, from: Spot, to: Spot }

pub type Morning { pub readonly errands: List<Errand>, pub readonly seconds: F64 = 0.0 }

pub fn Morning.after(week: Week) -> Morning? {
  report = try week.report()
  var errands = List<Errand>()
  for leftover in report.binned().reversed() {
    errands.push(Errand {
      purpose: :bin,
      leftover,
      from: spot(leftover.position()),
      to: hand.bin_mouth.plus(0, -90),
    })
  }

  taken = week.crowned().size - report.crowned().size
  for i, leftover in report.crowned() {
    errands.push(Errand {
      purpose: :crown,
      leftover,
      from: spot(leftover.position()),
      to: honors.throne(taken + i),
    })
  }

  if newcomer(week) is some(leftover) {
    errands.push(Errand { purpose: :deliver, leftover, from: wings, to: spot(leftover.position()) })
  }

  Morning { errands }
}

// The same morning, once the hand has done its work.
pub fn Morning.finished(week: Week) -> Morning? {
  var morning = try Morning.after(week)
  morning.seconds = morning.length()
  morning
}

fn newcomer(week: Week) -> Leftover? {
  rank = week.night.crew.members.size
  seat: Seat = try week.night.crew.free_seat(week.night.layout, rank, 0, fridge.width / 2)
  Leftover { food: (try week.next_day()).newcomer, age: 1, seat }
}

pub fn Morning.advance(edit self, seconds: F64) -> List<Cue> {
  done_before = @errands_done()
  @seconds += seconds
  @errands[done_before..@errands_done()].map(errand => errand.purpose.cue)
}

fn Morning.start_of(self, index: Int) -> F64 { opening_time + errand_time * F64(index) }
fn Morning.length(self) -> F64 { @start_of(@errands.size) + closing_time }

// How far an errand has got. It's below 0 before it starts, and above 1 once it's done.
fn Morning.progress(self, index: Int) -> F64 { (@seconds - @start_of(index)) / errand_time }

pub fn Morning.errands_done(self) -> Size { @progress(0).floor().to_int_clamped(0, @errands.size) }
pub fn Morning.is_over(self) -> Bool { @seconds >= @length() }
pub fn Morning.openness(self) -> F64 { ease(@seconds / opening_time) }

pub fn Morning.bin_height(self) -> F64 {
  binned = @errands.count(errand => errand.purpose == :bin)
  if binned == 0 { 0.0 } else { @openness() - ease(2.0 * @progress(binned) - 0.7) }
}

// Where the hand is, and whether it's holding something.
pub fn Morning.grip(self) -> (Spot, Bool) {
  index = @errands_done()
  part = 2.0 * @progress(index)
  start = if index == 0 { wings } else { @errands[index - 1].to }
  errand = @errands.get(index) else return (start.toward(wings, ease(part)), false)
  if part < 1.0 { return (start.toward(errand.from, ease(part)), false) }
  (errand.from.toward(errand.to, ease(part - 1.0)), true)
}

// The night's crew in order, and then any newcomer. The survivors age once the light is on them.
pub fn Morning.direct(self, week: Week, time: F64) -> List<Actor> {
  report = week.report() else panic("a morning comes after a report")
  var actors = report.verdicts.map(verdict => {
    mood = if verdict.fate.is_binned { figure.Mood.worried } else { :blinking }
    var member = verdict.decorated()
    if verdict.fate.stays and @seconds >= opening_time { member.age += 1 }
    Actor { ..cast.idling(member, time), mood }
  })

  @make_way_for_the_bin(edit actors)
  for index, errand in @errands {
    if errand.purpose == :deliver {
      actors.push(Actor { member: errand.leftover, center: wings })
    }

    for edit actor in actors {
      if actor.member.food == errand.leftover.food { @carry(edit actor, index) }
    }
  }

  actors
}

// Those on the floor shuffle left, and are clear before the bin is halfway up.
fn Morning.make_way_for_the_bin(self, edit actors: [Actor]) {
  columns = actors.filter(sits_on_the_floor).map(actor => actor.member.seat.column)
  for edit actor in actors {
    if not sits_on_the_floor(actor) { continue }
    own = actor.member.seat.column
    clear = min(own, last_clear_column - columns.count(other => other > own))
    actor.center.x -= F64((own - clear) * fridge.column_width) * ease(4.0 * @bin_height())
  }
}

fn sits_on_the_floor(actor: Actor) -> Bool {
  actor.member.seat.shelf == 0 and actor.member.pose is :resting
}

fn Morning.carry(self, edit actor: Actor, index: Int) {
  (errand, progress) = (@errands[index], @progress(index))
  if progress < 0.5 { return }
  actor.member.pose = :resting
  actor.is_held = true
  actor.is_crowned = errand.purpose == :crown
  actor.mood = if errand.purpose == :bin { :straining } else { :thrilled }
  actor.center = if progress < 1.0 { @grip().0 } else { errand.to }
  if progress < 1.0 { return }

  // From here the binned fall out of the picture, and the freezer draws the crowned.
  actor.is_dropped = errand.purpose == :bin
  if actor.is_dropped { actor.center.y += 3000.0 * (progress - 1.0).powi(2) }
  actor.is_gone = errand.purpose == :crown
}
