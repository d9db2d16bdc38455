// Everything that moves, from back to front.
import browser
import ../play/gesture { Plan }
import ../rules/fridge { Bay }
import ../rules/inspection
import ../rules/night { Night }
import ../rules/stamina { limp_time }
import ../rules/week { Week }
import ./cast { Actor }
import ./clatters
import ./confetti
import ./foods
import ./hand
import ./honors
import ./jars
import ./morning { Morning }
import ./paper { Pen, Spot, faded, spot }
import ./rigging
import ./signs
import ./stage { Stage }
import ./tally

pub fn by_night(pen: Pen, week: Week, stage: Stage, plan: Plan?, pointed_at: Size?) {
  // The tapes go on last, so that every age can be read.
  claim never uses paper.cut except [night_scenery, cast.tapes]
  claim never uses paper.polygon except [night_scenery, cast.tapes]
  claim never uses paper.scribble except [night_scenery, cast.tapes]
  claim never uses paper.write except [night_scenery, cast.tapes]
  claim before night_scenery { cast.tapes never called }
  claim cast.tapes(actors: stage.actors) called

  night_scenery(pen, week, stage, plan, pointed_at)
  cast.tapes(pen, stage.actors)
}

pub fn by_morning(pen: Pen, week: Week, stage: Stage, morning: Morning) {
  // So they do here, apart from those that are falling into the bin.
  claim never uses paper.cut except [morning_scenery, cast.tapes]
  claim never uses paper.polygon except [morning_scenery, cast.tapes]
  claim never uses paper.scribble except [morning_scenery, cast.tapes]
  claim never uses paper.write except [morning_scenery, cast.tapes]
  claim morning_scenery called
  claim before morning_scenery { cast.tapes never called }
  claim after morning_scenery returned _ {
    cast.tapes(actors: stage.actors.filter(actor => not actor.is_dropped)) called
  }

  morning_scenery(pen, week, stage, morning)
  cast.tapes(pen, stage.actors.filter(actor => not actor.is_dropped))
}

fn night_scenery(pen: Pen, week: Week, stage: Stage, plan: Plan?, pointed_at: Size?) {
  night = week.night

  // A week that has just been thrown out can leave its clatters on the stage.
  recent_clatters = if night.has_begun { stage.clatters[..] } else { [] }
  honors.freezer(pen, week.crowned())
  jars.draw(pen, night.layout, signs.tremble(night.clock), recent_clatters, stage.time)
  for star in night.stars_left { honors.gold_star(pen, spot(star), stage.time) }
  cheese(pen, night, stage)
  catapults(pen, stage)
  throws_left(pen, night, stage)
  if plan is some(planned) { preview(pen, night, stage.actors[planned.rank], planned) }
  if pointed_at is some(rank) { pull_tab(pen, stage.actors[rank], stage.time) }
  cast.bodies(pen, stage.actors, stage.time)
  for burst in stage.bursts { confetti.draw(pen, burst, stage.time) }

  // A later scrap hangs farther out, so its tail goes behind the others.
  for shown in recent_clatters.reversed() { clatters.scrap(pen, shown, stage.time) }
  warnings(pen, night, stage)
  recoveries(pen, night, stage)
  if pointed_at is some(rank) { point_out(pen, night, stage, rank) }
}

fn morning_scenery(pen: Pen, week: Week, stage: Stage, morning: Morning) {
  on_the_way = morning.errands[morning.errands_done()..].count(errand => errand.purpose == :crown)
  hand.light(pen, morning.openness())
  jars.draw(pen, week.night.layout, 0, stage.clatters, stage.time)
  honors.freezer(pen, week.crowned()[..week.crowned().size - on_the_way])
  if stage.actors.any(actor => actor.member.pose is :on_cheese(_)) {
    cheese(pen, week.night, stage)
  }

  // Yellow food needs a harder shadow to stand out in yellow light.
  pen.shadow_color = "rgb(70 30 10 / 0.55)"

  // The bin hides what's dropped into it, and stands behind everyone else.
  dropped = stage.actors.filter(actor => actor.is_dropped)
  cast.bodies(pen, dropped, stage.time)
  cast.tapes(pen, dropped)
  hand.bin(pen, morning.bin_height())

  catapults(pen, stage)
  cast.bodies(pen, stage.actors.filter(actor => not actor.is_dropped), stage.time)
  (grip, is_pinching) = morning.grip()
  hand.arm(pen, grip, is_pinching)
}

fn pull_tab(pen: Pen, actor: Actor, time: F64) {
  side = gesture.tab_side(actor.member) else return
  signs.pull_me(pen, actor.center, F64(side), time)
}

fn point_out(pen: Pen, night: Night, stage: Stage, rank: Size) {
  actor = stage.actors[rank]
  if actor.member.is_dangling() { return }
  over_warning = if night.crew.is_out_of_rank(rank) { 30.0 } else { 0.0 }
  signs.arrow(pen, actor.center.plus(0, -over_warning), stage.time)
}

fn throws_left(pen: Pen, night: Night, stage: Stage) {
  for rank, actor in stage.actors {
    if actor.member.pose is :hooked(bay) {
      face = spot(actor.member.position())
      tally.throws(pen, face, F64(fridge.face_side(bay)), night.stamina[rank].throws)
    }
  }
}

fn recoveries(pen: Pen, night: Night, stage: Stage) {
  for rank, actor in stage.actors {
    if not actor.is_limp { continue }
    tally.recovery(pen, actor.center, 1.0 - F64(night.ticks_to_recover(rank)) / F64(limp_time))
  }
}

fn warnings(pen: Pen, night: Night, stage: Stage) {
  signs.fuse(pen, night.clock, night.day.seconds)
  if night.clock.has_footsteps() and night.clock.left > 0 {
    words = if night.crew.is_home() {
      "Footsteps! Act natural."
    } else {
      "Footsteps! One last fling!"
    }

    signs.footsteps(pen, night.clock, words)
  }

  for rank, actor in stage.actors {
    match inspection.fate_of(night.crew, rank) {
      :out_of_rank => signs.warning(pen, actor.center, "too high!", stage.time)
      :dangling if night.clock.has_footsteps() =>
        signs.warning(pen, actor.center, "dangling!", stage.time)
      else => continue
    }
  }
}

fn pouch_of(actor: Actor, bay: Bay) -> Spot { spot(fridge.pouch(actor.member.seat.shelf, bay)) }

fn catapults(pen: Pen, stage: Stage) {
  for actor in stage.actors {
    if actor.member.pose is :hooked(bay) { catapult(pen, stage, actor, bay) }
  }
}

fn catapult(pen: Pen, stage: Stage, thrower: Actor, bay: Bay) {
  pouch = pouch_of(thrower, bay)
  var middle = pouch.plus(0, rigging.sag(thrower.member))
  for other in stage.actors {
    if other.member.seat.shelf != thrower.member.seat.shelf { continue }
    if other.member.pose is :loaded(_) { middle = other.center.plus(0, 26) }
    if other.member.pose is :flying(_, tick) {
      middle.y -= 50.0 * (F64(-tick) / 10.0).exp() * (F64(tick) * 0.7).sin()
    }
  }

  rigging.catapult(pen, thrower.member, pouch, middle)
}

// The cheese is on offer as soon as the youngest is stranded.
fn cheese(pen: Pen, night: Night, stage: Stage) {
  rank = night.crew.members.size - 1
  if not night.crew.is_stranded(rank) { return }
  (youngest, holder) = (stage.actors[rank], stage.actors[rank - 1])
  bay = match youngest.member.pose {
    :on_cheese(own) | :hooked(own) => own
    :flying(course, _) => fridge.bay_at(course.path[0].x)
    else => night.layout.open_bay(youngest.member.seat)
  }

  loose_end = pouch_of(youngest, bay).plus(12.0 * (stage.time * 3.0).sin(), -34)
  end = if youngest.member.is_dangling() { youngest.center } else { loose_end }
  rigging.cheese(pen, holder.center, pouch_of(holder, bay), end)
}

// Shows what letting go would do.
fn preview(pen: Pen, night: Night, actor: Actor, plan: Plan) {
  if plan.move is :fling(pull) {
    if night.crew.aim(night.layout, plan.rank, pull) is some(course) { rigging.aim(pen, course) }
    return
  }

  if plan.move is :hook(bay) and not actor.is_limp {
    pouch = pouch_of(actor, bay)
    faded(pen, 0.45, () => rigging.catapult(pen, actor.member, pouch, pouch))
  }

  (colors, foot) =
    (foods.pleat_colors(actor.member.food), spot(actor.member.position()).plus(0, 12))
  paper.pleats(pen, colors, foot, actor.center, 32, folds: 16)
  paper.disc(pen, colors.0, foot, 18)
}
