// What the picture remembers from one frame to the next. None of it affects the rules.
import ../play/cues { Cue }
import ../play/gesture { Plan }
import ../rules/flight
import ../rules/fridge
import ../rules/leftover { Leftover }
import ../rules/menu { Food }
import ../rules/night { Night }
import ./cast { Actor }
import ./clatters { ShownClatter }
import ./confetti { Burst }
import ./paper { Spot, at, spot }

// The pouch moves less far than the pointer, which feels like tension.
const give = 0.62

pub type Stage {
  pub readonly time: F64 = 0.0,
  pub readonly actors: List<Actor> = [],
  pub readonly bursts: List<Burst> = [],
  pub readonly clatters: List<ShownClatter> = [],
}

pub fn Stage.new() -> Stage { Stage {} }

// The rules move a leftover at once, and here it catches up over a few frames.
pub fn Stage.advance(edit self, seconds: F64, take targets: List<Actor>) {
  @time += seconds
  @bursts.retain(burst => @time - burst.born < confetti.lifetime)
  @clatters.retain(shown => @time - shown.born < clatters.lifetime)
  for edit actor in targets {
    if actor.is_held { continue }
    before = @center_of(actor.member.food) else continue
    rate = if actor.member.is_flying() { 45.0 } else { 16.0 }
    actor.center = before.toward(actor.center, 1.0 - (-rate * seconds).exp())
  }

  @actors = targets
}

pub fn Stage.react(edit self, cues: [Cue]) {
  @bursts += cues.filter_map(cue => confetti.burst_for(cue, @time))
  for cue in cues {
    if cue is :clatter(clatter) {
      @clatters.push(clatters.show(clatter, @spots_in_use(), @time))
    }
  }
}

// The scraps, the faces that are keeping still, and the pouches that may be loaded at any moment.
fn Stage.spots_in_use(self) -> List<Spot> {
  var spots = @clatters.map(shown => shown.scrap_center)
  for member in @actors.map(actor => actor.member) {
    if not member.is_flying() { spots.push(spot(member.position())) }
    if member.pose is :hooked(bay) { spots.push(spot(fridge.pouch(member.seat.shelf, bay))) }
  }

  spots
}

fn Stage.center_of(self, food: Food) -> Spot? {
  @actors.first_where(actor => actor.member.food == food)?.center
}

// Where everyone should be, and how they feel about it.
pub fn direct(night: Night, plan: Plan?, time: F64) -> List<Actor> {
  var actors = List<Actor>()
  for rank, member in night.crew.members {
    var actor = cast.idling(member, time)
    actor.is_limp = night.stamina[rank].is_limp()
    if night.crew.is_home() {
      actor.mood = :thrilled
      actor.center.y -= 14.0 * (time * 6.0 + F64(rank)).sin().abs()
    } else if night.clock.has_footsteps() or night.crew.is_out_of_rank(rank) {
      actor.mood = :worried
    }

    if plan is some(planned) and planned.rank == rank { follow(edit actor, planned) }
    tumble(edit actor)
    actors.push(actor)
  }

  actors
}

fn follow(edit actor: Actor, plan: Plan) {
  if plan.move is :fling(pull) {
    actor.center = actor.center.plus(give * F64(pull.x), give * F64(pull.y))
    actor.mood = :straining
    actor.squash = F64(pull.length()) / 900.0
  } else if plan.pointer is some(pointer) and not actor.member.is_flying() {
    actor.center = within_reach(actor.member, spot(pointer))
    actor.mood = :thrilled
  }
}

// A leftover can be dragged along its shelf or over the edge, but it can't be carried up.
fn within_reach(member: Leftover, pointer: Spot) -> Spot {
  shelf = F64(fridge.shelf_y(member.seat.shelf))
  lowest = if member.seat.shelf == 0 { shelf - F64(flight.reach) } else { shelf + 150.0 }
  at(pointer.x.clamp(70, 870), pointer.y.clamp(shelf - 160.0, lowest))
}

fn tumble(edit actor: Actor) {
  :flying(course, tick) = actor.member.pose else return
  actor.mood = :thrilled
  if course.bumps.last_where(bump => bump <= tick) is some(bump) {
    actor.squash = 0.32 * (F64(bump - tick) / 6.0).exp()
  } else {
    actor.turn = F64(course.path[tick].x - course.path[0].x) / 40.0
    actor.squash = -0.25 * (F64(-tick) / 12.0).exp()
  }
}
