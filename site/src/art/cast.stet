// The leftovers, in whatever poses they're in.
import browser
import ../rules/flight
import ../rules/fridge { Point }
import ../rules/leftover { Leftover }
import ./figure { Mood }
import ./honors
import ./paper { Pen, Spot, placed, spot }

// How far below a figure's middle its foot and its tape are.
const foot = F64(flight.reach)
const tape_drop = 36.0

// How a leftover looks in this frame.
pub data Actor {
  member: Leftover,
  center: Spot,
  mood: Mood = :calm,
  turn: F64 = 0.0,
  size: F64 = 1.0,
  // Above 0 it's short and wide, and below 0 it's tall and thin.
  squash: F64 = 0.0,
  is_limp: Bool = false,
  is_held: Bool = false,
  // The hand has let go of it over the bin.
  is_dropped: Bool = false,
  is_crowned: Bool = false,
  is_gone: Bool = false,
}

pub fn idling(member: Leftover, time: F64) -> Actor {
  own_time = time + 1.7 * F64(Int(member.food))
  liveliness = 1.0 / F64(member.age).sqrt()
  Actor {
    member,
    center: spot(member.position()),
    // Some of a catapult has gone into its pleats.
    size: if member.pose is :hooked(_) { 0.8 } else { 1.0 },
    mood: if own_time.floor_mod(4.0) > 3.85 { :blinking } else { :calm },
    squash: 0.06 * liveliness * (own_time * 7.0 * liveliness).sin(),
  }
}

pub fn bodies(pen: Pen, actors: [Actor], time: F64) {
  for actor in actors.sorted_by(it => it.member.pose is not :resting) { body(pen, actor, time) }
}

// A tape stays upright, however its leftover tumbles.
pub fn tapes(pen: Pen, actors: [Actor]) {
  claim every actor in actors { actor.is_gone or figure.tape(age: actor.member.age) called }

  // No tape covers any part of another, wherever their leftovers are. The room that a tape needs
  // is spelled out, so that a slip in figure.stet's measurements can't change this too.
  claim before figure.tape(_, _, center) {
    every figure.tape(_, _, earlier) returned _ {
      (earlier.x - center.x).abs() >= 76 or (earlier.y - center.y).abs() >= 36
    }
  }

  var taken = List<Point>()
  for actor in actors.sorted_by(it => restlessness(it)) {
    invariant every figure.tape(_, _, earlier) returned _ { taken.has(earlier) }

    if actor.is_gone { continue }
    center = room_for_tape(taken, actor.center.plus(0, tape_drop).point())
    figure.tape(pen, actor.member.age, center)
    taken.push(center)
  }
}

// Whoever is keeping still has first choice, so that it's the mover's tape that gives way.
fn restlessness(actor: Actor) -> (Bool, Int) {
  (actor.member.is_flying(), actor.center.point().distance(actor.member.position()))
}

// A tape gives way by sliding up, which keeps it on its own leftover.
fn room_for_tape(taken: [Point], wanted: Point) -> Point {
  claim result.x == wanted.x and is_clear(taken, result)
  claim if is_clear(taken, wanted) { result == wanted }

  var center = wanted
  while not is_clear(taken, center) { center.y -= 1 }
  center
}

fn is_clear(taken: [Point], center: Point) -> Bool {
  taken.all(other => {
    (other.x - center.x).abs() >= figure.tape_room_across
      or (other.y - center.y).abs() >= figure.tape_room_down
  })
}

fn body(pen: Pen, actor: Actor, time: F64) {
  claim actor.is_gone or figure.draw(age: actor.member.age) called

  if actor.is_gone { return }
  placed(pen, actor.center.plus(0, foot * actor.squash), () => {
    pen.scale(1.0 + actor.squash, 1.0 - actor.squash)
    if actor.is_limp { wilt(pen) }
    mood = if actor.is_limp { Mood.spent } else { actor.mood }
    figure.draw(pen, actor.member.food, actor.member.age, mood, time)
    if actor.member.rosettes > 0 { honors.rosette(pen, actor.member.rosettes) }
    if actor.is_crowned { honors.crown(pen) }
  }, turn: actor.turn, size: actor.size)
}

// Slumps a figure and tips it sideways, while its foot stays where it was.
fn wilt(pen: Pen) {
  pen.translate(0, foot)
  pen.transform(1.04, 0, -0.3, 0.78, 0, 0)
  pen.translate(0, -foot)
}
