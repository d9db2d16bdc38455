// Turns taps and drags into moves. The rules still decide whether a move is allowed.
import ../rules/crew { Crew }
import ../rules/flight { Pull }
import ../rules/fridge { Point }
import ../rules/leftover { Leftover, Move }
import ../rules/night { Night }

const grab_radius = 64
const tap_slack = 16
const loading_reach = 100
pub const tab_reach = 89

// Letting go of a shorter pull than this does nothing, so that an aim can be called off.
pub const shortest_pull = 20

pub data Grip { rank: Size, from: Point, to: Point, has_moved: Bool = false }

// A move that's being lined up, and where the pointer is if it's a drag.
pub data Plan { rank: Size, move: Move, pointer: Point? = none }

// Takes hold of the nearest leftover, if there's one in reach.
pub fn grab(crew: Crew, point: Point) -> Grip? {
  distances = crew.members.map(member => distance_to(member, point))
  nearest = try distances.min()
  if nearest > grab_radius { return none }

  // A passenger is older than its catapult, so it wins their tie over the pouch.
  Grip { rank: try distances.find(nearest), from: point, to: point }
}

fn distance_to(member: Leftover, point: Point) -> Int {
  to_body = member.position().distance(point)
  if pull_tab(member) is some(tab) { return min(to_body, tab.distance(point)) }
  :hooked(bay) = member.pose else return to_body
  min(to_body, fridge.pouch(member.seat.shelf, bay).distance(point))
}

// Someone who's dangling can also be held by a tab, on the side away from the catapult's face.
pub fn tab_side(member: Leftover) -> Int? {
  :loaded(bay) | :on_cheese(bay) = member.pose else return none
  -fridge.face_side(bay)
}

fn pull_tab(member: Leftover) -> Point? {
  side = try tab_side(member)
  pouch = member.position()
  Point { ..pouch, x: pouch.x + side * tab_reach }
}

pub fn Grip.drag(edit self, point: Point) {
  @to = point
  if @from.distance(point) > tap_slack { @has_moved = true }
}

pub fn Grip.pull(self) -> Pull { Pull.toward(@to.x - @from.x, @to.y - @from.y) }

// What letting go would do.
pub fn Grip.move(self, night: Night) -> Move? {
  if not @has_moved { return tap(night, @rank) }
  if not night.crew.members[@rank].is_dangling() { return drop_at(night.crew, @rank, @to) }
  if @pull().length() >= shortest_pull { :fling(@pull()) } else { none }
}

pub fn Grip.plan(self, night: Night) -> Plan? {
  if @has_moved { Plan { rank: @rank, move: try @move(night), pointer: @to } } else { none }
}

// A tap does the likeliest thing.
pub fn tap(night: Night, rank: Size) -> Move {
  (crew, member) = (night.crew, night.crew.members[rank])
  if member.is_dangling() { return :rest }
  if crew.is_out_of_rank(rank) { return :climb_down }
  if member.pose is :hooked(_) and not crew.is_stranded(rank) { :rest } else { get_up(night, rank) }
}

// Takes a leftover off the rack. If nothing fits it asks to load, whose refusal explains why.
pub fn get_up(night: Night, rank: Size) -> Move {
  (crew, member) = (night.crew, night.crew.members[rank])
  bay = match member.pose {
    :hooked(own) | :on_cheese(own) => own
    else => night.layout.open_bay(member.seat)
  }

  if crew.is_stranded(rank) { return :grab_cheese(bay) }
  if crew.catapult_for(rank) is none and has_passenger(crew, rank) { :hook(bay) } else { :load }
}

fn drop_at(crew: Crew, rank: Size, point: Point) -> Move {
  (shelf, bay) = (crew.members[rank].seat.shelf, fridge.bay_at(point.x))
  if shelf > 0 and point.y > fridge.shelf_y(shelf) + grab_radius { return :climb_down }
  if crew.is_stranded(rank) { return :grab_cheese(bay) }
  is_at_catapult = crew.catapult_for(rank) is some((_, hooked))
    and (fridge.column_x(hooked) - point.x).abs() <= loading_reach
  if not is_at_catapult and has_passenger(crew, rank) { :hook(bay) } else { :load }
}

fn has_passenger(crew: Crew, rank: Size) -> Bool {
  crew.members[..rank].any(elder => elder.seat.shelf == crew.members[rank].seat.shelf)
}
