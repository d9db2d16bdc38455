// The leftovers in the fridge, and the moves that they may make.
import ./flight { Flight, Launch, Pull }
import ./fridge { Bay, Layout, Seat, Shelf }
import ./leftover { Leftover, Move, Pose, Refusal }
import ./menu { Percent }

// A leftover's rank is its index here.
pub type Crew { pub readonly members: List<Leftover> }
  // The eldest comes first, and no two are the same age.
  claim every younger in 0..@members.size {
    every elder in 0..younger { @members[elder].age > @members[younger].age }
  }
  // Nobody sits on anyone else, or hides their label.
  claim every younger in 0..@members.size {
    every elder in 0..younger { @members[elder].seat != @members[younger].seat }
  }
  // A shelf has at most one catapult, and at most one leftover that's dangling.
  claim every younger in 0..@members.size {
    every elder in 0..younger { not are_tangled(@members[elder], @members[younger]) }
  }
  // Whoever is loaded is in the pouch of someone younger.
  claim every passenger in @members {
    if passenger.pose is :loaded(_) {
      any thrower in @members { holds(thrower, passenger) }
    }
  }
  // Only the youngest hangs from the cheese, and only while everyone else is above it.
  claim every hanger in @members {
    if hanger.pose is :on_cheese(_) {
      every other in @members {
        other.age == hanger.age or (other.age > hanger.age and other.seat.shelf > hanger.seat.shelf)
      }
    }
  }

spec fn are_tangled(a: Leftover, b: Leftover) -> Bool {
  a.seat.shelf == b.seat.shelf
    and ((a.pose is :hooked(_) and b.pose is :hooked(_))
      or (a.pose is :loaded(_) | :on_cheese(_) and b.pose is :loaded(_) | :on_cheese(_)))
}

spec fn holds(thrower: Leftover, passenger: Leftover) -> Bool {
  thrower.age < passenger.age
    and thrower.seat.shelf == passenger.seat.shelf
    and passenger.pose is :loaded(bay)
    and thrower.pose == :hooked(bay)
}

pub fn Crew.new() -> Crew { Crew { members: [] } }

pub fn Crew.join(edit self, newcomer: Leftover) {
  require every member in @members { member.age > newcomer.age and member.seat != newcomer.seat }
  proved require newcomer.pose is :resting and every member in @members { member.pose is :resting }
  claim @members == old @members + [newcomer]

  @members.push(newcomer)
}

pub fn Crew.is_out_of_rank(self, rank: Size) -> Bool {
  require rank < @members.size
  claim result == any other in @members {
    other.age > @members[rank].age and other.seat.shelf < @members[rank].seat.shelf
  }

  @members[..rank].any(elder => elder.seat.shelf < @members[rank].seat.shelf)
}

// Whether this is the youngest, and all its elders have gone up without it.
pub fn Crew.is_stranded(self, rank: Size) -> Bool {
  claim if 0 < rank < @members.size {
    result == every i, other in @members {
      i == rank or (other.age > @members[rank].age and other.seat.shelf > @members[rank].seat.shelf)
    }
  }

  rank > 0
    and rank == @members.size - 1
    and @members[..rank].all(elder => elder.seat.shelf > @members[rank].seat.shelf)
}

pub fn Crew.is_home(self) -> Bool {
  @members.all(
    member => member.seat.shelf == fridge.top_shelf and member.pose is :resting | :hooked(_)
  )
}

// The rank and the bay of whoever is hooked up and could throw this leftover.
pub fn Crew.catapult_for(self, rank: Size) -> (Size, Bay)? {
  require rank < @members.size
  claim if result is some((thrower, bay)) {
    thrower < @members.size
      and @members[thrower].age < @members[rank].age
      and @members[thrower].seat.shelf == @members[rank].seat.shelf
      and @members[thrower].pose == :hooked(bay)
  }

  claim (result is not none) == any other in @members {
    other.age < @members[rank].age
      and other.seat.shelf == @members[rank].seat.shelf
      and other.pose is :hooked(_)
  }

  for younger in rank + 1..@members.size {
    other = @members[younger]
    if other.seat.shelf == @members[rank].seat.shelf and other.pose is :hooked(bay) {
      return (younger, bay)
    }
  }

  none
}

// The flight that a pull would give, if the leftover is ready to be flung.
pub fn Crew.aim(self, layout: Layout, rank: Size, pull: Pull) -> Flight? {
  require rank < @members.size

  // Anything that's dangling can be flung.
  claim (result is not none) == (@members[rank].pose is :loaded(_) | :on_cheese(_))

  // The fling goes by today's ages, the catapult's as well as the passenger's.
  claim if @members[rank].pose is :loaded(bay) and @catapult_for(rank) is some((thrower, _)) {
    force = menu.spring(@members[thrower].food, @members[thrower].age)
    result == flight.fly(layout, launch_of(@members[rank], bay, pull, force))
  }

  claim if @members[rank].pose is :on_cheese(bay) {
    result == flight.fly(layout, launch_of(@members[rank], bay, pull, menu.cheese_spring))
  }

  passenger = @members[rank]
  spring = match passenger.pose {
    :on_cheese(_) => menu.cheese_spring
    :loaded(_) => {
      thrower = @members[(try @catapult_for(rank)).0]
      menu.spring(thrower.food, thrower.age)
    }
    else => return none
  }

  body = menu.body(passenger.food, passenger.age)
  flight.fly(layout, Launch { from: passenger.position(), pull, spring, body })
}

spec fn launch_of(passenger: Leftover, bay: Bay, pull: Pull, spring: Percent) -> Launch {
  body = menu.body(passenger.food, passenger.age)
  Launch { from: fridge.pouch(passenger.seat.shelf, bay), pull, spring, body }
}

pub fn Crew.play(edit self, layout: Layout, rank: Size, move: Move) {
  require rank < @members.size
  claim if fails { identical(self, old self) }

  claim @members.size == old @members.size
  claim if succeeds { has_made(old self, self, layout, rank, move) }
  claim every i, was in old @members { is_undisturbed(was, @members[i], i == rank) }

  seat = @members[rank].seat
  if @members[rank].is_flying() { fail Refusal.in_the_air }
  match move {
    :hook(bay) => {
      @unhook(seat.shelf)
      @members[rank].pose = :hooked(bay)
    }
    :load => {
      (thrower, bay) = @catapult_for(rank) else fail Refusal.no_catapult
      @unhook(seat.shelf)
      @members[thrower].pose = :hooked(bay)
      @members[rank].pose = :loaded(bay)
    }
    :grab_cheese(bay) => {
      if not @is_stranded(rank) { fail Refusal.not_stranded }
      @members[rank].pose = :on_cheese(bay)
    }
    :fling(pull) => {
      course = @aim(layout, rank, pull) else fail Refusal.not_loaded
      @members[rank].pose = :flying(course, 0)
    }
    :rest => @rest(rank)
    :climb_down => {
      if seat.shelf == 0 { fail Refusal.on_the_floor }
      @rest(rank)
      @settle(layout, rank, seat.shelf - 1, fridge.column_x(seat.column))
    }
  }
}

// A move does what it says, and what's flown is just what was aimed. Only a flight can go up.
pub spec fn has_made(was: Crew, now: Crew, layout: Layout, rank: Size, move: Move) -> Bool {
  if rank >= was.members.size or rank >= now.members.size { return false }
  mover = now.members[rank]
  descent = if move is :climb_down { 1 } else { 0 }
  if mover.seat.shelf != was.members[rank].seat.shelf - descent { return false }
  match move {
    :hook(bay) => mover.pose == :hooked(bay)
    :load => mover.pose is :loaded(_)
    :grab_cheese(bay) => mover.pose == :on_cheese(bay)
    :fling(pull) => was.aim(layout, rank, pull) is some(course) and mover.pose == :flying(course, 0)
    :rest | :climb_down => mover.pose is :resting
  }
}

// No move changes anyone's age, disturbs a flight, or unseats a bystander.
pub spec fn is_undisturbed(was: Leftover, now: Leftover, is_mover: Bool) -> Bool {
  now.food == was.food
    and now.age == was.age
    and (was.pose is not :flying(_, _) or now == was)
    and (is_mover or now.seat == was.seat)
}

// Moves everyone who's in the air on by a tick.
pub fn Crew.tick(edit self, layout: Layout) {
  claim @members.size == old @members.size
  claim every rank in 0..@members.size { keeps_its_course((old @members)[rank], @members[rank]) }

  for rank in 0..@members.size {
    invariant every i in 0..rank { keeps_its_course((old @members)[i], @members[i]) }
    invariant every i in rank..@members.size { is_unmoved((old @members)[i], @members[i]) }

    if edit @members[rank].pose is :flying(_, elapsed) { elapsed += 1 }
    if @members[rank].pose is :flying(course, tick) and tick >= course.path.size {
      @settle(layout, rank, course.shelf(), course.end().x)
    }
  }
}

pub spec fn has_flown_on(was: Crew, now: Crew) -> Bool {
  now.members.size == was.members.size
    and every rank, member in was.members { keeps_its_course(member, now.members[rank]) }
}

// A flier goes one point along its path, or lands on the shelf where that ends. Nobody else moves.
spec fn keeps_its_course(was: Leftover, now: Leftover) -> Bool {
  if now.food != was.food or now.age != was.age { return false }
  :flying(course, tick) =
    was.pose else return now.seat == was.seat and now.pose is not :flying(_, _)
  if tick + 1 < course.path.size {
    now.pose is :flying(same, next) and same == course and next == tick + 1
  } else {
    now.pose is :resting and now.seat.shelf == course.shelf()
  }
}

spec fn is_unmoved(was: Leftover, now: Leftover) -> Bool {
  now == was or (was.pose is :on_cheese(_) and now == Leftover { ..was, pose: :resting })
}

fn Crew.rest(edit self, rank: Size) {
  if @members[rank].pose is :hooked(_) { @unhook(@members[rank].seat.shelf) }
  @members[rank].pose = :resting
}

// Takes down a shelf's catapult, along with its passenger.
fn Crew.unhook(edit self, shelf: Shelf) {
  claim @members.size == old @members.size

  for edit member in @members {
    if member.seat.shelf == shelf and not member.is_flying() { member.pose = :resting }
  }
}

// The free seat that's nearest to `x`. The sitter's own seat counts as free.
pub fn Crew.free_seat(self, layout: Layout, sitter: Size, shelf: Shelf, x: Int) -> Seat? {
  seats = layout.seats(shelf).map(column => Seat { shelf, column })
  free = seats.filter(seat => not @is_taken(seat, sitter))
  free.min_by(seat => (fridge.column_x(seat.column) - x).abs())
}

fn Crew.is_taken(self, seat: Seat, sitter: Size) -> Bool {
  for rank, member in @members {
    if rank != sitter and member.seat == seat { return true }
  }

  false
}

fn Crew.settle(edit self, layout: Layout, rank: Size, shelf: Shelf, x: Int) {
  proved require rank < @members.size and @members[rank].pose is not :hooked(_)
  claim @members.size == old @members.size and @members[rank].seat.shelf == shelf
  claim @members[rank]
    == Leftover { ..(old @members)[rank], seat: @members[rank].seat, pose: :resting }
  claim every i in 0..@members.size { i == rank or is_unmoved((old @members)[i], @members[i]) }

  seat = @free_seat(layout, rank, shelf, x) else panic("every shelf has a seat for everyone")
  @members[rank].seat = seat
  @members[rank].pose = :resting

  // The cheese is reeled in if an elder has come back down.
  youngest = @members.size - 1
  if @members[youngest].pose is :on_cheese(_) and shelf <= @members[youngest].seat.shelf {
    @members[youngest].pose = :resting
  }
}

// Leftovers that are keeping still are farther apart than their tapes need to be, which is
// `tape_room_across` and `tape_room_down` in art/figure.stet.
pub proof fn nobody_is_crowded(crew: Crew, elder: Size, younger: Size) {
  require elder < younger < crew.members.size
  require not crew.members[elder].is_flying() and not crew.members[younger].is_flying()

  spec a = crew.members[elder].position()
  spec b = crew.members[younger].position()
  claim (a.x - b.x).abs() >= 80 or (a.y - b.y).abs() >= 100
}

// Two crews may differ in every other way: who else is there, where they sit, and what came before.
pub proof fn the_same_pull_gives_the_same_flight(
  layout: Layout,
  pull: Pull,
  a: Crew,
  i: Size,
  b: Crew,
  j: Size,
) {
  require i < a.members.size and j < b.members.size and are_alike(a.members[i], b.members[j])
  require a.members[i].pose is :on_cheese(_)
    or (a.catapult_for(i) is some((first, _))
      and b.catapult_for(j) is some((second, _))
      and are_alike(a.members[first], b.members[second]))
  claim a.aim(layout, i, pull) == b.aim(layout, j, pull)
}

spec fn are_alike(a: Leftover, b: Leftover) -> Bool {
  a.food == b.food and a.age == b.age and a.pose == b.pose and a.seat.shelf == b.seat.shelf
}
