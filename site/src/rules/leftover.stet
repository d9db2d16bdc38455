// One leftover, and the things that it can be asked to do.
import ./flight { Flight, Pull }
import ./fridge { Bay, Point, Seat }
import ./menu { Age, Food }

pub type Pose =
  | resting
  | hooked(bay: Bay)
  | loaded(bay: Bay)
  | on_cheese(bay: Bay)
  | flying(course: Flight, tick: Size)

// A leftover keeps its seat while it's off the rack, so it always has somewhere to go back to.
pub data Leftover {
  key food: Food,
  age: Age,
  seat: Seat,
  pose: Pose = :resting,
  rosettes: Size = 0,
}

// To rest is to get off the pegs, the pouch or the cheese, and back to one's seat.
pub type Move = hook(Bay) | load | grab_cheese(Bay) | fling(Pull) | rest | climb_down

pub table Refusal | reason: Str {
  in_the_air      | "Let it land first."
  no_catapult     | "It needs someone younger hooked across its own shelf."
  limp            | "It's gone limp, and can't be hooked until it has recovered."
  not_stranded    | "Cheese is only for the youngest, once all its elders have gone up."
  not_loaded      | "Load it into a catapult first."
  on_the_floor    | "It can't get any lower."
  door_open       | "Too late! The door is open."
}

// A catapult is hooked at both ends, so it doesn't dangle.
pub fn Leftover.is_dangling(self) -> Bool { @pose is :loaded(_) | :on_cheese(_) }

pub fn Leftover.is_flying(self) -> Bool { @pose is :flying(_, _) }

// The jar that it's touching on this very tick, if that's the first touch of its flight.
pub fn Leftover.jar_struck(self) -> Seat? {
  :flying(course, tick) = @pose else return none
  touch = try course.first_touch
  if touch.tick == tick { touch.jar } else { none }
}

// Where its face is.
pub fn Leftover.position(self) -> Point {
  match @pose {
    :resting => Point {
      x: fridge.column_x(@seat.column),
      y: fridge.shelf_y(@seat.shelf) - flight.reach,
    }
    :hooked(bay) => fridge.inner_peg(@seat.shelf, bay)
    :loaded(bay) | :on_cheese(bay) => fridge.pouch(@seat.shelf, bay)
    :flying(course, tick) => course.path.get(tick) else course.end()
  }
}
