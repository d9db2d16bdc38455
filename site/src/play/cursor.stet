// Turns keys into moves.
import ../rules/crew { Crew }
import ../rules/flight { Pull }
import ../rules/fridge { Bay }
import ../rules/night { Night }
import ./advice
import ./gesture { Plan }

const nudge = 6

pub type Key = left | right | up | down | act | get_up | get_down | climb_down | slide(step: i8)

// The cursor follows the advice unless someone else has been chosen. The pull is kept from one
// fling to the next.
pub type Cursor { chosen: Size? = none, pull: Pull = Pull { x: 0, y: 90 } }

pub fn Cursor.new() -> Cursor { Cursor {} }

pub fn Cursor.rank(self, night: Night) -> Size {
  @chosen else advice.advise(night).rank else (night.crew.members.size - 1)
}

pub fn Cursor.plan(self, night: Night) -> Plan? {
  rank = @rank(night)
  if night.crew.members[rank].is_dangling() { Plan { rank, move: :fling(@pull) } } else { none }
}

// Returns the moves to make.
pub fn Cursor.press(edit self, night: Night, key: Key) -> List<Plan> {
  (rank, aim) = (@rank(night), @plan(night))
  match key {
    :left => @step(night, -1, 0)
    :right => @step(night, 1, 0)
    :up => @step(night, 0, -1)
    :down => @step(night, 0, 1)
    :get_up => return [Plan { rank, move: gesture.get_up(night, rank) }]
    :get_down => return [Plan { rank, move: :rest }]
    :climb_down => return [Plan { rank, move: :climb_down }]
    :slide(step) => return slide(night.crew, rank, step) else []
    :act => {
      @chosen = none
      return [aim else Plan { rank, move: gesture.tap(night, rank) }]
    }
  }

  []
}

fn Cursor.step(edit self, night: Night, x: Int, y: Int) {
  if @plan(night) is not none {
    @pull = Pull.toward(@pull.x + nudge * x, @pull.y + nudge * y)
  } else {
    @chosen = (@rank(night) + x).floor_mod(night.crew.members.size)
  }
}

// Moves the cheese or the catapult along the shelf, with whoever is on it.
fn slide(crew: Crew, rank: Size, step: Int) -> List<Plan>? {
  pose = crew.members[rank].pose
  if pose is :on_cheese(own) {
    return [Plan { rank, move: :grab_cheese(try Bay.of(own + step)) }]
  }

  (thrower, bay) = if pose is :hooked(own) { (rank, own) } else { try crew.catapult_for(rank) }
  var plans: List<Plan> = [Plan { rank: thrower, move: :hook(try Bay.of(bay + step)) }]
  if pose is :loaded(_) { plans.push(Plan { rank, move: :load }) }
  plans
}
