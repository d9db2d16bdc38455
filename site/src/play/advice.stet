// What to try next.
import ../rules/crew { Crew }
import ../rules/inspection

// `rank` is whom to point at.
pub data Advice { text: Text, rank: Size? = none }

pub fn advise(crew: Crew) -> Advice {
  // Space acts on whoever is pointed at. Once all have landed, those in danger come first.
  claim if every member in crew.members { not member.is_flying() } {
    every rank in 0..crew.members.size {
      if is_in_danger(crew, rank) { result.rank is some(pointed) and is_in_danger(crew, pointed) }
    }
  }

  if crew.members.find_where(member => member.is_dangling()) is some(rank) {
    return Advice { text: "Pull the {name(crew, rank)} back, aim for a gap, and let go.", rank }
  }

  if crew.members.any(member => member.is_flying()) { return stand_by(crew) }

  for rank in 0..crew.members.size {
    if crew.is_out_of_rank(rank) {
      return Advice {
        text: "Out of rank! Send its elders up, or tap the {name(crew, rank)} to climb down.",
        rank,
      }
    }
  }

  if crew.is_home() { Advice { text: "Everyone's on top. Act natural." } } else { next_lift(crew) }
}

spec fn is_in_danger(crew: Crew, rank: Size) -> Bool {
  rank < crew.members.size and inspection.fate_of(crew, rank).is_binned
}

// For when there's nothing to do but watch.
pub fn stand_by(crew: Crew) -> Advice {
  if crew.members.first_where(member => member.is_flying()) is some(flier) {
    return Advice { text: "Make way for the {flier.food.label}!" }
  }

  Advice { text: "The door is open. Nobody move." }
}

// Everyone is in rank, so the youngest is on the lowest shelf that's in use.
fn next_lift(crew: Crew) -> Advice {
  youngest = crew.members.size - 1
  if crew.is_stranded(youngest) {
    text = "Stranded! Tap the {name(crew, youngest)}, and the elders will dangle some cheese."
    return Advice { text, rank: youngest }
  }

  next = crew.members.count(member => member.seat.shelf > crew.members[youngest].seat.shelf)
  if crew.catapult_for(next) is not none {
    return Advice {
      text: "Oldest first. Tap the {name(crew, next)} to load the catapult.",
      rank: next,
    }
  }

  Advice {
    text: "Drag the {name(crew, youngest)} to the pegs under a gap, to make a catapult.",
    rank: youngest,
  }
}

fn name(crew: Crew, rank: Size) -> Text { crew.members[rank].food.label }
