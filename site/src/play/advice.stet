// What to try next.
import ../rules/crew { Crew }
import ../rules/inspection
import ../rules/night { Night }
import ./gesture

// `rank` is whom to point at.
pub data Advice { text: Text, rank: Size? = none }

pub fn advise(night: Night) -> Advice {
  // Space acts on whoever is pointed at. Once all have landed, those in danger come first.
  claim if every member in night.crew.members { not member.is_flying() } {
    every rank in 0..night.crew.members.size {
      if is_in_danger(night.crew, rank) {
        result.rank is some(pointed) and is_in_danger(night.crew, pointed)
      }
    }
  }

  // A tap on whoever is pointed at never tries to hook someone who's limp.
  claim if result.rank is some(pointed) {
    pointed < night.crew.members.size
      and (night.stamina[pointed].throws > 0 or gesture.tap(night, pointed) is not :hook(_))
  }

  crew = night.crew
  if crew.members.find_where(member => member.is_dangling()) is some(rank) {
    return Advice { text: "Pull the {name(crew, rank)} back, aim for a gap, and let go.", rank }
  }

  if crew.members.any(member => member.is_flying()) { return stand_by(crew) }

  for rank in 0..crew.members.size {
    if crew.is_out_of_rank(rank) {
      return Advice {
        text: "Out of rank! Send its elders up, or tap the {name(crew, rank)} to climb down.",
        rank,
      }
    }
  }

  if crew.is_home() { Advice { text: "Everyone's on top. Act natural." } } else { next_lift(night) }
}

spec fn is_in_danger(crew: Crew, rank: Size) -> Bool {
  rank < crew.members.size and inspection.fate_of(crew, rank).is_binned
}

// For when there's nothing to do but watch.
pub fn stand_by(crew: Crew) -> Advice {
  if crew.members.first_where(member => member.is_flying()) is some(flier) {
    return Advice { text: "Make way for the {flier.food.label}!" }
  }

  Advice { text: "The door is open. Nobody move." }
}

// Everyone is in rank, so the youngest is on the lowest shelf that's in use.
fn next_lift(night: Night) -> Advice {
  crew = night.crew
  youngest = crew.members.size - 1
  if crew.is_stranded(youngest) {
    text = "Stranded! Tap the {name(crew, youngest)}, and the elders will dangle some cheese."
    return Advice { text, rank: youngest }
  }

  next = crew.members.count(member => member.seat.shelf > crew.members[youngest].seat.shelf)
  if crew.catapult_for(next) is not none {
    return Advice {
      text: "Oldest first. Tap the {name(crew, next)} to load the catapult.",
      rank: next,
    }
  }

  thrower = readiest(night, next)
  if night.stamina[thrower].is_limp() {
    verb = if crew.members[thrower].food is :noodles | :pancakes { "are" } else { "is" }
    wait = night.seconds_to_recover(thrower).with_noun("second", "seconds")
    return Advice {
      text: "The {name(crew, thrower)} {verb} recovering, and can throw again in {wait}.",
    }
  }

  Advice {
    text: "Drag the {name(crew, thrower)} to the pegs under a gap, to make a catapult.",
    rank: thrower,
  }
}

// Of those who are younger than a passenger, the youngest that can throw soonest.
fn readiest(night: Night, passenger: Size) -> Size {
  var best = night.crew.members.size - 1
  for rank in reverse passenger + 1..best {
    if night.ticks_to_recover(rank) < night.ticks_to_recover(best) { best = rank }
  }

  best
}

fn name(crew: Crew, rank: Size) -> Text { crew.members[rank].food.label }
