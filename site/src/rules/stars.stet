// Who catches a gold star, and which catapult gets a throw back for it.
import ./crew { Crew }
import ./fridge { Point }
import ./night { Night }
import ./stamina { Stamina, has_come_to, would_throw }

const star_reach = 48

// Takes away the stars that have just been reached. The two lists go by rank.
pub fn collect(edit stars: List<Point>, crew: Crew, thrown_by: [Size?], edit everyone: [Stamina]) {
  claim every rank, was in old everyone {
    has_won_back(was, everyone[rank], count_earned(old stars, crew, thrown_by, rank))
  }

  for done, star in stars {
    invariant every rank, was in old everyone {
      has_won_back(was, everyone[rank], count_earned(stars[..done], crew, thrown_by, rank))
    }

    catcher = catcher_of(crew, star) else continue
    if thrown_by[catcher] is some(thrower) { everyone[thrower].win_back() }
  }

  stars.retain(star => catcher_of(crew, star) is none)
}

// If two reach a star on the same tick, it's the elder's.
fn catcher_of(crew: Crew, star: Point) -> Size? {
  crew.members.find_where(
    member => member.is_flying() and member.position().distance(star) <= star_reach
  )
}

// How many of those stars are being caught by someone whom that catapult threw.
pub spec fn count_earned(stars: [Point], crew: Crew, thrown_by: [Size?], thrower: Int) -> Int {
  stars.count(star => is_earned_by(crew, thrown_by, star, thrower))
}

spec fn is_earned_by(crew: Crew, thrown_by: [Size?], star: Point, thrower: Int) -> Bool {
  catcher_of(crew, star) is some(catcher)
    and catcher < thrown_by.size
    and thrown_by[catcher] == thrower
}

spec fn has_won_back(was: Stamina, now: Stamina, stars: Int) -> Bool {
  has_come_to(was, now, min(was.throws + stars, was.full))
}

// A move records who threw the one that it flung, if it flung anyone, and forgets nobody else's.
pub spec fn know_who_threw(was: Night, now: Night, mover: Int, is_flung: Bool) -> Bool {
  now.thrown_by.size == was.thrown_by.size and every rank, known in now.thrown_by {
    if is_flung and rank == mover {
      every thrower in 0..now.crew.members.size {
        (known == thrower) == would_throw(was.crew, thrower, mover)
      }
    } else {
      known == was.thrown_by[rank]
    }
  }
}
