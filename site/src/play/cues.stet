// Moments that are worth a sound, or a shower of paper.
import ../rules/clatter { Clatter }
import ../rules/countdown { footsteps_time }
import ../rules/fridge { Point }
import ../rules/leftover { Leftover }
import ../rules/night { Night }

pub const ticks_per_footstep = 42

pub type Cue =
  | rustle
  | refused
  | twang(pull: Int)
  | bump(Leftover)
  | clatter(Clatter)
  | promoted(Leftover)
  | star(Point)
  | outranked
  | footstep(nearness: F64)
  | door
  | binned
  | crowned
  | delivered

// Moves the night on by a tick, and says what happened in it.
pub fn tick(edit night: Night) -> List<Cue> {
  shelves_before = night.crew.members.map(member => member.seat.shelf)
  heard = night.clock.footsteps_heard
  stars_before = copy night.stars_left
  clatters_before = night.clatters.size
  night.tick()

  var cues = stars_before.filter(star => not night.stars_left.has(star)).map(star => Cue.star(star))
  for clatter in night.clatters[clatters_before..] { cues.push(:clatter(clatter)) }
  if night.clock.footsteps_heard > heard and heard % ticks_per_footstep == 0 {
    cues.push(:footstep(F64(heard) / F64(footsteps_time)))
  }

  for rank, member in night.crew.members {
    if member.pose is :flying(course, now) and course.bumps.has(now) { cues.push(:bump(member)) }
    if member.seat.shelf > shelves_before[rank] {
      cues.push(if night.crew.is_out_of_rank(rank) { :outranked } else { :promoted(member) })
    }
  }

  cues
}
