// What the hand does when the door opens, and what that's worth.
import ./calendar { Day }
import ./crew { Crew }
import ./fridge { top_shelf }
import ./leftover { Leftover }
import ./night { Night }

pub const crowning_age = 7
pub const crown_points = 250
pub const star_points = 40
pub const points_per_spare_second = 5

// Without this, it would pay to keep the curry off the top shelf and score its age all week.
pub const sweep_points = 300

pub table Fate | is_binned: Bool | stays: Bool {
  dangling     | true            | false
  out_of_rank  | true            | false
  kept         | false           | true
  rosette      | false           | true
  crowned      | false           | false
}

pub data Verdict { leftover: Leftover, fate: Fate }

pub fn Verdict.points(self) -> Int {
  if @fate.is_binned { return 0 }
  10 * @leftover.age * @leftover.seat.shelf + (if @fate == :crowned { crown_points } else { 0 })
}

// The leftover, with any rosette that it has just won.
pub fn Verdict.decorated(self) -> Leftover {
  Leftover { ..@leftover, rosettes: @leftover.rosettes + (if @fate == :rosette { 1 } else { 0 }) }
}

// Spare seconds count only after a clean sweep, in which everyone reached the top.
pub data Report { day: Day, verdicts: List<Verdict>, spare_seconds: Int, stars: Int = 0 }

pub fn Report.is_clean_sweep(self) -> Bool {
  @verdicts.all(verdict => verdict.fate is :rosette | :crowned)
}

pub fn Report.sweep_bonus(self) -> Int {
  if @is_clean_sweep() { sweep_points + @spare_seconds * points_per_spare_second } else { 0 }
}

pub fn Report.star_bonus(self) -> Int { @stars * star_points }

pub fn Report.points(self) -> Int {
  @verdicts.sum(verdict => verdict.points()) + @sweep_bonus() + @star_bonus()
}

pub fn Report.binned(self) -> List<Leftover> {
  @verdicts.filter(verdict => verdict.fate.is_binned).map(verdict => verdict.leftover)
}

pub fn Report.crowned(self) -> List<Leftover> {
  @verdicts.filter(verdict => verdict.fate == :crowned).map(verdict => verdict.leftover)
}

pub fn Report.survivors(self) -> List<Leftover> {
  // They're all of those who were neither binned nor crowned, and nobody else.
  spec spared = @verdicts.filter(verdict => verdict.fate is :kept | :rosette)
  claim result.size == spared.size
  claim every i, verdict in spared {
    result[i].food == verdict.leftover.food and result[i].age == verdict.leftover.age
  }

  @verdicts.filter(verdict => verdict.fate.stays).map(verdict => verdict.decorated())
}

pub fn inspect(night: Night) -> Report {
  Report {
    day: night.day,
    verdicts: judge(night.crew),
    spare_seconds: night.spare_seconds else 0,
    stars: night.stars_caught(),
  }
}

pub fn judge(crew: Crew) -> List<Verdict> {
  claim result.size == crew.members.size
  claim every rank in 0..result.size { result[rank].leftover == crew.members[rank] }

  // The hand bins all that's dangling or above an elder, and nothing else.
  claim every verdict in result {
    verdict.fate.is_binned
      == (verdict.leftover.pose is :loaded(_) | :on_cheese(_)
        or any other in crew.members { is_above_elder(verdict.leftover, other) })
  }

  // Afterward, no leftover is above one of its elders.
  claim every a in result {
    every b in result {
      a.fate.is_binned or not is_above_elder(a.leftover, b.leftover)
    }
  }

  // Honors are given only on the top shelf.
  claim every verdict in result {
    if verdict.fate is :rosette | :crowned { verdict.leftover.seat.shelf == 3 }
  }

  // Everyone who's spared there gets one, and it's the crown at seven days old.
  claim every verdict in result {
    if verdict.leftover.seat.shelf == 3 and not verdict.fate.is_binned {
      verdict.fate == (if verdict.leftover.age >= 7 { Fate.crowned } else { Fate.rosette })
    }
  }

  var verdicts = List<Verdict>()
  for rank, leftover in crew.members {
    verdicts.push(Verdict { leftover, fate: fate_of(crew, rank) })
  }

  verdicts
}

spec fn is_above_elder(leftover: Leftover, other: Leftover) -> Bool {
  other.age > leftover.age and other.seat.shelf < leftover.seat.shelf
}

// What would become of a leftover if the door opened now.
pub fn fate_of(crew: Crew, rank: Size) -> Fate {
  require rank < crew.members.size

  member = crew.members[rank]
  if member.is_dangling() { return :dangling }
  if crew.is_out_of_rank(rank) { return :out_of_rank }
  if member.seat.shelf < top_shelf { return :kept }
  if member.age >= crowning_age { :crowned } else { :rosette }
}
