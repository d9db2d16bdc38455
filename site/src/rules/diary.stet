// What's kept of a week through a reload: which night it has reached, and the hand's reports.
import json { Json }
import ./calendar { Day }
import ./crew { Crew }
import ./inspection { Report, Verdict }
import ./leftover { Leftover, Move }
import ./night { Night }
import ./week { Week }

// It's morning if there's a report on `day`.
pub data Diary { day: Day, reports: List<Report> }
pub Diary is Json

pub fn Diary.of(week: Week) -> Diary { Diary { day: week.night.day, reports: week.reports } }

// Has the hand judge each night again, from Monday. The answer is none unless that gives the same
// reports, so every age, rosette and fate in a diary is one that the rules gave.
pub fn Diary.relive(self) -> Week? {
  // No report is changed, lost or added.
  claim if result is some(relived) { relived.reports == @reports and relived.night.day == @day }
  claim if result is some(relived) { is_between_nights(relived) }

  var week = Week()
  for report in @reports {
    invariant is_between_nights(week)
    invariant every filed in week.reports { Int(filed.day) <= Int(week.night.day) }

    found = try arrange(week.night, report.verdicts)
    week.night = try Night.ended(week.night.day, found, report.stars, report.spare_seconds)
    week.file_report()
    prove week.night.is_over() and week.report() is not none
    if report.day != @day { week.begin_next_night() }
  }

  if Diary.of(week) == self { week } else { none }
}

// A night that has been judged can't be played again, and any other is yet to begin.
spec fn is_between_nights(week: Week) -> Bool {
  if week.report() is none { week.night.is_untouched() } else { week.night.is_over() }
}

// Puts a night's crew where the hand found them, if they could have been there.
fn arrange(night: Night, verdicts: [Verdict]) -> Crew? {
  claim if result is some(arranged) {
    every member in arranged.members { not member.is_flying() }
  }

  if verdicts.size != night.crew.members.size { return none }
  var found = Crew()
  for rank, member in night.crew.members {
    seat = verdicts[rank].leftover.seat
    if night.layout.cell(seat.shelf, seat.column) != :rack { return none }
    if found.members.any(other => other.seat == seat) { return none }

    // allow(slow-guard): A crew has nine members at most.
    found.join(Leftover { ..member, seat, pose: :resting })
  }

  // A catapult is younger than its passenger, so this hooks it first.
  for rank, verdict in reverse verdicts {
    invariant every member in found.members { not member.is_flying() }

    move: Move = match verdict.leftover.pose {
      :resting => continue
      :hooked(bay) => :hook(bay)
      :loaded(_) => :load
      :on_cheese(bay) => :grab_cheese(bay)
      :flying(_, _) => return none
    }

    found.play(night.layout, rank, move) catch _ { return none }
  }

  found
}
