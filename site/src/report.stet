// The card that sums up a night, and at the end, the week.
import widgets/dialog
import ./door { Tape }
import ./game
import ./presses
import ./rules/calendar { Day }
import ./rules/fridge
import ./rules/inspection { Report, Verdict, crowning_age }
import ./rules/week

pub view ReportCard(report: Report) {
  <dialog.AlertDialog
    class="card-of-paper"
    aria-label="Morning report"
    closedby={if game.week.next_day() is none { "none" } else { "closerequest" }}
    on.mount={presses.ignore_those_under_way()}
    on.close={game.go_on()}
  >
    <h2>{headline(report)}</h2>
    <ol class="roll verdicts">
      for verdict in report.verdicts key verdict.leftover.food {
        <li>
          <Tape age={verdict.leftover.age}/>
          <b>{verdict.leftover.food.label}</b>
          <em class.at-risk={verdict.fate.is_binned}>{outcome(verdict)}</em>
          <span class="points">{verdict.points()}</span>
        </li>
      }
      if report.sweep_bonus() > 0 {
        <li>
          <em>"{report.spare_seconds} s to spare, and a clean sweep"</em>
          <span class="points">{report.sweep_bonus()}</span>
        </li>
      }
      if report.stars > 0 {
        <li>
          <em>{report.stars.with_noun("gold star", "gold stars")}</em>
          <span class="points">{report.star_bonus()}</span>
        </li>
      }
      <li class="total">
        <em>"{report.day.label} night"</em>
        <span class="points">{report.points().with_commas()}</span>
      </li>
    </ol>
    if game.week.next_day() is some(day) { <Tomorrow day={day}/> } else { <Ending/> }
  </dialog.AlertDialog>
}

view Tomorrow(day: Day) {
  <p>
    "The racks are moved, and the survivors are shoved to the bottom, a day slacker and stickier. "
    "New and springy tonight: "
    <b class="newcomer">{day.newcomer.label}</b>
    "."
  </p>
  <button class="primary" autofocus on.click={game.go_on()}>"On to {day.label}"</button>
}

view Ending() {
  score = game.week.score()
  binned = game.week.reports.sum(report => report.binned().size)

  <div class="ending">
    <p>
      if game.week.night.day == :sunday {
        "The week is over."
      } else {
        "Nobody is left on the shelves."
      }
    </p>
    <h3>{week.standing(score)}</h3>
    <p>"{score.with_commas()} points, {game.week.crowned().size} of 3 crowned, {binned} binned"</p>
  </div>
  <button class="primary" autofocus on.click={game.start_over()}>"Cook up a new week"</button>
}

fn headline(report: Report) -> Text {
  if report.is_clean_sweep() { return "Nobody left behind!" }
  match report.binned() {
    [] => "Nothing to see here"
    [only] => "Farewell, {only.food.label}"
    else => "{report.binned().size} went in the bin"
  }
}

fn outcome(verdict: Verdict) -> Text {
  match verdict.fate {
    :dangling => "binned, dangling"
    :out_of_rank => "binned, out of rank"
    :kept => fridge.shelf_name(verdict.leftover.seat.shelf)
    :rosette if verdict.leftover.age == crowning_age - 1 => "won a rosette, a day short of a crown"
    :rosette => "won a rosette"
    :crowned => "crowned {verdict.leftover.food.title}"
  }
}
