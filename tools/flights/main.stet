// Times the flights that play can give, and fails if one could use up the footsteps.
//
// With --all, it tries every one. Otherwise it does that for each food's first night, when it's at
// its bounciest, and tries a sample of the pulls on later nights.
import parallel
import /site/src/rules/calendar { Day }
import /site/src/rules/countdown { footsteps_time }
import /site/src/rules/flight { Launch, Pull, longest_pull }
import /site/src/rules/fridge { Bay, Layout, Shelf }
import /site/src/rules/leftover { Leftover }
import /site/src/rules/menu { Percent }
import /site/src/rules/week { Week }

const pulls_per_sample = 199

// Everything about a fling but the pull.
data Rig { thrower: Text, spring: Percent, shelf: Shelf, bay: Bay }

data Timing { ticks: Int, rig: Rig, pull: Pull }

fn main() -> u8 {
  tries_all = Env.args().has("--all")
  pulls = every_pull()
  sample = List.filled_by(pulls.size / pulls_per_sample, i => pulls[i * pulls_per_sample])

  // Nobody leaves in an idle week, so each of its nights has everyone who could be there.
  var week = Week(), flown = 0
  for day in Day.all {
    members = copy week.night.crew.members
    for rank, passenger in members {
      tried = if tries_all or day == :monday or passenger.age == 1 { pulls } else { sample }
      rigs = rigs_from(members[rank + 1..])
      Timing { ticks, rig, pull } = longest(week.night.layout, passenger, rigs, tried)
      flown += rigs.size * tried.size
      Console.print(
        "{day.label}'s {passenger.food.label} takes up to {ticks} ticks: from the {rig.thrower} "
          + "on the {fridge.shelf_name(rig.shelf)}, in bay {rig.bay}, pulled {pull.x}, {pull.y}."
      )

      if ticks >= footsteps_time {
        Console.print("That flight is too long, since the footsteps last {footsteps_time}.")
        return 1
      }
    }

    sit_out_the_night(edit week)
  }

  Console.print("All {flown} flights came to rest in time.")
  0
}

// `Pull.toward` gives no others.
fn every_pull() -> List<Pull> {
  var pulls = List<Pull>()
  for x in -longest_pull..=longest_pull {
    for y in -longest_pull..=longest_pull { pulls.push(Pull { x, y }) }
  }

  pulls.filter(pull => pull.length() <= longest_pull)
}

// Anyone younger can be the catapult. The youngest has the cheese, while its elders are above it.
fn rigs_from(younger: [Leftover]) -> List<Rig> {
  var rigs = List<Rig>()
  for shelf in 0..=fridge.top_shelf {
    for bay in 1..fridge.columns - 1 {
      for thrower in younger {
        spring = menu.spring(thrower.food, thrower.age)
        rigs.push(Rig { thrower: thrower.food.label, spring, shelf, bay })
      }

      if younger.is_empty() and shelf < fridge.top_shelf {
        rigs.push(Rig { thrower: "cheese", spring: menu.cheese_spring, shelf, bay })
      }
    }
  }

  rigs
}

fn longest(layout: Layout, passenger: Leftover, rigs: [Rig], pulls: [Pull]) -> Timing {
  body = menu.body(passenger.food, passenger.age)
  timings = rigs.map(rig => {
    from = fridge.pouch(rig.shelf, rig.bay)
    timed = parallel.map(pulls, pull => {
      (flight.fly(layout, Launch { from, pull, spring: rig.spring, body }).path.size, pull)
    })

    (ticks, pull) = timed.max_by(it => it.0) else panic("there are no pulls")
    Timing { ticks, rig, pull }
  })

  timings.max_by(timing => timing.ticks) else panic("anyone can be flung by something")
}

fn sit_out_the_night(edit week: Week) {
  week.night.call_footsteps()
  while not week.night.is_over() { week.night.tick() }
  week.file_report()
  week.begin_next_night()
}
