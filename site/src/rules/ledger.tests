// Keeps the throws and the clatters from the README's words alone, and compares them with the
// rules' at every tick.
import ./calendar { Day }
import ./fixtures { idle_until }
import ./flight { Pull }
import ./fridge { Bay }
import ./leftover { Leftover, Move, Refusal }
import ./night { Night }

data Entry {
  start: Int,
  throws: Int,
  clock_at_throw: Int = 0,
  thrower: Size? = none,
  // This is none unless it's on its way to a jar.
  ticks_to_clatter: Int? = none,
}

fn opening_entry(member: Leftover) -> Entry {
  var start = 5
  if member.food is :noodles | :pancakes { start = 6 }
  if member.food is :jelly | :mochi { start = 4 }
  for _ in 1..member.age {
    if start > 2 { start -= 1 }
  }

  Entry { start, throws: start }
}

fn play(edit night: Night, edit ledger: List<Entry>, rank: Size, move: Move) {
  shelf = night.crew.members[rank].seat.shelf
  catapult = night.crew.members.find_where(it => it.seat.shelf == shelf and it.pose is :hooked(_))
  is_barred = move is :hook(_) and ledger[rank].throws == 0
  night.play(rank, move) catch refusal {
    expect (refusal == Refusal.limp) == is_barred
    return
  }

  expect not is_barred
  if move is not :fling(_) { return }
  :flying(course, _) = night.crew.members[rank].pose else panic("it has just been flung")
  ledger[rank].ticks_to_clatter = course.first_touch?.tick
  ledger[rank].thrower = catapult
  thrower = catapult else return
  if night.clock.left > 420 { ledger[thrower].throws -= 1 }
  ledger[thrower].clock_at_throw = night.clock.left
  expect (night.crew.members[thrower].pose == :resting) == (ledger[thrower].throws == 0)
}

// `left` is the clock before any skip to the footsteps, whose seconds count toward nobody's ten.
fn revive(night: Night, edit ledger: List<Entry>, left: Int) {
  for edit entry in ledger {
    if entry.throws == 0 and entry.clock_at_throw - left >= 600 { entry.throws = 2 }
    if entry.throws == 0 and night.clock.left <= 420 { entry.throws = 1 }
  }
}

fn tick(edit night: Night, edit ledger: List<Entry>) {
  stars = copy night.stars_left
  var left = night.clock.left - (if night.has_begun and night.clock.left > 0 { 1 } else { 0 })
  var clatters = night.clatters.size
  for edit entry in ledger {
    entry.ticks_to_clatter = entry.ticks_to_clatter.map(ticks => ticks - 1)
    if entry.ticks_to_clatter != 0 { continue }
    entry.ticks_to_clatter = none
    clatters += 1
    for _ in 0..300 {
      if left > 420 { left -= 1 }
    }
  }

  night.tick()
  expect night.clatters.size == clatters and (night.clock.left == left or night.crew.is_home())
  revive(night, edit ledger, left)
  for star in stars.filter(it => not night.stars_left.has(it)) {
    catcher =
      night.crew.members.find_where(it => it.is_flying() and it.position().distance(star) <= 48)
    thrower = ledger[catcher else panic("nobody caught it")].thrower else continue
    if ledger[thrower].throws < ledger[thrower].start { ledger[thrower].throws += 1 }
  }
}

// A number picks a leftover, counting around the crew. A volley puts several in the air at once.
type Act = volley(thrower: u8, Bay, Pull, gap: u8) | rescue(Bay, Pull) | fidget(u8, Move) | wait(u8)
type Acts = List<Act> where it.size <= 20

// Each move is followed by a number of ticks.
fn steps_of(act: Act, size: Size) -> List<(Size, Move?, Int)> {
  match act {
    :volley(who, bay, pull, gap) => {
      thrower = Int(who) % size
      var steps: List<(Size, Move?, Int)> = [(thrower, :hook(bay), 0)]
      for rank in 0..thrower {
        steps.push((rank, :load, 0))
        steps.push((rank, :fling(pull), Int(gap) % 40))
      }

      steps
    }
    :rescue(bay, pull) => [(size - 1, :grab_cheese(bay), 0), (size - 1, :fling(pull), 60)]
    :fidget(who, move) => [(Int(who) % size, move, 0)]
    :wait(time) => [(0, none, 3 * Int(time))]
  }
}

// Few random pulls catch a star, so this looks for one that does.
fn toward_a_star(night: Night, rank: Size) -> Move? {
  pulls = List.filled_by(26, i => Pull.toward(i % 13 * 10 - 60, 85 + i / 13 * 25))
  :fling(try pulls.first_where(pull => {
    night.crew.aim(night.layout, rank, pull) is some(course)
      and course.path.any(point => night.stars_left.any(star => point.distance(star) <= 48))
  }))
}

test "however a night is played, the throws and the timer are what the ledger gives" (
  day: Day,
  acts: Acts,
  ended_at: u8?,
  goes_for_stars: Bool,
) {
  set_time_limit(120s)
  var night = idle_until(day).night
  var ledger = night.crew.members.map(opening_entry)
  for i, act in acts {
    if ended_at is some(last) and i == Int(last) {
      left = copy night.clock.left
      night.call_footsteps()
      revive(night, edit ledger, left)
    }

    for (rank, move, ticks) in steps_of(act, ledger.size) {
      if night.clock.left == 0 { return }
      aimed = if goes_for_stars and move is some(:fling(_)) {
        toward_a_star(night, rank)
      } else {
        none
      }

      if (aimed else move) is some(made) { play(edit night, edit ledger, rank, made) }
      for _ in 0..=ticks {
        expect night.stamina.map(it => it.throws) == ledger.map(it => it.throws)
        tick(edit night, edit ledger)
      }
    }
  }
}
