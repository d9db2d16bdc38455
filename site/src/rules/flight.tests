import ./calendar { Day }
import ./fridge { Bay }
import ./menu { Age, Food }

fn on_monday(bay: Bay, pull: Pull, thrower_age: Age = 1, age: Age = 4) -> Flight {
  launch = Launch {
    from: fridge.pouch(0, bay),
    pull,
    spring: menu.spring(:noodles, thrower_age),
    body: menu.body(:dumpling, age),
  }

  fly(Day.monday.layout(), launch)
}

fn peak(flight: Flight) -> Int {
  flight.path.map(point => point.y).min() else panic("no path")
}

expect Pull.toward(30, -40) == Pull { x: 30, y: -40 }
expect Pull.toward(-300, 400) == Pull { x: -78, y: 104 }

test "no pull is longer than those that tools/flights tries" (x: i16, y: i16) {
  expect Pull.toward(x, y).length() <= longest_pull
}

test "a fling goes the opposite way to the pull, through the gap and onto the rack" {
  flight = on_monday(4, Pull { x: 30, y: 85 })
  expect flight.shelf() == 1 and flight.end().x < 300
}

test "a hard fling skips a shelf" { expect on_monday(4, Pull { x: 14, y: 128 }).shelf() == 2 }

test "a rack overhead stops a fling" {
  flight = on_monday(1, Pull { x: 0, y: 130 })
  expect flight.shelf() == 0 and peak(flight) >= 775 + 14 + reach
}

test "an older catapult throws lower" {
  (pull, age) = (Pull { x: 0, y: 120 }, each(1..15))
  expect peak(on_monday(5, pull, thrower_age: age + 1)) > peak(on_monday(5, pull, thrower_age: age))
}

test "an old passenger stops where a young one bounces on" {
  pull = Pull { x: -40, y: 20 }
  (young, elderly) = (on_monday(3, pull, age: 1), on_monday(3, pull, age: 9))
  expect elderly.bumps.size < young.bumps.size and elderly.end().x < young.end().x - 50
}

test "every flight stays in the fridge, and comes to rest on something" (
  day: Day,
  shelf: Shelf,
  bay: Bay,
  pull: Pull,
  thrower: Food,
  food: Food,
  age: Age,
) {
  launch = Launch {
    from: fridge.pouch(shelf, bay),
    pull,
    spring: menu.spring(thrower, 1),
    body: menu.body(food, age),
  }

  (flight, obstacles) = (fly(day.layout(), launch), day.layout().obstacles())
  expect flight.path.all(point => is_clear(obstacles, point.x * fine, point.y * fine))
  expect flight.path.size < longest_flight
  expect not is_clear(obstacles, flight.end().x * fine, (flight.end().y + 2) * fine)
}

test "a flight that stops on the very edge of a jar doesn't creep off it" {
  launch = Launch {
    from: fridge.pouch(3, 6),
    pull: Pull { x: -128, y: 17 },
    spring: menu.spring(:pancakes, 1),
    body: menu.body(:dumpling, 3),
  }

  // The jar's lid begins at x = 684, and is at y = 476.
  expect fly(Day.saturday.layout(), launch).end() == Point { x: 685 - reach, y: 476 - reach }
}

test "a fresh jelly that bounces all the way down isn't cut off in mid-air" {
  body = menu.body(:jelly, 1)

  // This is the longest flight that a search of millions found, at 6.3 seconds.
  rescue = Launch {
    from: fridge.pouch(2, 5),
    pull: Pull { x: -58, y: 99 },
    spring: menu.cheese_spring,
    body,
  }

  expect fly(Day.tuesday.layout(), rescue).end().y == fridge.floor - reach

  throw = Launch {
    from: fridge.pouch(3, 1),
    pull: Pull { x: -127, y: 2 },
    spring: menu.spring(:dumpling, 1),
    body,
  }

  expect fly(Day.saturday.layout(), throw).end().y == fridge.floor - reach
}

test "a fresh mochi that's flung from the cheese comes to rest well within the footsteps" {
  rescue = Launch {
    from: fridge.pouch(2, 6),
    pull: Pull { x: -97, y: 86 },
    spring: menu.cheese_spring,
    body: menu.body(:mochi, 1),
  }

  flight = fly(Day.sunday.layout(), rescue)
  expect flight.path.size < 7 * ticks_per_second
  expect flight.path.size == 89 and flight.shelf() == 2
}

// A spread of flings from every bay, each with a different pair of foods.
fn spread_of_launches() -> List<Launch> {
  List.filled_by(4 * 9 * 60, i => Launch {
    from: fridge.pouch(i % 4, 1 + i / 4 % 9),
    pull: Pull.toward(i * 37 % 261 - 130, i * 53 % 181 - 50),
    spring: menu.spring(Food.all[i % 7], 1 + i % 5),
    body: menu.body(Food.all[i / 7 % 9], 1 + i % 11),
  })
}

// These sums were recorded before flights noted the jars that they touch.
test "a spread of flights keeps every path and bump that was recorded for it" {
  set_time_limit(120s)
  sums = Day.all.map(day => {
    var sum = 0
    for launch in spread_of_launches() {
      flight = fly(day.layout(), launch)
      for number in flight.path.map(point => point.x * 1080 + point.y) + flight.bumps {
        sum = (sum * 31 + number) % 1_000_003
      }
    }

    sum
  })

  expect sums == [223385, 572035, 158194, 393252, 452394, 252091, 620965]
}

fn without_jars(layout: Layout) -> Layout {
  [top, third, second, bottom] = [layout.top, layout.third, layout.second, layout.bottom].map(
    row => row.replace("J", "=")
  ) else panic("there are four rows")
  Layout { top, third, second, bottom }
}

// The first tick after which a leftover is anywhere else, or moving any other way, than it would be
// in the same fridge with no jars. It's none if the jars make no difference at all.
fn first_deflection(layout: Layout, launch: Launch) -> Int? {
  (obstacles, racks) = (layout.obstacles(), without_jars(layout).obstacles())
  var real = Motion(launch), free = Motion(launch), tick = 0
  while not real.has_landed {
    tick += 1
    _ = real.tick(obstacles, launch.body)
    _ = free.tick(racks, launch.body)
    if (real.x, real.y, real.dx, real.dy) != (free.x, free.y, free.dx, free.dy) { return tick }
  }

  none
}

fn expect_an_honest_touch(layout: Layout, launch: Launch) {
  flight = fly(layout, launch)
  expect flight.first_touch?.tick == first_deflection(layout, launch)
  Touch { tick, jar } = flight.first_touch else return
  expect layout.cell(jar.shelf, jar.column) == :jar

  // Their middles are 55 apart across, or 71 up and down, as they touch. It may then rebound a bit.
  (x, y) = (fridge.column_x(jar.column), fridge.shelf_y(jar.shelf) - 42)
  expect 0 <= max((flight.path[tick].x - x).abs() - 55, (flight.path[tick].y - y).abs() - 71) <= 20
}

test "a flight touches a jar just when it first differs from one in a fridge with no jars" {
  set_time_limit(120s)
  (layout, launches) = (each(Day.all).layout(), spread_of_launches())
  for launch in launches { expect_an_honest_touch(layout, launch) }
  expect 50 < launches.count(launch => fly(layout, launch).first_touch is not none) < 1000
}

test "any flight off the cheese touches a jar just when it first differs from one with no jars" (
  day: Day,
  shelf: Shelf,
  bay: Bay,
  pull: Pull,
  food: Food,
  age: Age,
) {
  launch = Launch {
    from: fridge.pouch(shelf, bay),
    pull,
    spring: menu.cheese_spring,
    body: menu.body(food, age),
  }

  expect_an_honest_touch(day.layout(), launch)
}

test "a touch counts even if it's too gentle to be a bump" {
  nudge = on_monday(5, Pull { x: 75, y: 8 }, age: 9)
  expect nudge.first_touch == Touch { tick: 32, jar: Seat { shelf: 0, column: 0 } }
  expect not nudge.bumps.has(32)

  // This one stops in the same place, under a unit from the glass, without being blocked.
  near_miss = on_monday(5, Pull { x: 77, y: 6 }, age: 9)
  expect near_miss.end() == nudge.end() and near_miss.first_touch is none
}

test "a flight that comes down on two lids at once touches the nearer jar" {
  (x, column) = each((826, 9), (834, 10))
  launch = Launch {
    from: Point { x, y: 850 },
    pull: Pull { x: 0, y: 0 },
    spring: menu.cheese_spring,
    body: menu.body(:curry, 10),
  }

  expect fly(Day.tuesday.layout(), launch).first_touch?.jar == Seat { shelf: 0, column }
}
