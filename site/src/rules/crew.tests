import ./calendar { Day }
import ./fixtures { curry, dumpling, dumpling_lob, noodles, trio }
import ./menu { Age, Food }

const monday = Day.monday.layout()

fn land(edit crew: Crew) {
  for _ in 0..flight.longest_flight { crew.tick(monday) }
}

test "the young throw the old" {
  var crew = trio(0, 0, 0)
  crew.play(monday, noodles, :hook(4))
  crew.play(monday, dumpling, :load)
  crew.play(monday, dumpling, :fling(dumpling_lob))
  expect crew.play(monday, dumpling, :rest) fails Refusal.in_the_air
  land(edit crew)
  expect crew.members.map(it => it.seat.shelf) == [0, 1, 0]
  expect crew.is_out_of_rank(dumpling) and not crew.is_out_of_rank(noodles)

  crew.play(monday, dumpling, :climb_down)
  expect not crew.is_out_of_rank(dumpling)
  expect crew.play(monday, dumpling, :climb_down) fails Refusal.on_the_floor
}

test "nobody is thrown by an elder, from another shelf, or without being loaded" {
  var crew = trio(1, 0, 0)
  crew.play(monday, dumpling, :hook(4))
  expect crew.play(monday, noodles, :load) fails Refusal.no_catapult
  expect crew.play(monday, curry, :load) fails Refusal.no_catapult
  expect crew.play(monday, curry, :fling(dumpling_lob)) fails Refusal.not_loaded
}

test "only the youngest gets cheese, and only once all its elders are above it" {
  expect trio(2, 1, 0).is_stranded(noodles)
  expect not trio(2, 1, 0).is_stranded(dumpling)
  var crew = trio(1, 0, 0)
  expect crew.play(monday, noodles, :grab_cheese(4)) fails Refusal.not_stranded
}

test "the cheese is reeled in when an elder comes back down" {
  var crew = trio(1, 1, 0)
  crew.play(monday, noodles, :grab_cheese(4))
  expect crew.members[noodles].is_dangling()
  crew.play(monday, dumpling, :climb_down)
  expect crew.members[noodles].pose == :resting
}

test "the same pull gives the same flight, wherever the others are" (
  pull: Pull,
  bay: Bay,
  shelf: Shelf,
) {
  var first = trio(0, 0, 0), second = trio(shelf, 0, 0)
  second.play(monday, dumpling, :hook(2))
  var crews = [first, second]
  for edit crew in crews {
    crew.play(monday, noodles, :hook(bay))
    crew.play(monday, dumpling, :load)
    crew.play(monday, dumpling, :fling(pull))
  }

  expect crews[0].members[dumpling].pose == crews[1].members[dumpling].pose
}

// The flight of a curry that's thrown straight from the floor, as a player would throw it.
fn thrown(thrower: Food, thrower_age: Age, age: Age, bay: Bay, pull: Pull) -> Flight {
  var pair = Crew()
  pair.join(Leftover { food: :curry, age, seat: Seat { shelf: 0, column: 1 } })
  pair.join(Leftover { food: thrower, age: thrower_age, seat: Seat { shelf: 0, column: 2 } })
  pair.play(monday, 1, :hook(bay))
  pair.play(monday, 0, :load)
  pair.play(monday, 0, :fling(pull))
  :flying(course, _) = pair.members[0].pose else panic("it wasn't flung")
  course
}

fn height(course: Flight) -> Int {
  course.path.map(point => course.path[0].y - point.y).max() else panic("no path")
}

test "each day, a catapult throws the same passenger less high" {
  (thrower, age, pull) = (each(Food.all[1..]), each(1..14), Pull { x: 0, y: 110 })
  expect height(thrown(thrower, age + 1, 15, 5, pull)) < height(thrown(thrower, age, 15, 5, pull))
}

// By hand: a spring of 104 or 69 starts it at 4.624 or 3.068 units a step, and gravity is 0.034.
// So it rises by 312.1 or 136.9, and a path's points are rounded upward.
test "fresh noodles throw the curry 313 high, and week-old ones 137" {
  expect [1, 7].map(age => height(thrown(:noodles, age, 9, 5, Pull { x: 0, y: 110 }))) == [313, 137]
}

test "each day, a passenger sticks under a rack for a tick longer" {
  age = each(2..15)
  (today, tomorrow) = (
    thrown(:noodles, 1, age, 1, Pull { x: 0, y: 130 }),
    thrown(:noodles, 1, age + 1, 1, Pull { x: 0, y: 130 }),
  )

  expect ticks_stuck(tomorrow) == ticks_stuck(today) + 1
}

fn ticks_stuck(course: Flight) -> Int {
  course.path.count(point => point == course.path[course.bumps[0]])
}

type Rank = Int where 0 <= it < 3

test "whatever is played, a passenger has a catapult to itself, and only the stranded have cheese" (
  start: Shelf,
  steps: List<(Rank, Move, u8)>,
) {
  var crew = trio(start, start, 0)
  for (mover, move, ticks) in steps {
    _ = crew.play(monday, mover, move) catch _ { continue }
    for _ in 0..ticks { crew.tick(monday) }
    for rank, member in crew.members {
      neighbors = crew.members.filter(it => it.seat.shelf == member.seat.shelf)
      expect neighbors.count(it => it.pose is :hooked(_)) <= 1
      expect neighbors.count(it => it.is_dangling()) <= 1
      if member.pose is :loaded(bay) { expect crew.catapult_for(rank).map(it => it.1) == bay }
      if member.pose is :on_cheese(_) { expect crew.is_stranded(rank) }
    }
  }
}
