import ./calendar { Day }
import ./fixtures { curry, dumpling, noodles, trio }

const monday = Day.monday.layout()
const lob = Pull { x: 30, y: 85 }

fn land(edit crew: Crew) {
  for _ in 0..flight.longest_flight { crew.tick(monday) }
}

test "the young throw the old" {
  var crew = trio(0, 0, 0)
  crew.play(monday, noodles, :hook(4))
  crew.play(monday, dumpling, :load)
  crew.play(monday, dumpling, :fling(lob))
  expect crew.play(monday, dumpling, :rest) fails Refusal.in_the_air
  land(edit crew)
  expect crew.members.map(it => it.seat.shelf) == [0, 1, 0]
  expect crew.is_out_of_rank(dumpling) and not crew.is_out_of_rank(noodles)

  crew.play(monday, dumpling, :climb_down)
  expect not crew.is_out_of_rank(dumpling)
  expect crew.play(monday, dumpling, :climb_down) fails Refusal.on_the_floor
}

test "nobody is thrown by an elder, from another shelf, or without being loaded" {
  var crew = trio(1, 0, 0)
  crew.play(monday, dumpling, :hook(4))
  expect crew.play(monday, noodles, :load) fails Refusal.no_catapult
  expect crew.play(monday, curry, :load) fails Refusal.no_catapult
  expect crew.play(monday, curry, :fling(lob)) fails Refusal.not_loaded
}

test "only the youngest gets cheese, and only once all its elders are above it" {
  expect trio(2, 1, 0).is_stranded(noodles)
  expect not trio(2, 1, 0).is_stranded(dumpling)
  var crew = trio(1, 0, 0)
  expect crew.play(monday, noodles, :grab_cheese(4)) fails Refusal.not_stranded
}

test "the cheese is reeled in when an elder comes back down" {
  var crew = trio(1, 1, 0)
  crew.play(monday, noodles, :grab_cheese(4))
  expect crew.members[noodles].is_dangling()
  crew.play(monday, dumpling, :climb_down)
  expect crew.members[noodles].pose == :resting
}

test "the same pull gives the same flight, wherever the others are" (
  pull: Pull,
  bay: Bay,
  shelf: Shelf,
) {
  var first = trio(0, 0, 0), second = trio(shelf, 0, 0)
  second.play(monday, dumpling, :hook(2))
  var crews = [first, second]
  for edit crew in crews {
    crew.play(monday, noodles, :hook(bay))
    crew.play(monday, dumpling, :load)
    crew.play(monday, dumpling, :fling(pull))
  }

  expect crews[0].members[dumpling].pose == crews[1].members[dumpling].pose
}

type Rank = Int where 0 <= it < 3

test "whatever is played, a passenger has a catapult to itself, and only the stranded have cheese" (
  start: Shelf,
  steps: List<(Rank, Move, u8)>,
) {
  var crew = trio(start, start, 0)
  for (mover, move, ticks) in steps {
    _ = crew.play(monday, mover, move) catch _ { continue }
    for _ in 0..ticks { crew.tick(monday) }
    for rank, member in crew.members {
      neighbors = crew.members.filter(it => it.seat.shelf == member.seat.shelf)
      expect neighbors.count(it => it.pose is :hooked(_)) <= 1
      expect neighbors.count(it => it.is_dangling()) <= 1
      if member.pose is :loaded(bay) { expect crew.catapult_for(rank).map(it => it.1) == bay }
      if member.pose is :on_cheese(_) { expect crew.is_stranded(rank) }
    }
  }
}
