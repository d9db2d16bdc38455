import ../rules/fixtures { curry, dumpling, noodles, trio }

fn dragged(night: Night, rank: Size, x: Int, y: Int) -> Move? {
  from = night.crew.members[rank].position()
  var grip = grab(night.crew, from) else panic("nothing is there")
  expect grip.rank == rank
  grip.drag(Point { x: from.x + 50, y: from.y })
  grip.drag(Point { x, y })
  grip.move(night)
}

expect grab(trio(0, 0, 0), Point { x: 470, y: 500 }) is none
expect tap(Night(:monday, trio(0, 0, 0)), noodles) == :hook(6)
expect tap(Night(:monday, trio(1, 1, 0)), noodles) == :grab_cheese(6)
expect tap(Night(:monday, trio(0, 1, 0)), dumpling) == :climb_down
expect dragged(Night(:monday, trio(1, 1, 0)), noodles, 310, 800) == :grab_cheese(3)
expect dragged(Night(:monday, trio(1, 1, 0)), curry, 310, 900) == :climb_down

test "drags hook, load and fling, and a pull that comes back does nothing" {
  var night = Night(:monday, trio(0, 0, 0))
  expect dragged(night, noodles, 400, 850) == :hook(4)
  expect dragged(night, noodles, -500, -500) == :hook(1)
  night.play(noodles, :hook(4))
  expect tap(night, dumpling) == :load and tap(night, noodles) == :rest
  expect dragged(night, dumpling, 420, 860) == :load
  expect dragged(night, dumpling, 630, 860) == :hook(7)
  night.play(curry, :load)
  expect dragged(night, curry, 420, 940) == :fling(Pull { x: 30, y: 90 })
  expect dragged(night, curry, 395, 855) is none
  expect dragged(night, noodles, 550, 850) == :hook(6)
  expect tap(night, curry) == :rest
}

test "a passenger can be pulled by its tab, which takes no grip from those seated" {
  var night = Night(:monday, trio(0, 0, 0))
  (bay, tab_x) = each((3, 221), (6, 639))
  night.play(noodles, :hook(bay))
  night.play(curry, :load)
  var grip = grab(night.crew, Point { x: tab_x, y: 880 }) else panic("nothing is there")
  grip.drag(Point { x: tab_x + 30, y: 970 })
  expect grip.rank == curry and grip.move(night) == :fling(Pull { x: 30, y: 90 })
  expect grab(night.crew, Point { x: 230, y: 915 })?.rank == dumpling
}
