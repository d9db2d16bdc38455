import ./calendar { Day }
import ./fixtures {
  after_duds, curry, curry_lob, dumpling, dumpling_lob, fling, land, noodles, pass, throw_duds,
  throws,
}
import ./flight { Pull }
import ./menu

test "every gold star can be caught from the shelf below it" {
  (day, shelf) = (each(Day.all), each(0..3))
  (star, body) = (day.stars()[shelf], menu.body(:dumpling, 4))
  launches = List.filled_by(9 * 19 * 3, i => flight.Launch {
    from: fridge.pouch(shelf, 1 + i % 9),
    pull: Pull.toward(i / 9 % 19 * 10 - 90, 80 + i / (9 * 19) * 15),
    spring: menu.spring(day.newcomer, 1),
    body,
  })

  expect launches.any(launch => {
    flight.fly(day.layout(), launch).path.any(point => point.distance(star) <= star_reach)
  })
}

const through_a_star = Pull { x: 35, y: 115 }

fn pass_until_a_star(edit night: Night) {
  caught = night.stars_caught()
  while night.stars_caught() == caught {
    expect night.crew.members.any(member => member.is_flying())
    night.tick()
  }
}

test "a star ends a limp spell with one throw, and no more come later" {
  var night = after_duds(5)
  fling(edit night, noodles, curry, through_a_star)
  expect throws(night) == [2, 2, 0]
  pass_until_a_star(edit night)
  expect throws(night) == [2, 2, 1] and night.crew.members[noodles].pose == :resting
  night.play(noodles, :hook(5))
  pass(edit night, 15 * 60)
  expect throws(night) == [2, 2, 1] and night.crew.members[curry].seat.shelf == 2
}

test "a star gives back the first throw, and a free fling's star gives none over the six" {
  var night = after_duds(0)
  is_free = each(false, true)
  if is_free { night.call_footsteps() }
  fling(edit night, noodles, curry, through_a_star)
  expect throws(night) == [2, 2, if is_free { 6 } else { 5 }]
  pass_until_a_star(edit night)
  expect throws(night) == [2, 2, 6] and night.crew.members[noodles].pose == :hooked(5)
}

test "a star's throw goes to whoever threw the catcher, and not to whoever is hooked by then" {
  var night = after_duds(2)
  throw_duds(edit night, dumpling, 1)
  fling(edit night, noodles, curry, through_a_star)
  night.play(dumpling, :hook(2))
  pass_until_a_star(edit night)
  expect throws(night) == [2, 1, 4]
}

test "a star caught off the cheese counts, but gives nobody a throw" {
  var night = after_duds(1)
  fling(edit night, noodles, curry, curry_lob, bay: 4)
  land(edit night)
  fling(edit night, noodles, dumpling, dumpling_lob, bay: 4)
  land(edit night)
  night.play(noodles, :grab_cheese(5))
  night.play(noodles, :fling(Pull { x: -40, y: 85 }))
  land(edit night)
  expect night.stars_caught() == 1 and throws(night) == [2, 2, 3]
}
