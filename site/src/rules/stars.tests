import ./calendar { Day }
import ./flight { Pull }
import ./menu

test "every gold star can be caught from the shelf below it" {
  (day, shelf) = (each(Day.all), each(0..3))
  (star, body) = (day.stars()[shelf], menu.body(:dumpling, 4))
  launches = List.filled_by(9 * 19 * 3, i => flight.Launch {
    from: fridge.pouch(shelf, 1 + i % 9),
    pull: Pull.toward(i / 9 % 19 * 10 - 90, 80 + i / (9 * 19) * 15),
    spring: menu.spring(day.newcomer, 1),
    body,
  })

  expect launches.any(launch => {
    flight.fly(day.layout(), launch).path.any(point => point.distance(star) <= star_reach)
  })
}
