import ../rules/fixtures { curry, dumpling, noodles, trio }
import ../rules/flight { Pull }

test "there are ten footsteps, and only a landing that's in rank is cheered" {
  passenger = each(curry, dumpling)
  var night = Night(:monday, trio(0, 0, 0)), cues = List<Cue>()
  night.play(noodles, :hook(4))
  night.play(passenger, :load)
  night.play(passenger, :fling(Pull { x: 30, y: 88 }))
  while not night.is_over() { cues += tick(edit night) }
  expect cues[0] is :bump(_)
  expect cues.count(cue => cue is :footstep(_)) == 10
  expect cues.any(cue => cue is :promoted(_)) == (passenger == curry)
  expect cues.has(:outranked) == (passenger == dumpling)
  expect not cues.any(cue => cue is :clatter(_))
}

test "each clatter is cued once, on the tick that the timer drops" {
  var night = Night(:monday, trio(0, 0, 0)), columns = List<Int>()
  fixtures.fling(edit night, noodles, curry, Pull { x: 110, y: 0 })
  fixtures.fling(edit night, noodles, dumpling, Pull { x: each(-104, -120), y: 0 })
  while not night.is_over() {
    left = copy night.clock.left
    heard = tick(edit night).filter_map(cue => if cue is :clatter(made) { made } else { none })
    expect left - night.clock.left == 1 + 300 * heard.size
    for clatter in heard { columns.push(clatter.jar.column) }
  }

  expect columns.sorted() == [0, 10]
}
