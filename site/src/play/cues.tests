import ../rules/fixtures { curry, dumpling, noodles, trio }
import ../rules/flight { Pull }

test "there are ten footsteps, and only a landing that's in rank is cheered" {
  passenger = each(curry, dumpling)
  var night = Night(:monday, trio(0, 0, 0)), cues = List<Cue>()
  night.play(noodles, :hook(4))
  night.play(passenger, :load)
  night.play(passenger, :fling(Pull { x: 30, y: 88 }))
  while not night.is_over() { cues += tick(edit night) }
  expect cues[0] is :bump(_)
  expect cues.count(cue => cue is :footstep(_)) == 10
  expect cues.any(cue => cue is :promoted(_)) == (passenger == curry)
  expect cues.has(:outranked) == (passenger == dumpling)
}
