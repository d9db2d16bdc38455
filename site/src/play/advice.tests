import ../rules/fixtures { dumpling, noodles, trio }
import ../rules/night { Night }
import ./gesture

expect advise(trio(0, 1, 0)).text
  == "Out of rank! Send its elders up, or tap the dumpling to climb down."

expect advise(trio(3, 3, 3)) == Advice { text: "Everyone's on top. Act natural." }

test "tapping whoever is pointed at readies the eldest of the lowest for a fling" {
  (first, second, third) = (each(0..=3), each(0..=3), each(0..3))
  if not (first >= second >= third) { return }
  var night = Night(:monday, trio(first, second, third))
  expected = if first == third { 0 } else if second == third { dumpling } else { noodles }
  for _ in 0..(if expected == noodles { 1 } else { 2 }) {
    rank = advise(night.crew).rank else panic("nobody is pointed at")
    night.play(rank, gesture.tap(night, rank))
  }

  expect night.crew.members[expected].is_dangling()
}
