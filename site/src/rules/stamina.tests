import ./calendar { Day }
import ./fixtures { idle_until }
import ./night { Night }

fn throws(night: Night) -> List<Int> { night.stamina.map(it => it.throws) }

test "a night's throws go by food and age" {
  expect [Day.monday, :tuesday, :sunday].map(day => throws(idle_until(day).night))
    == [[2, 2, 6], [2, 2, 5, 4], [2, 2, 2, 2, 2, 2, 4, 4, 4]]
  expect Day.all.map(day => throws(idle_until(day).night).last()) == [6, 4, 5, 5, 6, 5, 4]
}
