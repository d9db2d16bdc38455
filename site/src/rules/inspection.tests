import ./fixtures { dumpling, noodles, trio }

fn fates(crew: Crew) -> List<Fate> { judge(crew).map(verdict => verdict.fate) }

fn report_on(crew: Crew) -> Report {
  Report { day: :monday, verdicts: judge(crew), spare_seconds: 20 }
}

expect fates(Crew()).is_empty()
expect fates(trio(1, 1, 1)) == [:kept, :kept, :kept]
expect fates(trio(3, 3, 0)) == [:crowned, :rosette, :kept]
expect fates(trio(2, 3, 3)) == [:kept, :out_of_rank, :out_of_rank]
expect fates(trio(3, 1, 2)) == [:crowned, :kept, :out_of_rank]

test "a passenger is dangling, but its catapult isn't" {
  var crew = trio(3, 3, 3)
  crew.play(Day.monday.layout(), noodles, :hook(4))
  crew.play(Day.monday.layout(), dumpling, :load)
  expect fates(crew) == [:crowned, :dangling, :rosette]
}

test "points are ten times age times shelves climbed, with extra for a crown or a sweep" {
  expect report_on(trio(0, 0, 0)).points() == 0
  expect report_on(trio(2, 3, 1)).points() == 180 + 0 + 10
  expect report_on(trio(3, 3, 2)).points() == 520 + 120 + 20
  expect report_on(trio(3, 3, 3)).points() == 520 + 120 + 30 + 300 + 100
}
