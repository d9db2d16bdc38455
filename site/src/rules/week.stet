// A whole game: seven nights, and the reports on those that are over.
import ./calendar { Day }
import ./crew { Crew }
import ./fridge { Seat }
import ./inspection { Report }
import ./leftover { Leftover }
import ./night { Night }

pub type Week { pub night: Night, pub readonly reports: List<Report> }
  // No night's points are counted twice.
  claim every later in 0..@reports.size {
    every earlier in 0..later { @reports[earlier].day != @reports[later].day }
  }

pub fn Week.new() -> Week {
  var founders = Crew()
  founders.join(Leftover { food: :curry, age: 9, seat: Seat { shelf: 0, column: 3 } })
  founders.join(Leftover { food: :dumpling, age: 4, seat: Seat { shelf: 0, column: 5 } })
  founders.join(Leftover { food: Day.monday.newcomer, age: 1, seat: Seat { shelf: 0, column: 7 } })
  Week { night: Night(:monday, founders), reports: [] }
}

pub fn Week.score(self) -> Int { @reports.sum(report => report.points()) }
pub fn Week.crowned(self) -> List<Leftover> { @reports.flat_map(report => report.crowned()) }

// The report on this night, once the door has opened.
pub fn Week.report(self) -> Report? { @reports.first_where(report => report.day == @night.day) }

pub fn Week.file_report(edit self) {
  // The hand comes just once, when the night is over, and judges the crew as it then is.
  claim if @night.is_over() and old @report() is none {
    @report() is some(filed) and filed.verdicts == inspection.judge(@night.crew)
  } else {
    @reports == old @reports
  }

  if @night.is_over() and @report() is none { @reports.push(inspection.inspect(@night)) }
}

// There's no next day after Sunday, or if nobody is left to welcome a newcomer.
pub fn Week.next_day(self) -> Day? {
  report = try @report()
  if report.survivors().is_empty() { none } else { report.day.next() }
}

pub fn Week.begin_next_night(edit self) {
  // The report's survivors come back a day older, with just one fresh newcomer.
  claim if old @next_day() is some(day) and old @report() is some(report) {
    (survivors, members) = (report.survivors(), @night.crew.members)
    @night.day == day
      and members.size == survivors.size + 1
      and members[survivors.size].food == day.newcomer
      and members[survivors.size].age == 1
      and every rank, survivor in survivors {
        members[rank].food == survivor.food and members[rank].age == survivor.age + 1
      }
  }

  claim if old @next_day() is none { identical(self, old self) } else { @night.is_untouched() }

  (some(day), some(report)) = (@next_day(), @report()) else return
  @night = Night(day, restock(day, report.survivors()))
}

// The hand moves the racks, so the survivors are shoved down to the floor beside the newcomer.
fn restock(day: Day, elders: [Leftover]) -> Crew {
  claim result.members.size == elders.size + 1 and result.members[elders.size].age == 1
  claim every member in result.members { member.seat.shelf == 0 and member.pose is :resting }
  claim every rank in 0..elders.size {
    result.members[rank].food == elders[rank].food
      and result.members[rank].age == elders[rank].age + 1
  }

  seats = day.layout().seats(0).map(column => Seat { shelf: 0, column })
  first = (seats.size - elders.size - 1) / 2
  var next = Crew()
  for rank, elder in elders {
    // allow(slow-guard): A crew has nine members at most.
    next.join(Leftover { ..elder, age: elder.age + 1, seat: seats[first + rank], pose: :resting })
  }

  // allow(slow-guard): As above.
  next.join(Leftover { food: day.newcomer, age: 1, seat: seats[first + elders.size] })
  next
}

pub table standing(score: Int) -> Str {
  0..=999     => "Compost Heap"
  1000..=2999 => "Passed the Sniff Test"
  3000..=4999 => "Well Preserved"
  5000..=6999 => "Vintage Reserve"
  else        => "Legend of the Cold Chain"
}
