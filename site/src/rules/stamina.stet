// How many throws a leftover has left tonight.

pub type Stamina { pub readonly full: Int, pub readonly throws: Int }
  // Nobody has more throws than it started the night with.
  claim 0 <= @throws <= @full and @full >= 2

pub fn Stamina.new(throws: Int) -> Stamina {
  require throws >= 2

  Stamina { full: throws, throws }
}
