// What's on the menu, and what age does to it.

// In days. Last night's dinner is one day old.
pub type Age = Int where it >= 1
pub type Percent = Int where 0 <= it <= 150

// Spring and bounce are those of a fresh helping. All three figures are percentages.
pub table Food | label: Str | spring: Percent | bounce: Percent | lightness: Percent | title: Str {
  curry        | "curry"    | 90              | 40              | 95                 | "Maharaja of Mold"
  dumpling     | "dumpling" | 96              | 48              | 100                | "Dowager Dumpling"
  noodles      | "noodles"  | 104             | 44              | 100                | "Grand Old Tangle"
  jelly        | "jelly"    | 114             | 60              | 100                | "Duke of Wobble"
  pizza        | "pizza"    | 104             | 44              | 103                | "Upper Crust"
  sausage      | "sausage"  | 108             | 54              | 97                 | "Baron Banger"
  pancakes     | "pancakes" | 104             | 46              | 98                 | "Lord High Stack"
  maki         | "maki"     | 106             | 50              | 102                | "Honorable Roll"
  mochi        | "mochi"    | 118             | 58              | 104                | "Little Empress"
}

// The string of cheese is always fresh.
pub const cheese_spring: Percent = 96

// The percentage of its spring that a food has left.
table vigor(age: Age) -> Percent {
  1      => 100
  2      => 92
  3      => 85
  4      => 79
  5      => 74
  6      => 70
  7..=16 => 81 - 2 * age
  else   => 48
}

// How hard a food throws when it's the catapult.
pub fn spring(food: Food, age: Age) -> Percent { food.spring * vigor(age) / 100 }

table fresh_throws(food: Food) -> Int {
  :noodles or :pancakes => 6
  :jelly or :mochi      => 4
  _                     => 5
}

// How many throws it has at the start of a night.
pub fn throws(food: Food, age: Age) -> Int {
  claim 2 <= result <= 6

  max(fresh_throws(food) - (age - 1), 2)
}

// How a food behaves when it's the passenger.
pub data Body {
  lightness: Percent,
  // How much of its speed into a surface comes back.
  bounce: Percent,
  // How much of its speed along a surface outlasts a touch.
  slip: Percent,
  // For how many ticks it sticks to a wall or a ceiling.
  cling: Int where 0 <= it <= 20,
}

pub fn body(food: Food, age: Age) -> Body {
  days = min(age, 20)
  Body {
    lightness: food.lightness,
    bounce: food.bounce * 3 / (days + 2),
    slip: 70 - 3 * days,
    cling: days - 1,
  }
}

// Nothing gets past 15 days in a week's play.
pub proof fn a_day_makes_it_slacker_and_stickier(food: Food, age: Age) {
  require age <= 15
  claim spring(food, age + 1) < spring(food, age)
  claim body(food, age + 1).slip < body(food, age).slip
  claim body(food, age + 1).cling > body(food, age).cling
  claim body(food, age + 1).bounce <= body(food, age).bounce
}

expect spring(:noodles, 1) == 104 and spring(:noodles, 7) == 69
expect body(:curry, 9) == Body { lightness: 95, bounce: 10, slip: 43, cling: 8 }
