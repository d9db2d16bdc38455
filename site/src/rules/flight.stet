// A whole flight is worked out at the moment of release, in whole numbers. So it can't depend on
// the frame rate, the browser or the other leftovers, which are on other layers of the paper.
import json { Json }
import ./fridge { Bay, Block, Layout, Point, Seat, Shelf }
import ./menu { Age, Body, Food, Percent }

pub const ticks_per_second = 60
pub const longest_pull = 130

// This only makes sure that a flight ends. tools/flights checks that none takes seven seconds.
pub const longest_flight = 10 * ticks_per_second

// A leftover collides as a square that reaches this far from its middle.
pub const reach = 29

// Speeds and positions are kept in thousandths of a unit. Each tick has several steps, so that
// nothing can pass through a rack between two of them.
const fine = 1000
const steps_per_tick = 4
const gravity = 34
const slowest_bounce = 450
const slowest_slide = 60

// How far the pouch is drawn back from where it hangs.
pub type Offset = Int where -longest_pull <= it <= longest_pull
pub data Pull { x: Offset, y: Offset }

// The pull toward a point, which stops short if the point is out of reach.
pub fn Pull.toward(x: Int, y: Int) -> Pull {
  length = max((x * x + y * y).isqrt(), longest_pull)
  Pull { x: x * longest_pull / length, y: y * longest_pull / length }
}

pub fn Pull.length(self) -> Int { (@x * @x + @y * @y).isqrt() }

pub data Launch { from: Point, pull: Pull, spring: Percent, body: Body }

pub data Touch { tick: Int, jar: Seat }

// The path has a point for each tick, and the bumps are the ticks at which it hits something hard.
pub type Flight {
  pub readonly path: List<Point>,
  pub readonly bumps: List<Int>,
  // The first time that a jar gets in its way, however gently.
  pub readonly first_touch: Touch? = none,
}
  claim 1 <= @path.size <= longest_flight

// A saved report has poses, though none of them is in the air.
pub Flight is Json

pub fn Flight.end(self) -> Point { @path[@path.size - 1] }
pub fn Flight.shelf(self) -> Shelf { fridge.shelf_at(@end().y) }

pub fn fly(layout: Layout, launch: Launch) -> Flight {
  // What it touches is one of this fridge's jars, and it's still in the air at the time.
  claim if result.first_touch is some(touch) {
    layout.cell(touch.jar.shelf, touch.jar.column) == :jar and 1 <= touch.tick < result.path.size
  }

  obstacles = layout.obstacles()
  var motion = Motion(launch), path: List<Point> = [launch.from], bumps = List<Int>()
  var first_touch: Touch? = none
  while path.size < longest_flight and not motion.has_landed {
    invariant if motion.first_jar is some(jar) { layout.cell(jar.shelf, jar.column) == :jar }

    if motion.tick(obstacles, launch.body) { bumps.push(path.size) }
    if first_touch is none and motion.first_jar is some(jar) {
      first_touch = Touch { tick: path.size, jar }
    }

    path.push(Point { x: motion.x / fine, y: motion.y / fine })
  }

  Flight { path, bumps, first_touch }
}

type Motion {
  x: Int,
  y: Int,
  dx: Int,
  dy: Int,
  stuck_for: Int = 0,
  has_landed: Bool = false,
  first_jar: Seat? = none,
}

fn Motion.new(launch: Launch) -> Motion {
  force = launch.spring * launch.body.lightness
  Motion {
    x: launch.from.x * fine,
    y: launch.from.y * fine,
    dx: -launch.pull.x * force / 235,
    dy: -launch.pull.y * force / 235,
  }
}

// This and the two steps below return whether there was a bump.
fn Motion.tick(edit self, obstacles: [Block], body: Body) -> Bool {
  claim @first_jar == old @first_jar
    or (old @first_jar is none
      and @first_jar is not none
      and any block in obstacles { block.jar == @first_jar })

  if @stuck_for > 0 {
    @stuck_for -= 1
    return false
  }

  var has_bumped = false
  for _ in 0..steps_per_tick {
    @dy += gravity
    if @step_across(obstacles, body) { has_bumped = true }
    if @step_vertically(obstacles, body) { has_bumped = true }
    if @stuck_for > 0 or @has_landed { break }
  }

  has_bumped
}

fn Motion.step_across(edit self, obstacles: [Block], body: Body) -> Bool {
  claim has_noted(old @first_jar, @first_jar, obstacles, old @x + old @dx, old @y)

  if is_clear(obstacles, @x + @dx, @y) {
    @x += @dx
    return false
  }

  @note_jar(obstacles, @x + @dx, @y)
  is_hard = @dx.abs() > slowest_bounce
  if is_hard { @stuck_for = body.cling }
  @dx = -@dx * body.bounce / 100
  is_hard
}

fn Motion.step_vertically(edit self, obstacles: [Block], body: Body) -> Bool {
  claim has_noted(old @first_jar, @first_jar, obstacles, old @x, old @y + old @dy)

  if is_clear(obstacles, @x, @y + @dy) {
    @y += @dy
    return false
  }

  @note_jar(obstacles, @x, @y + @dy)
  (is_hard, is_falling) = (@dy.abs() > slowest_bounce, @dy > 0)
  @dx = @dx * body.slip / 100
  @dy = if is_hard { -@dy * body.bounce / 100 } else { 0 }
  if is_hard and not is_falling { @stuck_for = body.cling }
  if is_falling and not is_hard and @dx.abs() < slowest_slide { @has_landed = true }
  is_hard
}

// A step to `x` and `y` was blocked. It can come down on two lids at once, and notes the nearer.
fn Motion.note_jar(edit self, obstacles: [Block], x: Int, y: Int) {
  // Noting a jar changes nothing about how it moves.
  claim identical(self, Motion { ..old self, first_jar: @first_jar })
  claim has_noted(old @first_jar, @first_jar, obstacles, x, y)

  if @first_jar is not none { return }
  for block in obstacles {
    jar = block.jar else continue
    if not overlap(outline(x, y), block) { continue }
    if @first_jar is some(other) and distance_across(other, x) <= distance_across(jar, x) {
      continue
    }

    @first_jar = jar
  }
}

// The first jar is kept. Until there's one, a step notes a jar just if it would have run into it.
spec fn has_noted(was: Seat?, now: Seat?, obstacles: [Block], x: Int, y: Int) -> Bool {
  if was is not none { return now == was }
  if now is none {
    return every block in obstacles { block.jar is none or not runs_into(block, x, y) }
  }

  any block in obstacles { block.jar == now and runs_into(block, x, y) }
}

spec fn runs_into(block: Block, x: Int, y: Int) -> Bool {
  block.left - 29 < x / 1000 < block.right + 29 and block.top - 29 < y / 1000 < block.bottom + 29
}

fn distance_across(jar: Seat, x: Int) -> Int { (fridge.column_x(jar.column) * fine - x).abs() }

fn is_clear(obstacles: [Block], x: Int, y: Int) -> Bool {
  own = outline(x, y)
  if own.left < fridge.left_wall or own.right > fridge.right_wall { return false }
  if own.top < fridge.ceiling or own.bottom > fridge.floor { return false }
  not obstacles.any(block => overlap(own, block))
}

fn outline(x: Int, y: Int) -> Block {
  (across, down) = (x / fine, y / fine)
  Block { left: across - reach, top: down - reach, right: across + reach, bottom: down + reach }
}

fn overlap(a: Block, b: Block) -> Bool {
  a.top < b.bottom and a.bottom > b.top and a.left < b.right and a.right > b.left
}

// A day later, a catapult starts the same passenger off more slowly. Only a pull of a unit or two
// is so short that the difference can be rounded away.
pub proof fn a_day_makes_the_throw_slower(
  shelf: Shelf,
  bay: Bay,
  pull: Pull,
  thrower: Food,
  age: Age,
  passenger: Food,
  passenger_age: Age,
) {
  require age <= 15

  spec from = fridge.pouch(shelf, bay)
  spec body = menu.body(passenger, passenger_age)
  spec today = Motion(Launch { from, pull, spring: menu.spring(thrower, age), body })
  spec tomorrow = Motion(Launch { from, pull, spring: menu.spring(thrower, age + 1), body })
  claim if pull.x.abs() >= 3 { tomorrow.dx.abs() < today.dx.abs() }
  claim if pull.y.abs() >= 3 { tomorrow.dy.abs() < today.dy.abs() }

  // A day takes at least one point of spring, and no passenger has a lightness under 95.
  menu.a_day_makes_it_slacker_and_stickier(thrower, age)
  (weak, strong) = (menu.spring(thrower, age + 1), menu.spring(thrower, age))
  less_force_is_less_speed(pull.x, weak * body.lightness, strong * body.lightness)
  less_force_is_less_speed(pull.y, weak * body.lightness, strong * body.lightness)
}

proof fn less_force_is_less_speed(offset: Offset, weak: Int, strong: Int) {
  require 0 <= weak <= strong - 95
  claim if offset.abs() >= 3 {
    (-offset * weak / 235).abs() < (-offset * strong / 235).abs()
  }
}
