import ./course { Leg }
import ./helpers { entry, rigged }
import ./hull { Hull, astern }
import ./patterns { Pattern }
import ./race { Entry }

const berth = Pose { position: Vector(60.0, 181.0), heading: 0.0 }
const out_of_the_way = Harbor(0, 0, 1)

fn sailed(built: Entry, seconds: Int, soap: i32 = 0, home: Harbor = out_of_the_way) -> Boat {
  var boat = Boat(built.crew, built.design, berth, home), surface = Water.even(soap)
  for _ in 0..seconds * steps_per_second {
    boat.shed_soap(edit surface)
    surface.spread()
    boat.sail(surface)
  }

  boat
}

test "a notch in the middle of the stern drives any pattern straight ahead" {
  boat = sailed(entry(:coral, each(Pattern.all), 5), 3)
  expect boat.pose.position.x > 160.0
  expect boat.pose.position.y.is_near(181.0, 3.0)
}

test "a notch to port turns any pattern to starboard, and one to starboard turns it to port" {
  pattern = each(Pattern.all)
  turning_right = sailed(entry(:coral, pattern, 5, bearing: astern + 30), 3).pose
  turning_left = sailed(entry(:coral, pattern, 5, bearing: astern - 30), 3).pose
  expect turning_right.heading > 0.2 and turning_right.position.y > 195.0
  expect turning_left.heading < -0.2 and turning_left.position.y < 167.0
}

test "a boat with no soap stays exactly where it is, however soapy the water" {
  expect sailed(entry(:coral, :skiff, 0), 1, soap: each(0, 3_000, 10_000)).pose == berth
}

test "no boat moves in water that's full of soap" (built: Design) {
  expect sailed(Entry { crew: :coral, design: built }, 1, soap: 10_000).pose == berth
}

fn coasting_distance(pattern: Pattern) -> F64 {
  built = entry(:coral, pattern, 1)
  sailed(built, 4).pose.position.x - sailed(built, 2).pose.position.x
}

test "the patterns have the habits that they're said to" {
  expect Pattern.all.max_by(it => sailed(entry(:coral, it, 5), 4).speed()) == :dart
  expect Pattern.all.min_by(
    it => sailed(entry(:coral, it, 5, bearing: astern + 50), 3).pose.heading
  ) == :dart
  expect coasting_distance(:barge) > coasting_distance(:pip)
  expect sailed(entry(:coral, :fish, 5, bearing: astern + 60), 3).pose.heading
    > sailed(entry(:coral, :skiff, 5, bearing: astern + 60), 3).pose.heading
}

test "a lopsided hull curves, though its notch is in the middle" {
  var built = entry(:coral, :skiff, 5)
  built.design.hull.cut(Vector(20, 7), Vector(-16.5, 7), is_folded: false)
  expect sailed(built, 3).pose.heading.abs() > 0.2
}

test "a dab lasts two seconds" {
  built = entry(:coral, :skiff, 2)
  expect sailed(built, 3).has_soap() and not sailed(built, 4).has_soap()
}

test "a small hull docks in a harbor that a large one sails through" {
  home = Harbor(160, 181, 24)
  small = sailed(entry(:coral, :pip, 5), 4, home: home)
  expect small.is_docked and small.pose.position.x < 160.0
  large = sailed(entry(:coral, :barge, 5), 4, home: home)
  expect not large.is_docked and large.pose.position.x > 184.0
}

test "the smallest and the spikiest hulls sail steadily with all the soap that they can carry" {
  spike_gap = each(2, 30, 60, 99)
  spiky = Hull { reaches: List.filled_by(60, i => if (i + 1) % spike_gap == 0 { 320 } else { 70 }) }
  boat = sailed(rigged(:coral, spiky, [(340, 5), (360, 5), (400, 5)]), 3)
  expect boat.speed() < 200.0 and boat.velocity.angular.abs() < 5.0
}

// A pull of 1,000 on a millimeter of edge, half a millimeter to port of the center.
test "a pull keeps its direction and its lever arm when it becomes a force" {
  force = force_of(Pull { x: 100_000, twist: 10_000_000 })
  expect force.linear.distance_to(Vector(82, 0)) < 1e-9 and force.angular.is_near(41.0, 1e-9)
  expect force_of(Pull { y: -100_000 }).linear.distance_to(Vector(0, -82)) < 1e-9
}

fn moving(paper: Hull, heading: u8, x: i8, y: i8, spin: i8) -> Boat {
  start = Pose { ..berth, heading: F64(heading) }
  var boat = Boat(:coral, Design { hull: paper, notches: [] }, start, out_of_the_way)
  boat.velocity = Motion { linear: Vector(F64(x), F64(y)), angular: F64(spin) / 20.0 }
  boat
}

fn energy_of(boat: Boat) -> F64 {
  (speed, spin) = (boat.speed(), boat.velocity.angular)
  (boat.body.mass * speed * speed + boat.body.inertia * spin * spin) / 2.0
}

test "in even water, a boat that's moving only slows down" (
  paper: Hull,
  heading: u8,
  x: i8,
  y: i8,
  spin: i8,
  soap: u16,
) {
  var boat = moving(paper, heading, x, y, spin)
  surface = Water.even(soap)
  for _ in 0..10 {
    before = energy_of(boat)
    boat.sail(surface)
    expect energy_of(boat) <= 0.999 * before
  }
}

test "a bump never gives a boat energy" (
  paper: Hull,
  x: i8,
  y: i8,
  spin: i8,
  spoke: u8,
  angle: u8,
) {
  var boat = moving(paper, 0, x, y, spin)
  (before, corner) = (energy_of(boat), boat.corners()[spoke % 60].vector())
  boat.bump(Contact { point: corner, outward: Vector.toward(F64(angle)), depth: 1.0 })
  expect energy_of(boat) <= before * (1.0 + 1e-12)
}

test "a boat that's wedged stays where it was, and loses its speed" {
  ducks = [-1.0, 1.0].map(side => Disc(70, 181.0 + 51.0 * side, 20))
  course = Course { legs: List.filled(3, Leg { berth, harbor: out_of_the_way }), ducks }
  var boat = moving(Hull.uncut(), 0, 0, 0, 0)
  boat.velocity.linear.x = 300.0
  expect boat.take_step(Water.even(0), course, []).is_any
  expect boat.pose == berth and boat.velocity == Motion {}
}

expect moving(Hull.uncut(), 0, 0, 0, 0).fender().disc.radius.is_near(32.0, 0.1)
