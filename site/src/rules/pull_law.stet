// The law that pull.stet is proved to follow, and why only differences in tension can move a boat.
import ./pull { corner_after }
import ./spot { Spot }

spec fn squared_distance(a: Spot, b: Spot) -> Int {
  (a.x - b.x) * (a.x - b.x) + (a.y - b.y) * (a.y - b.y)
}

// The force along x and y, and twice the torque, on a straight edge that has one tension.
spec fn on_edge(from: Spot, to: Spot, center: Spot, tension: Int) -> (Int, Int, Int) {
  (
    tension * (to.y - from.y),
    tension * (from.x - to.x),
    tension * (squared_distance(from, center) - squared_distance(to, center)),
  )
}

// An edge is pulled straight out from a clockwise hull, by its tension times its length, and the
// torque is that of this force at the edge's middle.
pub proof fn edge_is_pulled_outward(from: Spot, to: Spot, center: Spot, tension: Int) {
  spec pull = on_edge(from, to, center, tension)
  spec along = (to.x - from.x, to.y - from.y)
  spec twice_arm = (from.x + to.x - 2 * center.x, from.y + to.y - 2 * center.y)
  claim pull.0 * along.0 + pull.1 * along.1 == 0
  claim pull.0 * along.1 - pull.1 * along.0 == tension * squared_distance(from, to)
  claim pull.2 == twice_arm.0 * pull.1 - twice_arm.1 * pull.0
}

spec fn added(a: (Int, Int, Int), b: (Int, Int, Int)) -> (Int, Int, Int) {
  (a.0 + b.0, a.1 + b.1, a.2 + b.2)
}

// The sum of the pulls on a hull's first `count` edges.
pub spec fn first_edges(
  corners: [Spot],
  center: Spot,
  tensions: [Int],
  count: Int,
) -> (Int, Int, Int) {
  require 0 <= count <= corners.size and tensions.size == corners.size

  if count == 0 { return (0, 0, 0) }
  last = count - 1
  added(
    first_edges(corners, center, tensions, last),
    on_edge(corners[last], corner_after(corners, last), center, tensions[last]),
  )
}

// Raising the tension by the same amount all round a hull changes neither its thrust nor its turn.
pub proof fn only_differences_count(
  corners: [Spot],
  center: Spot,
  low: [Int],
  high: [Int],
  rise: Int,
) {
  require low.size == corners.size and high.size == corners.size
  require every i in 0..corners.size { high[i] == low[i] + rise }
  claim first_edges(corners, center, high, corners.size)
    == first_edges(corners, center, low, corners.size)

  if corners.size > 0 {
    rise_pulls_as_chord(corners, center, low, high, rise, corners.size)
  }
}

// A rise along some edges pulls as it would on the chord between their ends. Round a whole hull,
// that chord has no length.
proof fn rise_pulls_as_chord(
  corners: [Spot],
  center: Spot,
  low: [Int],
  high: [Int],
  rise: Int,
  count: Int,
) {
  require low.size == corners.size and high.size == corners.size
  require every i in 0..corners.size { high[i] == low[i] + rise }
  require corners.size > 0 and 0 <= count <= corners.size
  claim first_edges(corners, center, high, count)
    == added(first_edges(corners, center, low, count), on_chord(corners, center, rise, count))

  if count > 0 {
    rise_pulls_as_chord(corners, center, low, high, rise, count - 1)
  }
}

spec fn on_chord(corners: [Spot], center: Spot, tension: Int, count: Int) -> (Int, Int, Int) {
  require corners.size > 0 and 0 <= count <= corners.size

  on_edge(corners[0], corners[if count == corners.size { 0 } else { count }], center, tension)
}

pub proof fn even_tension_cancels(corners: [Spot], center: Spot, tensions: [Int], tension: Int) {
  require tensions.size == corners.size
  claim if tensions.all(each => each == tension) {
    first_edges(corners, center, tensions, corners.size) == (0, 0, 0)
  }

  if corners.size > 0 and tensions.all(each => each == tension) {
    even_pulls_as_chord(corners, center, tensions, tension, corners.size)
  }
}

proof fn even_pulls_as_chord(
  corners: [Spot],
  center: Spot,
  tensions: [Int],
  tension: Int,
  count: Int,
) {
  require tensions.size == corners.size and tensions.all(each => each == tension)
  require corners.size > 0 and 0 <= count <= corners.size
  claim first_edges(corners, center, tensions, count) == on_chord(corners, center, tension, count)

  if count > 0 {
    even_pulls_as_chord(corners, center, tensions, tension, count - 1)
  }
}
