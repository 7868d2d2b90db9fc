// The water's surface pulls outward on every edge of a hull, by its tension there times the edge's
// length. What's left when those pulls are added up is all that drives a boat or steers it.
import ./pull_law { first_edges }
import ./spot { Spot }
import ./water { Water }

// An edge is pulled by the open water this many millimeters away, and not by what's under the
// paper.
const meniscus_width = 2.5

// `x` and `y` are the force, in tension times ticks. `twist` is twice the clockwise torque, which
// keeps it a whole number.
pub data Pull { x: Int = 0, y: Int = 0, twist: Int = 0 }

// Adds up the water's pull on a hull whose corners run clockwise round `center`.
pub fn on_hull(surface: Water, corners: [Spot], center: Spot) -> Pull {
  // Evenly soapy water gives no push and no turn, whatever the hull's shape.
  claim if surface.is_even() { result == Pull {} }

  // Nor does water that's only even round the hull, as it is in the middle of a wake.
  claim if is_even_round(surface, corners) { result == Pull {} }

  // On any water, it's the sum of the pulls on the edges and nothing more.
  claim (result.x, result.y, result.twist)
    == first_edges(corners, center, tensions_round(surface, corners), corners.size)

  tensions = tensions_round(surface, corners)
  proof pull_law.even_tension_cancels(corners, center, tensions, tensions.first() else 0)
  total(corners, center, tensions)
}

pub spec fn is_even_round(surface: Water, corners: [Spot]) -> Bool {
  tensions = tensions_round(surface, corners)
  every tension in tensions { tension == tensions[0] }
}

fn tensions_round(surface: Water, corners: [Spot]) -> List<Int> {
  claim result.size == corners.size
  claim every edge, tension in result { tension == tension_on_edge(surface, corners, edge) }

  List.filled_by(corners.size, edge => tension_on_edge(surface, corners, edge))
}

// Returns the tension just off the middle of the edge that starts at this corner.
pub fn tension_on_edge(surface: Water, corners: [Spot], edge: Int) -> Int {
  (from, to) = (corners[edge].vector(), corner_after(corners, edge).vector())
  outward = (from - to).quarter_turned().direction()
  surface.tension_at(Spot.nearest((from + to) / 2.0 + outward * meniscus_width))
}

pub fn corner_after(corners: [Spot], i: Int) -> Spot {
  corners[if i + 1 == corners.size { 0 } else { i + 1 }]
}

fn total(corners: [Spot], center: Spot, tensions: [Int]) -> Pull {
  require tensions.size == corners.size
  claim (result.x, result.y, result.twist) == first_edges(corners, center, tensions, corners.size)

  var sum = Pull {}
  for i, tension in tensions {
    invariant (sum.x, sum.y, sum.twist) == first_edges(corners, center, tensions, i)

    (from, to) = (corners[i], corner_after(corners, i))
    sum.x += tension * (to.y - from.y)
    sum.y += tension * (from.x - to.x)
    sum.twist += tension * (from.squared_distance_to(center) - to.squared_distance_to(center))
  }

  sum
}
