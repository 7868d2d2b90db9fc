// How a hull's outline decides its weight, and how the water drags on it.
import ./hull { Hull }
import ./spot { Spot }
import ./vector { Vector }

// An edge drags far more when it shoves water aside than when it slides along.
const shoving_drag = 14.0
const sliding_drag = 0.7

// The water under the paper resists spinning too, which keeps the turns wide enough to aim.
const spin_drag = 0.7

// A strip of water this many millimeters wide moves with the hull. Its weight also keeps the steps
// stable for a spiky hull, which has a lot of edge and little paper.
const clinging_water = 1.0

// Where a boat's center of mass is, and which way its bow points.
pub data Pose { position: Vector, heading: F64 }
pub Pose is vector

// Like `is_nil`, this lets in a NaN.
pub spec fn Pose.is_still_at(self, start: Pose) -> Bool {
  is_still(@position.x, start.position.x)
    and is_still(@position.y, start.position.y)
    and is_still(@heading, start.heading)
}

spec fn is_still(now: F64, was: F64) -> Bool { now == was or now.is_nan() }

// A velocity with its spin, or a force with its torque.
pub data Motion { linear: Vector = Vector {}, angular: F64 = 0.0 }
pub Motion is vector

pub spec fn Motion.is_nil(self) -> Bool { @linear.is_nil() and vector.is_nil(@angular) }

// `balance_point` is the center of mass on the sheet, and `outline` is measured from there.
pub data Body { outline: List<Vector>, balance_point: Vector, area: F64, mass: F64, inertia: F64 }

pub fn Pose.place(self, point: Vector) -> Vector { @position + point.turned(@heading) }

pub fn Body.new(paper: Hull) -> Body {
  claim result.outline.size == hull.spoke_count

  on_sheet = edges_of(paper.outline())
  area = on_sheet.sum(((a, b)) => a.cross(b) / 2.0)
  var balance_point = Vector {}
  for (a, b) in on_sheet { balance_point += (a + b) * (a.cross(b) / (6.0 * area)) }

  outline = paper.outline().map(corner => corner - balance_point)
  var mass = area, inertia = 0.0
  for (a, b) in edges_of(outline) {
    strip = clinging_water * a.distance_to(b)
    mass += strip
    inertia += (a.cross(b) / 12.0 + strip / 3.0) * (a.dot(a) + a.dot(b) + b.dot(b))
  }

  Body { outline, balance_point, area, mass, inertia }
}

pub fn edges_of(corners: [Vector]) -> List<(Vector, Vector)> {
  List.filled_by(corners.size, i => (corners[i], corners[(i + 1) % corners.size]))
}

// How far the furthest corner is from the center of mass.
pub fn Body.reach(self) -> F64 { @reach_from(Vector {}) }

pub fn Body.reach_from(self, point: Vector) -> F64 {
  @outline.map(corner => point.distance_to(corner)).max() else panic("a hull has corners")
}

// The longest distance across the hull.
pub fn Body.span(self) -> F64 {
  @outline.map(corner => @reach_from(corner)).max() else panic("a hull has corners")
}

// Where the hull's corners are in the tray.
pub fn Body.corners_at(self, pose: Pose) -> List<Spot> {
  claim result.size == @outline.size

  forward = Vector.toward(pose.heading)
  starboard = forward.quarter_turned()
  @outline.map(corner => Spot.nearest(pose.position + forward * corner.x + starboard * corner.y))
}

// The velocity and the drag are both as seen from the boat.
pub fn Body.drag(self, velocity: Motion) -> Motion {
  // Drag can't start a boat moving.
  claim if velocity.is_nil() { result.is_nil() }

  var total = Motion { angular: -spin_drag * @inertia * velocity.angular }
  for (a, b) in edges_of(@outline) {
    invariant if velocity.is_nil() { total.is_nil() }

    (middle, along) = ((a + b) / 2.0, (b - a).direction())
    moving = velocity.linear + middle.quarter_turned() * velocity.angular
    sliding = along * moving.dot(along)
    force = (sliding * sliding_drag + (moving - sliding) * shoving_drag) * -a.distance_to(b)
    total += Motion { linear: force, angular: middle.cross(force) }
  }

  total
}

pub fn Motion.turned(self, angle: F64) -> Motion {
  Motion { ..self, linear: @linear.turned(angle) }
}
