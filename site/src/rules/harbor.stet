// A harbor is a ring of buoys.
import ./spot { Spot, ticks_per_mm }

pub data Harbor { center: Spot, radius: Int }

// The arguments are in millimeters.
pub fn Harbor.new(x: Int, y: Int, radius: Int) -> Harbor {
  Harbor {
    center: Spot { x: x * ticks_per_mm, y: y * ticks_per_mm },
    radius: radius * ticks_per_mm,
  }
}

pub fn Harbor.radius_mm(self) -> F64 { F64(@radius) / F64(ticks_per_mm) }

// Whether the point (x / scale, y / scale) is inside the ring, or on it.
pub spec fn Harbor.covers(self, x: Int, y: Int, scale: Int) -> Bool {
  squared(x - scale * @center.x) + squared(y - scale * @center.y) <= squared(scale * @radius)
}

spec fn squared(n: Int) -> Int { n * n }

pub fn Harbor.holds(self, corners: [Spot]) -> Bool {
  claim result == (every corner in corners { @covers(corner.x, corner.y, 1) })

  corners.all(corner => corner.squared_distance_to(@center) <= @radius * @radius)
}

// Testing the corners is enough, since a harbor that covers two points covers every point between
// them. That gives the hull's edges, and then the paper between the edges.
pub proof fn covers_all_between(
  harbor: Harbor,
  a: Spot,
  b: Spot,
  scale: Int,
  of_a: Int,
  of_b: Int,
) {
  require of_a >= 0 and of_b >= 0
  require harbor.covers(a.x, a.y, scale) and harbor.covers(b.x, b.y, scale)
  claim harbor.covers(of_a * a.x + of_b * b.x, of_a * a.y + of_b * b.y, (of_a + of_b) * scale)

  (x, y) = (scale * harbor.center.x, scale * harbor.center.y)
  disc_is_convex(a.x - x, a.y - y, b.x - x, b.y - y, scale * harbor.radius, of_a, of_b)
}

// A blend of two points is never further from the center than both of them.
proof fn disc_is_convex(x1: Int, y1: Int, x2: Int, y2: Int, radius: Int, p: Int, q: Int) {
  require p >= 0 and q >= 0
  require squared(x1) + squared(y1) <= squared(radius)
  require squared(x2) + squared(y2) <= squared(radius)
  claim squared(p * x1 + q * x2) + squared(p * y1 + q * y2) <= squared((p + q) * radius)

  weighted = p * (squared(x1) + squared(y1)) + q * (squared(x2) + squared(y2))
  apart = p * q * (squared(x1 - x2) + squared(y1 - y2))
  prove squared(p * x1 + q * x2) + squared(p * y1 + q * y2) == (p + q) * weighted - apart
  prove apart >= 0
  prove weighted <= (p + q) * squared(radius)
}

test "one corner that's a hair outside is too many" {
  harbor = Harbor(100, 50, 5)
  on_the_ring = Spot { x: 10_300, y: 5_400 }
  expect harbor.holds([harbor.center, on_the_ring])
  expect not harbor.holds([harbor.center, on_the_ring, Spot { x: 10_300, y: 5_401 }])
}
