// The rules about forces and harbors use whole numbers, so that they hold exactly.
import ./vector { Vector }

pub const ticks_per_mm = 100

// A place or an offset, in ticks.
pub data Spot { x: Int, y: Int }

pub fn Spot.nearest(point: Vector) -> Spot {
  ticks = point * F64(ticks_per_mm)
  Spot { x: ticks.x.round().to_int_clamped(), y: ticks.y.round().to_int_clamped() }
}

pub fn Spot.vector(self) -> Vector { Vector(F64(@x), F64(@y)) / F64(ticks_per_mm) }

pub fn Spot.squared_distance_to(self, other: Spot) -> Int {
  (@x - other.x) * (@x - other.x) + (@y - other.y) * (@y - other.y)
}

expect Spot.nearest(Vector(1.234, -0.006)) == Spot { x: 123, y: -1 }
expect Spot { x: 1, y: 2 }.squared_distance_to(Spot { x: 4, y: 6 }) == 25
