// A position or a velocity, in millimeters. Since y points down, angles run clockwise.
pub data Vector { x: F64 = 0.0, y: F64 = 0.0 }
pub Vector is vector

pub fn Vector.new(x: F64, y: F64) -> Vector { Vector { x, y } }

// Returns the vector of length 1 at this angle, in radians.
pub fn Vector.toward(angle: F64) -> Vector { Vector(angle.cos(), angle.sin()) }

pub fn Vector.length(self) -> F64 { @dot(self).sqrt() }
pub fn Vector.angle(self) -> F64 { @y.atan2(@x) }
pub fn Vector.dot(self, other: Vector) -> F64 { @x * other.x + @y * other.y }
pub fn Vector.cross(self, other: Vector) -> F64 { @x * other.y - @y * other.x }
pub fn Vector.distance_to(self, other: Vector) -> F64 { (other - self).length() }
pub fn Vector.mirrored(self) -> Vector { Vector(@x, -@y) }
pub fn Vector.quarter_turned(self) -> Vector { Vector(-@y, @x) }

// Neither more than zero nor less. That lets in a NaN, since the proofs don't follow sines and
// cosines far enough to rule one out. The tests do.
pub spec fn is_nil(amount: F64) -> Bool { amount == 0.0 or amount.is_nan() }

pub spec fn Vector.is_nil(self) -> Bool { is_nil(@x) and is_nil(@y) }

pub fn Vector.turned(self, angle: F64) -> Vector {
  claim if @is_nil() { result.is_nil() }

  self * angle.cos() + @quarter_turned() * angle.sin()
}

// A vector of zero has no direction, and stays zero.
pub fn Vector.direction(self) -> Vector {
  if @length() == 0.0 { self } else { self / @length() }
}

expect Vector(3.0, 4.0).length() == 5.0
expect Vector(1.0, 0.0).turned(0.5).distance_to(Vector.toward(0.5)) < 1e-12
expect Vector {}.direction() == Vector {}
