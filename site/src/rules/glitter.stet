// Specks that float on the water and flee from soap, as pepper does. They only show what the
// surface is doing, and have no effect on the boats.
import random
import ./film { tray_height, tray_width }
import ./spot { Spot }
import ./vector { Vector }
import ./water { Water }

const speck_count = 450

// A speck compares the tensions this many millimeters to either side of it.
const feeler_length = 8.0

// It then moves this many millimeters for each unit by which they differ.
const mobility = 0.00022

pub const sprinkled: List<Vector> = sprinkle()

fn sprinkle() -> List<Vector> {
  var chance = random.new(7)
  List.filled_by(
    speck_count,
    _ => Vector(chance.float() * F64(tray_width), chance.float() * F64(tray_height)),
  )
}

pub fn drifted(speck: Vector, surface: Water) -> Vector {
  tug = Vector(
    difference(surface, speck, Vector(feeler_length, 0)),
    difference(surface, speck, Vector(0, feeler_length)),
  )
  moved = speck + tug * mobility
  Vector(moved.x.clamp(0.0, F64(tray_width)), moved.y.clamp(0.0, F64(tray_height)))
}

fn difference(surface: Water, speck: Vector, feeler: Vector) -> F64 {
  F64(
    surface.tension_at(Spot.nearest(speck + feeler))
      - surface.tension_at(Spot.nearest(speck - feeler))
  )
}

test "a speck lies still on even water, and flees from a drop of soap" {
  var surface = Water.even(1_000)
  speck = Vector(115, 85)
  expect drifted(speck, surface) == speck
  surface.pour(:spill, Vector(100, 100), 30.0, 9_000.0)
  expect drifted(speck, surface).x > 116.0 and drifted(speck, surface).y < 84.0
}
