// What's in the tray before a race.
import ./body { Pose }
import ./crew { Crew }
import ./film { tray_height, tray_width }
import ./harbor { Harbor }
import ./spot { Spot }
import ./vector { Vector }
import ./water { Water, saturation }

pub data Disc { center: Vector, radius: F64 }

pub fn Disc.new(x: F64, y: F64, radius: F64) -> Disc { Disc { center: Vector(x, y), radius } }

// Where one boat starts, and where it has to get to.
pub data Leg { berth: Pose, harbor: Harbor }

pub data Course {
  legs: List<Leg>,
  ducks: List<Disc> = [],
  spills: List<Disc> = [],
  // This much soap has been stirred into every cell.
  stirred_soap: i32 = 0,
} where legs.size == Crew.all.size

pub fn Course.leg(self, boat: Crew) -> Leg { @legs[Int(boat)] }

pub fn Course.starting_water(self) -> Water {
  var surface = Water.even(@stirred_soap)
  for spill in @spills {
    surface.pour(:spill, spill.center, spill.radius, 3.0 * F64(saturation))
  }

  surface
}

// A corner of a hull has gone `depth` into something, and `outward` is the way back out.
pub data Contact { corner: Vector, outward: Vector, depth: F64 }

// Finds the corner that's deepest in the tray's side or in one of the obstacles, if any is.
pub fn deepest_contact(corners: [Spot], center: Vector, obstacles: [Disc]) -> Contact? {
  var contacts = List<Contact>()
  for corner in corners.map(it => it.vector()) {
    in_tray = Vector(corner.x.clamp(0.0, F64(tray_width)), corner.y.clamp(0.0, F64(tray_height)))
    if in_tray != corner {
      way_back = in_tray - corner
      contacts.push(Contact { corner, outward: way_back.direction(), depth: way_back.length() })
    }

    for obstacle in obstacles {
      offset = corner - obstacle.center
      depth = obstacle.radius - offset.length()
      if depth <= 0.0 { continue }

      // A corner that's beyond the obstacle's middle has to come back. Sending it out on the far
      // side would drag the rest of the hull further in.
      away = center - obstacle.center
      way_out = if offset.dot(away) < 0.0 { away } else { offset }
      contacts.push(Contact { corner, outward: way_out.direction(), depth })
    }
  }

  contacts.max_by(contact => contact.depth)
}
