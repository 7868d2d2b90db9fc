// What's in the tray before a race.
import ./body { Pose, edges_of }
import ./crew { Crew }
import ./film { tray_height, tray_width }
import ./harbor { Harbor }
import ./spot { Spot, ticks_per_mm }
import ./vector { Vector }
import ./water { Water, saturation }

pub data Disc { center: Vector, radius: F64 }

pub fn Disc.new(x: F64, y: F64, radius: F64) -> Disc { Disc { center: Vector(x, y), radius } }

// Where one boat starts, and where it has to get to.
pub data Leg { berth: Pose, harbor: Harbor }

// How much soap the players have stirred into the Kitchen Sink.
pub table Stirring | title: Str    | soap: i32 {
  fresh            | "Fresh water" | 0
  cloudy           | "Cloudy"      | saturation / 2
  dishwater        | "Dishwater"   | saturation
}

pub data Course {
  legs: List<Leg>,
  ducks: List<Disc> = [],
  spills: List<Disc> = [],
  // This much soap has been stirred into every cell.
  stirred_soap: i32 = 0,
} where legs.size == Crew.all.size

pub fn Course.leg(self, boat: Crew) -> Leg { @legs[Int(boat)] }

pub fn Course.stirred(self, stirring: Stirring) -> Course {
  Course { ..self, stirred_soap: stirring.soap }
}

pub fn Course.starting_water(self) -> Water {
  claim if @spills.is_empty() { result.is_even() }
  claim if @stirred_soap >= saturation { result.is_dishwater() }

  var surface = Water.even(@stirred_soap)
  for spill in @spills {
    surface.pour(:spill, spill.center, spill.radius, 3.0 * F64(saturation))
  }

  surface
}

// A point of a hull has gone `depth` into something, and `outward` is the way back out.
pub data Contact { point: Vector, outward: Vector, depth: F64 }

// A disc is a duck or another boat. A side of the tray runs through `point`, and faces `inward`.
pub type Obstacle = disc(Disc) | side(point: Vector, inward: Vector)

const sides: List<Obstacle> = [
  :side(Vector(0, 0), Vector(1, 0)),
  :side(Vector(0, 0), Vector(0, 1)),
  :side(Vector(F64(tray_width), 0), Vector(-1, 0)),
  :side(Vector(0, F64(tray_height)), Vector(0, -1)),
]

pub fn Course.obstacles(self) -> List<Obstacle> { @ducks.map(it => Obstacle.disc(it)) + sides }

// Finds the point of an outline that's deepest in this obstacle, if any is. `center` is the hull's.
pub fn Obstacle.contact(self, corners: [Spot], center: Vector) -> Contact? {
  (point, depth, way_out) = match self {
    :side(on_side, inward) => {
      corner = try corners.map(it => it.vector()).min_by(it => it.dot(inward))
      (corner, (on_side - corner).dot(inward), inward)
    }
    :disc(disc) => {
      nearest = nearest_on_outline(corners, disc.center)
      (offset, away) = (nearest - disc.center, center - disc.center)

      // A point that's beyond the disc's middle has to come back. Sending it out on the far side
      // would drag the rest of the hull further in.
      (nearest, disc.radius - offset.length(), if offset.dot(away) < 0.0 { away } else { offset })
    }
  }

  if depth > 0.0 { Contact { point, outward: way_out.direction(), depth } } else { none }
}

fn nearest_on_outline(corners: [Spot], target: Vector) -> Vector {
  on_edges = edges_of(corners.map(it => it.vector())).map(((from, to)) => {
    edge = to - from
    from + edge * ((target - from).dot(edge) / edge.dot(edge)).clamp(0.0, 1.0)
  })

  on_edges.min_by(it => it.distance_to(target)) else panic("a hull has edges")
}

// Wet paper gives a little, so it may press this many ticks into a duck or a side.
const give = ticks_per_mm / 2

// Whether this outline is all in the tray and out of the ducks, to within the paper's give.
pub fn Course.has_room_for(self, corners: [Spot]) -> Bool {
  corners.all(is_in_tray) and @ducks.all(duck => is_clear_of(corners, duck))
}

pub fn is_in_tray(corner: Spot) -> Bool {
  -give <= corner.x <= tray_width * ticks_per_mm + give
    and -give <= corner.y <= tray_height * ticks_per_mm + give
}

// Whether this outline is no further over any side than the earlier one, or than the paper's give.
pub fn is_no_further_out(corners: [Spot], earlier: [Spot]) -> Bool {
  corners.all(
    corner => (corner.x >= -give or earlier.any(it => it.x <= corner.x))
      and (corner.y >= -give or earlier.any(it => it.y <= corner.y))
      and (corner.x <= tray_width * ticks_per_mm + give or earlier.any(it => it.x >= corner.x))
      and (corner.y <= tray_height * ticks_per_mm + give or earlier.any(it => it.y >= corner.y))
  )
}

fn is_clear_of(corners: [Spot], duck: Disc) -> Bool {
  distance = nearest_on_outline(corners, duck.center).distance_to(duck.center)
  distance >= duck.radius - F64(give) / F64(ticks_per_mm)
}

test "an outline has room until it's more than half a millimeter into a side or a duck" {
  home = Leg { berth: Pose { position: Vector {}, heading: 0.0 }, harbor: Harbor(0, 0, 1) }
  course = Course { legs: List.filled(3, home), ducks: [Disc(300, 50, 9), Disc(100, 100, 20)] }
  middle = Spot { x: 27_000, y: 18_000 }
  for (x, y) in [(-50, -50), (54_050, 36_050), (11_950, 10_000)] {
    expect course.has_room_for([middle, Spot { x, y }])
  }

  for (x, y) in [(-51, 0), (0, -51), (54_051, 0), (0, 36_051), (11_949, 10_000)] {
    expect not course.has_room_for([middle, Spot { x, y }])
  }

  // These edges pass a duck, though both of their corners are far from it.
  edges = [11_950, 11_949].map(x => [Spot { x, y: 5_000 }, Spot { x, y: 20_000 }])
  expect edges.map(edge => course.has_room_for(edge)) == [true, false]
}

test "an outline may stay as far over a side as it was, but that's no leave to go over another" {
  over = [(-300, 0), (0, -300), (54_300, 0), (0, 36_300)].map(((x, y)) => Spot { x, y })
  further = [(-301, 0), (0, -301), (54_301, 0), (0, 36_301)].map(((x, y)) => Spot { x, y })
  pressed = [Spot { x: -50, y: -50 }, Spot { x: 54_050, y: 36_050 }]
  for side, was in over {
    expect is_no_further_out(pressed, [was]) and not is_no_further_out([further[side]], over)
    for now in over { expect is_no_further_out([now], [was]) == (now == was) }
  }
}
