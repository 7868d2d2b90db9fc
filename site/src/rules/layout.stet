// Where everything in a tray stands, in whole millimeters from the top left.
import json { Json }
import ./body { Pose }
import ./course { Course, Disc, Leg }
import ./crew { Crew }
import ./harbor { Harbor }
import ./vector { Vector }

// In degrees clockwise from east.
pub type Heading = Int where 0 <= it < 360

pub data Berth { x: Int, y: Int, heading: Heading }
pub data Circle { x: Int, y: Int, radius: Int }

pub fn Berth.new(x: Int, y: Int, degrees: Int) -> Berth {
  Berth { x, y, heading: degrees.floor_mod(360) }
}

pub fn Circle.new(x: Int, y: Int, radius: Int) -> Circle { Circle { x, y, radius } }
pub fn Circle.center(self) -> Vector { Vector(F64(@x), F64(@y)) }

// The berths and the harbors are in the order of `Crew.all`. A layout needn't be legal, since a
// piece can be dragged anywhere. The one in a Puzzle always is.
pub data Layout {
  berths: List<Berth>,
  harbors: List<Circle>,
  ducks: List<Circle> = [],
  spills: List<Circle> = [],
} where berths.size == 3 and harbors.size == 3

Layout is Json

pub type Piece = berth(Crew) | harbor(Crew) | duck(Int) | spill(Int)

pub type Measure = x | y | heading | radius

pub fn Piece.measures(self) -> List<Measure> {
  [:x, :y, if self is :berth(_) { :heading } else { :radius }]
}

pub fn Layout.all(self) -> List<Piece> {
  Crew.all.flat_map(boat => [Piece.berth(boat), Piece.harbor(boat)])
    + List.filled_by(@ducks.size, i => Piece.duck(i))
    + List.filled_by(@spills.size, i => Piece.spill(i))
}

// A berth has no size of its own, so it's taken to be as large as a sheet of paper.
pub fn Layout.outline(self, piece: Piece) -> Circle {
  match piece {
    :berth(boat) => Circle(@berths[Int(boat)].x, @berths[Int(boat)].y, 32)
    :harbor(boat) => @harbors[Int(boat)]
    :duck(i) => @ducks[i]
    :spill(i) => @spills[i]
  }
}

pub fn Layout.get(self, piece: Piece, measure: Measure) -> Int {
  match measure {
    :x => @outline(piece).x
    :y => @outline(piece).y
    :radius => @outline(piece).radius
    :heading => if piece is :berth(boat) { @berths[Int(boat)].heading } else { 0 }
  }
}

// A heading may be given as any number of degrees, so -90 is 270.
pub fn Layout.set(edit self, piece: Piece, measure: Measure, value: Int) {
  (x, y) = (
    if measure == :x { value } else { @get(piece, :x) },
    if measure == :y { value } else { @get(piece, :y) },
  )
  heading = if measure == :heading { value } else { @get(piece, :heading) }
  radius = if measure == :radius { value } else { @get(piece, :radius) }
  match piece {
    :berth(boat) => @berths[Int(boat)] = Berth(x, y, heading)
    :harbor(boat) => @harbors[Int(boat)] = Circle(x, y, radius)
    :duck(i) => @ducks[i] = Circle(x, y, radius)
    :spill(i) => @spills[i] = Circle(x, y, radius)
  }
}

// Berths and harbors can't be removed.
pub fn Layout.remove(edit self, piece: Piece) {
  if piece is :duck(i) { _ = @ducks.remove(i) }
  if piece is :spill(i) { _ = @spills.remove(i) }
}

pub fn Layout.course(self) -> Course {
  claim every boat: Crew {
    home = @harbors[Int(boat)]
    result.leg(boat).harbor == Harbor(home.x, home.y, home.radius)
  }

  claim identical(result.ducks, @ducks.map(it => Disc(F64(it.x), F64(it.y), F64(it.radius))))
  claim result.stirred_soap == 0

  Course {
    legs: List.filled_by(3, i => leg_between(@berths[i], @harbors[i])),
    ducks: @ducks.map(disc_of),
    spills: @spills.map(disc_of),
  }
}

fn leg_between(start: Berth, home: Circle) -> Leg {
  // The levels were tuned with -90° for 270°, whose sine and cosine round differently.
  degrees = if start.heading > 180 { start.heading - 360 } else { start.heading }
  Leg {
    berth: Pose {
      position: Vector(F64(start.x), F64(start.y)),
      heading: F64(degrees).to_radians(),
    },
    harbor: Harbor(home.x, home.y, home.radius),
  }
}

fn disc_of(circle: Circle) -> Disc { Disc(F64(circle.x), F64(circle.y), F64(circle.radius)) }
