// Finding a spot for a new duck or spill.
import ./film { tray_height, tray_width }
import ./layout { Circle, Layout, Piece }
import ./puzzle { flaw_in, is_legal }

pub table Extra | radius: Int {
  duck          | 20
  spill         | 35
}

// These are in millimeters.
const grid = 10
const elbow_room = 15.0

// Adds one on a legal spot, and returns it, unless there's no room. It lands clear of the other
// pieces if it can, and after that as near to the middle as it can.
pub fn add(edit pieces: Layout, kind: Extra) -> Piece? {
  claim if result is none { pieces == old pieces } else { is_legal(pieces) }
  claim (pieces.berths, pieces.harbors) == (old pieces.berths, old pieces.harbors)
  claim if result == :duck(old pieces.ducks.size) {
    pieces.ducks[..pieces.ducks.size - 1] == old pieces.ducks and pieces.spills == old pieces.spills
  } else if result is not none {
    result == :spill(old pieces.spills.size)
      and pieces.spills[..pieces.spills.size - 1] == old pieces.spills
      and pieces.ducks == old pieces.ducks
  }

  var spots = List<Circle>()
  for y in grid..tray_height by grid {
    for x in grid..tray_width by grid { spots.push(Circle(x, y, kind.radius)) }
  }

  taken = pieces.all().map(it => pieces.outline(it))
  spot = try spots
    .filter(it => flaw_in(with_extra(copy pieces, kind, it)) is none)
    .min_by(it => awkwardness(it, taken))
  pieces = with_extra(pieces, kind, spot)
  if kind == :duck { :duck(pieces.ducks.size - 1) } else { :spill(pieces.spills.size - 1) }
}

fn with_extra(take pieces: Layout, kind: Extra, spot: Circle) -> Layout {
  if kind == :duck { pieces.ducks.push(spot) } else { pieces.spills.push(spot) }
  pieces
}

fn awkwardness(spot: Circle, taken: [Circle]) -> (Int, Int) {
  gaps = taken.map(it => it.center().distance_to(spot.center()) - F64(it.radius + spot.radius))
  crowding = gaps.sum(gap => max(elbow_room - gap, 0.0))
  (across, down) = (spot.x - tray_width / 2, spot.y - tray_height / 2)
  (crowding.to_int_clamped(), across * across + down * down)
}
