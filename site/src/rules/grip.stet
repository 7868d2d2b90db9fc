// What a pointer takes hold of in a tray that's being laid out, and what dragging it does.
import ./film { tray_width }
import ./layout { Layout, Piece }
import ./puzzle { least_radius, most_radius }
import ./vector { Vector }

// The picked piece has a knob, which turns a berth or resizes a circle.
pub data Grip { piece: Piece, is_knob: Bool = false }

// These are in millimeters. A circle's knob stands well off its rim, so that a finger can tell it
// from a small duck. A berth's is nearer, so that it's always in the tray.
const knob_radius = 12.0
const circle_to_knob = 26.0

// A berth's knob is ahead of its bow, and a circle's is on the side that has more room.
pub fn knob_of(pieces: Layout, piece: Piece) -> Vector {
  outline = pieces.outline(piece)
  inward = if outline.x <= tray_width / 2 { 0 } else { 180 }
  degrees = if piece is :berth(_) { pieces.get(piece, :heading) } else { inward }
  gap = if piece is :berth(_) { knob_radius } else { circle_to_knob }
  outline.center() + Vector.toward(F64(degrees).to_radians()) * (F64(outline.radius) + gap)
}

// A press may miss by `slack` millimeters, since a piece can be smaller than a fingertip.
pub fn Grip.at(pieces: Layout, picked: Piece, point: Vector, slack: F64) -> Grip? {
  piece = piece_at(pieces, picked, point, slack)
  to_knob = point.distance_to(knob_of(pieces, picked))
  is_nearer_to_piece =
    piece is some(it) and point.distance_to(pieces.outline(it).center()) < to_knob
  if to_knob <= max(slack, knob_radius) and not is_nearer_to_piece {
    return Grip { piece: picked, is_knob: true }
  }

  Grip { piece: try piece }
}

// Where pieces overlap, the smallest is on top, so that a large one can't hide it.
fn piece_at(pieces: Layout, picked: Piece, point: Vector, slack: F64) -> Piece? {
  gaps = pieces.all().map(
    it => (it, point.distance_to(pieces.outline(it).center()) - F64(pieces.outline(it).radius))
  )
  (nearest, _) = try gaps
    .filter(((_, gap)) => gap <= slack)
    .min_by(((it, gap)) => (max(gap, 0.0), pieces.outline(it).radius, it != picked, gap))
  nearest
}

// Returns the layout after a drag that began on it. It may well be illegal.
pub fn Grip.dragged(self, take pieces: Layout, by_mm: Vector) -> Layout {
  outline = pieces.outline(@piece)
  arm = knob_of(pieces, @piece) + by_mm - outline.center()
  if not @is_knob {
    pieces.set(@piece, :x, outline.x + whole(by_mm.x))
    pieces.set(@piece, :y, outline.y + whole(by_mm.y))
  } else if @piece is :berth(_) {
    pieces.set(@piece, :heading, whole(arm.angle().to_degrees()))
  } else {
    // The knob stops at the smallest and the largest size.
    pieces.set(
      @piece,
      :radius,
      whole(arm.length() - circle_to_knob).clamp(least_radius, most_radius),
    )
  }

  pieces
}

fn whole(amount: F64) -> Int { amount.round().to_int_clamped() }
