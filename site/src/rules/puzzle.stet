// What a level or a tray sets the players: a legal layout, and the soap that the fleet has to
// share.
import json { Json }
import ./crew { Crew }
import ./film { tray_height, tray_width }
import ./layout { Berth, Circle, Layout, Piece }

pub const most_ducks = 6
pub const most_spills = 4
pub const least_allowance = 3
pub const most_allowance = 30

// These are in millimeters.
pub const least_radius = 14
pub const most_radius = 60
pub const berth_to_side = 45
pub const berth_to_berth = 90
pub const berth_to_rim = 50

pub type Puzzle { pub readonly layout: Layout, pub readonly allowance: Int }
  // The first of these is tested as a puzzle is read, and the second follows from it.
  claim flaw_in(@layout) is none
  claim is_legal(@layout)
  claim 3 <= @allowance <= 30

pub Puzzle is Json

// Why a puzzle is refused. `too_close` names a berth, and then what it's too close to.
pub type Flaw =
  | bad_allowance
  | too_many_ducks
  | too_many_spills
  | bad_radius(Piece)
  | over_the_side(Piece)
  | duck_in_harbor(duck: Int, boat: Crew)
  | near_the_side(Crew)
  | too_close(Crew, Piece)

pub fn Puzzle.new(pieces: Layout, allowance: Int) -> Puzzle fails Flaw {
  claim succeeds == (is_legal(pieces) and 3 <= allowance <= 30)
  claim if succeeds { result.layout == pieces and result.allowance == allowance }

  if not least_allowance <= allowance <= most_allowance { fail Flaw.bad_allowance }
  if flaw_in(pieces) is some(flaw) { fail flaw }
  Puzzle { layout: pieces, allowance }
}

// This is the rule as the owner gave it. `flaw_in` is proved to agree with it.
pub spec fn is_legal(pieces: Layout) -> Bool {
  pieces.ducks.size <= 6 and pieces.spills.size <= 4 and all_fit(pieces) and are_apart(pieces)
}

spec fn all_fit(pieces: Layout) -> Bool {
  (every it in pieces.harbors { fits(it) })
    and (every it in pieces.ducks { fits(it) })
    and (every it in pieces.spills { fits(it) })
    and (every it in pieces.berths { 45 <= it.x <= 540 - 45 and 45 <= it.y <= 360 - 45 })
}

spec fn are_apart(pieces: Layout) -> Bool {
  every i in 0..3 {
    (start, home) = (pieces.berths[i], pieces.harbors[i])
    is_beyond(start.x, start.y, home, 50)
      and (every j, other in pieces.berths {
        i == j or squared(start.x - other.x) + squared(start.y - other.y) >= 90 * 90
      })
      and (every duck in pieces.ducks {
        is_beyond(start.x, start.y, duck, 50) and is_beyond(home.x, home.y, duck, home.radius)
      })
  }
}

spec fn fits(it: Circle) -> Bool {
  14 <= it.radius <= 60
    and it.radius <= it.x <= 540 - it.radius
    and it.radius <= it.y <= 360 - it.radius
}

// Whether a point is at least `gap` outside a circle's rim.
spec fn is_beyond(x: Int, y: Int, circle: Circle, gap: Int) -> Bool {
  squared(x - circle.x) + squared(y - circle.y) >= squared(circle.radius + gap)
}

spec fn squared(n: Int) -> Int { n * n }

pub fn flaw_in(pieces: Layout) -> Flaw? {
  claim (result is none) == is_legal(pieces)

  // A link or a field can hold any number at all.
  claim never panics

  if pieces.ducks.size > most_ducks { return :too_many_ducks }
  if pieces.spills.size > most_spills { return :too_many_spills }
  misfit_in(pieces) else crowding_in(pieces)
}

// Looks at each piece by itself.
fn misfit_in(pieces: Layout) -> Flaw? {
  claim (result is none) == all_fit(pieces)

  for boat in Crew.all {
    if misfit(pieces.harbors[Int(boat)], :harbor(boat)) is some(flaw) { return flaw }
    start = pieces.berths[Int(boat)]
    if not is_inside(start.x, start.y, berth_to_side) { return :near_the_side(boat) }
  }

  for i, duck in pieces.ducks {
    if misfit(duck, :duck(i)) is some(flaw) { return flaw }
  }

  for i, spill in pieces.spills {
    if misfit(spill, :spill(i)) is some(flaw) { return flaw }
  }

  none
}

fn misfit(circle: Circle, name: Piece) -> Flaw? {
  if not least_radius <= circle.radius <= most_radius { return :bad_radius(name) }
  if is_inside(circle.x, circle.y, circle.radius) { none } else { :over_the_side(name) }
}

fn is_inside(x: Int, y: Int, margin: Int) -> Bool {
  margin <= x <= tray_width - margin and margin <= y <= tray_height - margin
}

// Looks at the pieces in pairs.
fn crowding_in(pieces: Layout) -> Flaw? {
  proved require all_fit(pieces)
  claim (result is none) == are_apart(pieces)

  for boat in Crew.all {
    (start, home) = (pieces.berths[Int(boat)], pieces.harbors[Int(boat)])
    if is_within(start.x - home.x, start.y - home.y, home.radius + berth_to_rim) {
      return :too_close(boat, :harbor(boat))
    }

    next = Crew.all[(Int(boat) + 1) % 3]
    neighbor = pieces.berths[Int(next)]
    if is_within(start.x - neighbor.x, start.y - neighbor.y, berth_to_berth) {
      return :too_close(boat, :berth(next))
    }

    for i, duck in pieces.ducks {
      if is_within(home.x - duck.x, home.y - duck.y, duck.radius + home.radius) {
        return :duck_in_harbor(i, boat)
      }

      if is_within(start.x - duck.x, start.y - duck.y, duck.radius + berth_to_rim) {
        return :too_close(boat, :duck(i))
      }
    }
  }

  none
}

fn is_within(across: Int, down: Int, distance: Int) -> Bool {
  across * across + down * down < distance * distance
}
