// A hull is cut from a round sheet of paper. It's kept as how far the paper reaches along each of
// a ring of spokes, so no cut can tangle the outline or leave it in two pieces.
//
// The middle of the sheet is (0, 0), the bow points along x, and starboard is along y.
import json { Json }
import math { tau }
import ./vector { Vector }

pub const spoke_count = 60
const shortest_reach = 70
const longest_reach = 320
const reaches_per_mm = 10.0
pub const sheet_radius = F64(longest_reach) / reaches_per_mm

pub type Reach = Int where shortest_reach <= it <= longest_reach
pub data Hull { reaches: List<Reach> } where reaches.size == spoke_count
Hull is Json

// How many steps a hull has been made bigger, or smaller if it's negative. This many take any hull
// to the sheet's limit.
const most_steps = 14
pub type HullSize = Int where -most_steps <= it <= most_steps

pub table Resize | steps: Int {
  smaller        | -1
  bigger         | 1
}

// A direction from the middle of the sheet, in half degrees clockwise from the bow.
pub type Bearing = Int where 0 <= it < full_turn
pub const full_turn = 720
pub const astern = full_turn / 2

pub fn bearing_of(point: Vector) -> Bearing {
  (point.angle() / tau * F64(full_turn)).round().to_int_clamped().floor_mod(full_turn)
}

// The shorter way round from one bearing to another, which is negative if it's counterclockwise.
pub fn turn_between(from: Bearing, to: Bearing) -> Int {
  (to - from + full_turn / 2).floor_mod(full_turn) - full_turn / 2
}

pub fn direction_of(bearing: Bearing) -> Vector {
  Vector.toward(F64(bearing) / F64(full_turn) * tau)
}

const spokes: List<Vector> =
  List.filled_by(spoke_count, i => Vector.toward(F64(i) / F64(spoke_count) * tau))

pub fn Hull.uncut() -> Hull {
  Hull { reaches: List.filled(spoke_count, Reach(longest_reach)) }
}

pub fn Hull.corner(self, spoke: Int) -> Vector {
  spokes[spoke] * (F64(@reaches[spoke]) / reaches_per_mm)
}

// The corners run clockwise from the bow.
pub fn Hull.outline(self) -> List<Vector> { List.filled_by(spoke_count, i => @corner(i)) }

// Returns the point of the outline that lies on this bearing.
pub fn Hull.edge_at(self, bearing: Bearing) -> Vector {
  spoke = bearing * spoke_count / full_turn
  (from, to) = (@corner(spoke), @corner((spoke + 1) % spoke_count))
  direction = direction_of(bearing)
  direction * (from.cross(to) / direction.cross(to - from))
}

// Returns the way that the outline faces on this bearing. It goes by a short stretch to each side,
// so that it swings smoothly round a corner.
pub fn Hull.outward_at(self, bearing: Bearing) -> Vector {
  stretch = full_turn / 30
  before = @edge_at((bearing - stretch).floor_mod(full_turn))
  after = @edge_at((bearing + stretch) % full_turn)
  (before - after).quarter_turned().direction()
}

// Moves one corner to this distance from the middle, or as near as the sheet allows. On folded
// paper, its twin on the other side moves too.
fn Hull.set_reach(edit self, spoke: Int, distance: F64, is_folded: Bool) {
  reach = (distance * reaches_per_mm).round().to_int_clamped(shortest_reach, longest_reach)
  @reaches[spoke] = reach
  if is_folded { @reaches[(spoke_count - spoke) % spoke_count] = reach }
}

// Scales the hull by this many steps, and then holds it to the sheet's limits.
pub fn Hull.scaled(self, size: HullSize) -> Hull {
  claim if size == 0 { result == self }
  claim if size == most_steps { result.is_at_limit(:bigger) }
  claim if size == -most_steps { result.is_at_limit(:smaller) }

  Hull { reaches: @reaches.map(reach => scaled_reach(reach, size)) }
}

// A step is a factor of 1.12, or 28 / 25. A saved hull is checked against this, so it uses whole
// numbers, which come out the same in every browser.
fn scaled_reach(reach: Reach, size: HullSize) -> Reach {
  (larger, smaller) = (powers_of_28[size.abs()], powers_of_25[size.abs()])
  (times, over) = if size >= 0 { (larger, smaller) } else { (smaller, larger) }
  nearest = (2 * times * reach + over) / (2 * over)
  Reach(nearest.clamp(shortest_reach, longest_reach))
}

const powers_of_28: List<i128> = powers_of(28)
const powers_of_25: List<i128> = powers_of(25)

fn powers_of(base: i128) -> List<i128> {
  var powers: List<i128> = [1]
  for i in 0..most_steps { powers.push(powers[i] * base) }
  powers
}

// Whether the whole outline is as far this way as the sheet allows.
pub fn Hull.is_at_limit(self, way: Resize) -> Bool {
  @reaches.all(reach => reach == if way == :bigger { longest_reach } else { shortest_reach })
}

// Makes the outline follow one straight stroke of the scissors. A stroke outside the hull gives
// paper back, so a slip never spoils the sheet.
pub fn Hull.cut(edit self, from: Vector, to: Vector, is_folded: Bool) {
  for spoke, direction in spokes {
    if crossing(direction, from, to) is some(distance) { @set_reach(spoke, distance, is_folded) }
  }
}

// Returns how far along a spoke a stroke crosses it, if it does.
fn crossing(spoke: Vector, from: Vector, to: Vector) -> F64? {
  rounding = 1e-9
  slant = spoke.cross(to - from)
  if slant.abs() < rounding { return none }
  part_of_stroke = from.cross(spoke) / slant
  distance = from.cross(to) / slant
  if -rounding <= part_of_stroke <= 1.0 + rounding and distance > rounding {
    distance
  } else {
    none
  }
}
