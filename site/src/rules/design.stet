// A boat as it leaves the workshop.
import json { Json }
import ./hull { Bearing, Hull, astern, turn_between }

pub const max_notches = 3
pub const notch_capacity = 5

pub type Dabs = Int where 0 <= it <= notch_capacity
pub data Notch { bearing: Bearing, dabs: Dabs }
pub data Design { hull: Hull, notches: List<Notch> } where notches.size <= max_notches
Design is Json

pub fn Design.dabs(self) -> Int { @notches.sum(notch => notch.dabs) }

pub fn Design.nearest_notch(self, bearing: Bearing) -> Int? {
  gaps = @notches.map(notch => turn_between(notch.bearing, bearing).abs())
  gaps.find(try gaps.min())
}

// Finds a place on the stern for a new notch, clear of the others.
pub fn Design.free_bearing(self) -> Bearing {
  spacing = 30
  places = [0, 1, -1, 2, -2].map(steps => astern + steps * spacing)
  places.first_where(place => @notches.all(it => turn_between(it.bearing, place).abs() >= spacing))
    else astern
}
