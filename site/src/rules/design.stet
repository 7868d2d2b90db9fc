// A boat as it leaves the workshop.
import ./hull { Bearing, Hull }

pub const max_notches = 3
pub const notch_capacity = 5

pub type Dabs = Int where 0 <= it <= notch_capacity
pub data Notch { bearing: Bearing, dabs: Dabs }
pub data Design { hull: Hull, notches: List<Notch> } where notches.size <= max_notches

pub fn Design.dabs(self) -> Int { @notches.sum(notch => notch.dabs) }
