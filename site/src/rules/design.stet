// A boat as it leaves the workshop.
import json { Json }
import ./hull { Bearing, Hull, HullSize, Resize, astern, turn_between }

pub const max_notches = 3
pub const notch_capacity = 5

pub type Dabs = Int where 0 <= it <= notch_capacity
pub data Notch { bearing: Bearing, dabs: Dabs }
pub data Resized { own_shape: Hull, size: HullSize } where size != 0

fn Resized.hull(self) -> Hull { @own_shape.scaled(@size) }

// `hull` is the one that's shown and sails. It's its own shape too, unless it has been resized.
pub data Design { hull: Hull, notches: List<Notch>, resized: Resized? = none }
  where notches.size <= max_notches and (resized is none or resized?.hull() == hull)

Design is Json

// The outline as it was last cut, or picked from the patterns.
pub fn Design.own_shape(self) -> Hull { @resized?.own_shape else @hull }

pub fn Design.size(self) -> HullSize { @resized?.size else 0 }

// Makes the hull one size bigger or smaller, unless all of it is at that limit already.
pub fn Design.resize(edit self, way: Resize) {
  claim @own_shape() == old @own_shape() and @notches == old @notches
  claim @size() == old @size() + if (old @hull).is_at_limit(way) { 0 } else { way.steps }
  claim @hull == @own_shape().scaled(@size())

  if @hull.is_at_limit(way) { return }
  (own_shape, size) = (@own_shape(), HullSize(@size() + way.steps))
  self = Design {
    ..self,
    hull: own_shape.scaled(size),
    resized: if size == 0 { none } else { Resized { own_shape, size } },
  }
}

// Any presses of Bigger and Smaller that come back to the same size give back the same boat.
pub proof fn resizing_loses_nothing(start: Design, presses: [Resize]) {
  spec end = after_pressing(start, presses)
  claim if end.size() == start.size() { end == start }
}

// A claim can't call `resize` itself, since that edits the boat.
fn after_pressing(start: Design, presses: [Resize]) -> Design {
  claim result.own_shape() == start.own_shape() and result.notches == start.notches

  var built = start
  for way in presses { built.resize(way) }
  built
}

pub fn Design.dabs(self) -> Int { @notches.sum(notch => notch.dabs) }

// Takes up to this many dabs off, last notch first, and returns how many it took.
pub fn Design.give_back(edit self, wanted: Int) -> Int {
  require wanted >= 0
  claim result == min(wanted, old @dabs()) and @dabs() == old @dabs() - result
  claim @is_rationed(old self, old @dabs() - wanted)
  claim if wanted == 0 { self == old self }

  var taken = 0
  for i in reverse 0..@notches.size {
    share = min(@notches[i].dabs, wanted - taken)
    @notches[i].dabs -= share
    taken += share
  }

  taken
}

// This is the earlier boat, and each notch has kept as much as those before it left of the ration.
pub spec fn Design.is_rationed(self, was: Design, ration: Int) -> Bool {
  (@hull, @resized, @notches.size) == (was.hull, was.resized, was.notches.size)
    and (every i, notch in was.notches {
      left = ration - was.notches[..i].sum(it => it.dabs)
      @notches[i].bearing == notch.bearing and @notches[i].dabs == max(min(notch.dabs, left), 0)
    })
}

pub fn Design.nearest_notch(self, bearing: Bearing) -> Int? {
  gaps = @notches.map(notch => turn_between(notch.bearing, bearing).abs())
  gaps.find(try gaps.min())
}

// Finds a place on the stern for a new notch, clear of the others.
pub fn Design.free_bearing(self) -> Bearing {
  spacing = 30
  places = [0, 1, -1, 2, -2].map(steps => astern + steps * spacing)
  places.first_where(place => @notches.all(it => turn_between(it.bearing, place).abs() >= spacing))
    else astern
}
