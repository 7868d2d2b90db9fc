// Everything that the players have decided for one level or tray.
import ./crew { Crew }
import ./design { Design, Notch, max_notches, notch_capacity }
import ./hull { Bearing, Hull, Resize, astern }
import ./patterns { Pattern }
import ./puzzle { Puzzle }
import ./race { Entry }
import ./venue { Venue }

pub type Plan {
  pub readonly venue: Venue,
  // These are in the order of `Crew.all`.
  pub readonly designs: List<Design>,
  pub readonly launch_order: List<Crew>,
  pub readonly dabs_remaining: Int,
}
  claim @designs.size == 3
  // Dabs placed plus dabs remaining always equal the allowance.
  claim @designs.sum(it => it.dabs()) + @dabs_remaining == @venue.allowance()
  // Nobody gets more soap by borrowing from an empty dish.
  claim @dabs_remaining >= 0
  claim @launch_order.size == 3 and (every boat: Crew { @launch_order.has(boat) })
  // No edit of the fleet gets a larger allowance by changing the venue.
  claim every method except [set_puzzle] { @venue == old @venue }

fn launches_each_once(order: [Crew]) -> Bool {
  order.size == 3 and order.has(:coral) and order.has(:sunny) and order.has(:iris)
}

// The launch order and the other two boats are as they were.
spec fn Plan.differs_only_in(self, boat: Crew, before: Plan) -> Bool {
  @launch_order == before.launch_order
    and (every other: Crew { other == boat or @design(other) == before.design(other) })
}

// All that has changed is this boat's notches, and with them the dish.
spec fn Plan.differs_only_in_notches(self, boat: Crew, before: Plan) -> Bool {
  (now, was) = (@design(boat), before.design(boat))
  @differs_only_in(boat, before) and now.hull == was.hull and now.resized == was.resized
}

spec fn Plan.differs_only_in_notch(self, boat: Crew, notch: Int, before: Plan) -> Bool {
  (now, was) = (@design(boat).notches, before.design(boat).notches)
  @differs_only_in_notches(boat, before)
    and now.size == was.size
    and (every other in 0..now.size { other == notch or now[other] == was[other] })
}

// Every boat starts as a skiff, with one dab at its stern.
pub fn Plan.new(place: Venue) -> Plan {
  claim result.venue == place

  skiff = Design { hull: Pattern.skiff.hull(), notches: [Notch { bearing: astern, dabs: 1 }] }
  Plan {
    venue: place,
    designs: [skiff, skiff, skiff],
    launch_order: [:coral, :sunny, :iris],
    dabs_remaining: place.allowance() - 3,
  }
}

// Puts a saved plan back together, unless it would break the rules.
pub fn Plan.restore(
  place: Venue,
  take designs: List<Design>,
  take launch_order: List<Crew>,
) -> Plan? {
  spec has_three_boats = old designs.size == 3 and old launch_order.size == 3
  spec launches_all = every boat: Crew { (old launch_order).has(boat) }
  spec is_affordable = (old designs).sum(it => it.dabs()) <= place.allowance()
  claim (result is not none) == (has_three_boats and launches_all and is_affordable)
  claim if result is some(plan) {
    plan.venue == place and plan.designs == old designs and plan.launch_order == old launch_order
  }

  dabs_remaining = place.allowance() - designs.sum(it => it.dabs())
  if designs.size != 3 or dabs_remaining < 0 or not launches_each_once(launch_order) { return none }
  Plan { venue: place, designs, launch_order, dabs_remaining }
}

// Whatever plan the players make, it's restored just as it was.
pub proof fn every_plan_is_restored(plan: Plan) {
  claim Plan.restore(plan.venue, plan.designs, plan.launch_order) == plan
}

pub fn Plan.design(self, boat: Crew) -> read Design { @designs[Int(boat)] }

pub fn Plan.dabs_placed(self) -> Int {
  claim result + @dabs_remaining == @venue.allowance()

  @designs.sum(it => it.dabs())
}

pub fn Plan.entries(self) -> List<Entry> {
  claim result.map(entry => entry.crew) == @launch_order
  claim every entry in result { entry.design == @design(entry.crew) }

  @launch_order.map(boat => Entry { crew: boat, design: @design(boat) })
}

pub proof fn launches_every_dab(plan: Plan) {
  spec order = plan.launch_order
  claim plan.design(order[0]).dabs() + plan.design(order[1]).dabs() + plan.design(order[2]).dabs()
    == plan.venue.allowance() - plan.dabs_remaining
}

// Moves a dab from the dish to a notch, and returns whether it could.
pub fn Plan.add_dab(edit self, boat: Crew, notch: Int) -> ignorable Bool {
  require 0 <= notch < @design(boat).notches.size
  spec held = old @design(boat).notches[notch].dabs
  claim result == (old @dabs_remaining > 0 and held < notch_capacity)
  claim if result {
    @design(boat).notches[notch].dabs == held + 1
  } else {
    identical(self, old self)
  }

  claim @design(boat).notches[notch].bearing == old @design(boat).notches[notch].bearing
  claim @differs_only_in_notch(boat, notch, old self)

  edit target = @designs[Int(boat)].notches[notch]
  if @dabs_remaining == 0 or target.dabs == notch_capacity { return false }
  target.dabs += 1
  @dabs_remaining -= 1
  true
}

// Puts one of a notch's dabs back in the dish, if it has any.
pub fn Plan.remove_dab(edit self, boat: Crew, notch: Int) {
  require 0 <= notch < @design(boat).notches.size
  spec was = old @design(boat).notches[notch]
  claim @design(boat).notches[notch] == Notch { ..was, dabs: max(was.dabs - 1, 0) }
  claim @differs_only_in_notch(boat, notch, old self)

  edit target = @designs[Int(boat)].notches[notch]
  if target.dabs == 0 { return }
  target.dabs -= 1
  @dabs_remaining += 1
}

// Cuts a notch, unless the hull has all that it can take. It gets a dab if there's one to spare.
pub fn Plan.add_notch(edit self, boat: Crew, bearing: Bearing) {
  spec was = old @design(boat).notches
  spec added = Notch { bearing, dabs: if old @dabs_remaining > 0 { 1 } else { 0 } }
  claim @design(boat).notches == if was.size < max_notches { was + [added] } else { was }
  claim @differs_only_in_notches(boat, old self)

  if @design(boat).notches.size == max_notches { return }
  dabs = min(@dabs_remaining, 1)
  @designs[Int(boat)].notches.push(Notch { bearing, dabs })
  @dabs_remaining -= dabs
}

pub fn Plan.remove_notch(edit self, boat: Crew, notch: Int) {
  require 0 <= notch < @design(boat).notches.size
  spec was = old @design(boat).notches
  claim @design(boat).notches == was[..notch] + was[notch + 1..]
  claim @differs_only_in_notches(boat, old self)

  removed = @designs[Int(boat)].notches.remove(notch)
  @dabs_remaining += removed.dabs
}

pub fn Plan.move_notch(edit self, boat: Crew, notch: Int, bearing: Bearing) {
  require 0 <= notch < @design(boat).notches.size
  claim @design(boat).notches[notch] == Notch { ..old @design(boat).notches[notch], bearing }
  claim @differs_only_in_notch(boat, notch, old self)

  @designs[Int(boat)].notches[notch].bearing = bearing
}

// Gives a boat a new shape of its own. The notches keep their bearings and their soap.
pub fn Plan.set_hull(edit self, boat: Crew, take paper: Hull) {
  claim @design(boat).hull == old paper and @design(boat).notches == old @design(boat).notches
  claim @design(boat).own_shape() == old paper and @design(boat).size() == 0
  claim @differs_only_in(boat, old self)

  @designs[Int(boat)] = Design { ..@design(boat), hull: paper, resized: none }
}

// `paper` is what the scissors have left of the hull. If they changed nothing, it keeps its shape
// and size.
pub fn Plan.cut_hull(edit self, boat: Crew, take paper: Hull) {
  claim if old paper == old @design(boat).hull {
    identical(self, old self)
  } else {
    @design(boat) == Design { hull: old paper, notches: old @design(boat).notches }
  }

  claim @differs_only_in(boat, old self)

  if paper != @design(boat).hull { @set_hull(boat, paper) }
}

pub fn Plan.resize(edit self, boat: Crew, way: Resize) {
  spec was = old @design(boat)
  claim @design(boat).own_shape() == was.own_shape() and @design(boat).notches == was.notches
  claim @design(boat).size() == was.size() + if was.hull.is_at_limit(way) { 0 } else { way.steps }
  claim @differs_only_in(boat, old self)

  @designs[Int(boat)].resize(way)
}

// How a copy went. `short` has how many more dabs the dish would have needed.
pub type Copying = copied | already_alike | short(dabs: Int)

// Makes one boat the twin of another, with soap from the dish and from the notches that it had. If
// that isn't enough, nothing is copied, since a boat with less soap would be no twin.
pub fn Plan.copy_boat(edit self, original: Crew, twin: Crew) -> Copying {
  spec wanted = Crew.all.sum(it => (old self).design(if it == twin { original } else { it }).dabs())
  claim result
    == if wanted > @venue.allowance() {
      :short(wanted - @venue.allowance())
    } else if old @design(twin) == old @design(original) {
      :already_alike
    } else {
      :copied
    }

  claim if result == :copied { @design(twin) == old @design(original) } else { self == old self }

  // A copy never changes the original, the third boat or the launch order.
  claim @design(original) == old @design(original) and @differs_only_in(twin, old self)

  if @design(twin) == @design(original) { return :already_alike }
  extra = @design(original).dabs() - @design(twin).dabs()
  if extra > @dabs_remaining { return :short(extra - @dabs_remaining) }
  @designs[Int(twin)] = @design(original)
  @dabs_remaining -= extra
  :copied
}

// Moves a boat to this place in the launch order, where 0 is the first.
pub fn Plan.launch_at(edit self, boat: Crew, place: Int) {
  require 0 <= place < 3
  claim @launch_order[place] == boat
  claim @launch_order.filter(it => it != boat) == (old @launch_order).filter(it => it != boat)
  claim @designs == old @designs

  from = @launch_order.find(boat) else return
  _ = @launch_order.remove(from)
  @launch_order.insert(place, boat)
}

// Gives one of the players' own trays a new layout or allowance. If the dish can't make up for a
// lower allowance, the boats give dabs back, beginning with the last to launch.
pub fn Plan.set_puzzle(edit self, set: Puzzle) {
  // A level can't be edited.
  claim match old @venue {
    :level(_) => identical(self, old self)
    :own(id, _) => @venue == :own(id, set)
  }

  claim @launch_order == old @launch_order
  claim @dabs_remaining == max(@venue.allowance() - (old self).dabs_placed(), 0)

  // Each boat keeps as much as the boats that launch before it have left of the allowance.
  spec first = old @design(@launch_order[0])
  spec second = old @design(@launch_order[1])
  spec third = old @design(@launch_order[2])
  claim if @venue is :own(_, _) {
    @design(@launch_order[0]).is_rationed(first, set.allowance)
      and @design(@launch_order[1]).is_rationed(second, set.allowance - first.dabs())
      and @design(@launch_order[2]).is_rationed(third, set.allowance - first.dabs() - second.dabs())
  }

  // No boat is touched while there's soap enough for them all.
  claim if set.allowance >= (old self).dabs_placed() { @designs == old @designs }

  :own(id, _) = @venue else return
  spare = set.allowance - @dabs_placed()
  var designs = @designs, owed = max(-spare, 0)
  prove @dabs_placed() == first.dabs() + second.dabs() + third.dabs()
  owed -= designs[Int(@launch_order[2])].give_back(owed)
  owed -= designs[Int(@launch_order[1])].give_back(owed)
  _ = designs[Int(@launch_order[0])].give_back(owed)
  self = Plan { ..self, venue: :own(id, set), designs, dabs_remaining: max(spare, 0) }
}
