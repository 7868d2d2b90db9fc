// Everything that the players have decided for one level.
import ./crew { Crew }
import ./design { Design, Notch, max_notches, notch_capacity }
import ./hull { Bearing, Hull, astern }
import ./levels { Level }
import ./patterns { Pattern }
import ./race { Entry }

pub type Plan {
  pub readonly level: Level,
  // These are in the order of `Crew.all`.
  pub readonly designs: List<Design>,
  pub readonly launch_order: List<Crew>,
  pub readonly dabs_remaining: Int,
}
  claim @designs.size == 3
  // Dabs placed plus dabs remaining always equal the level's allowance.
  claim @designs.sum(it => it.dabs()) + @dabs_remaining == @level.allowance
  // Nobody gets more soap by borrowing from an empty dish.
  claim @dabs_remaining >= 0
  claim launches_each_once(@launch_order)

fn launches_each_once(order: [Crew]) -> Bool {
  order.size == 3 and order.has(:coral) and order.has(:sunny) and order.has(:iris)
}

// Every boat starts as a skiff, with one dab at its stern.
pub fn Plan.new(level: Level) -> Plan {
  skiff = Design { hull: Pattern.skiff.hull(), notches: [Notch { bearing: astern, dabs: 1 }] }
  Plan {
    level,
    designs: [skiff, skiff, skiff],
    launch_order: [:coral, :sunny, :iris],
    dabs_remaining: level.allowance - 3,
  }
}

// Puts a saved plan back together, unless it would break the rules.
pub fn Plan.restore(
  level: Level,
  take designs: List<Design>,
  take launch_order: List<Crew>,
) -> Plan? {
  dabs_remaining = level.allowance - designs.sum(it => it.dabs())
  if designs.size != 3 or dabs_remaining < 0 or not launches_each_once(launch_order) { return none }
  Plan { level, designs, launch_order, dabs_remaining }
}

pub fn Plan.design(self, boat: Crew) -> read Design { @designs[Int(boat)] }

pub fn Plan.dabs_placed(self) -> Int {
  claim result + @dabs_remaining == @level.allowance

  @designs.sum(it => it.dabs())
}

pub fn Plan.entries(self) -> List<Entry> {
  claim result.map(entry => entry.crew) == @launch_order
  claim every entry in result { entry.design == @design(entry.crew) }

  @launch_order.map(boat => Entry { crew: boat, design: @design(boat) })
}

// Moves a dab from the dish to a notch, and returns whether it could.
pub fn Plan.add_dab(edit self, boat: Crew, notch: Int) -> ignorable Bool {
  require 0 <= notch < @design(boat).notches.size
  spec held = old @design(boat).notches[notch].dabs
  claim result == (old @dabs_remaining > 0 and held < notch_capacity)
  claim if result {
    @design(boat).notches[notch].dabs == held + 1
  } else {
    identical(self, old self)
  }

  edit target = @designs[Int(boat)].notches[notch]
  if @dabs_remaining == 0 or target.dabs == notch_capacity { return false }
  target.dabs += 1
  @dabs_remaining -= 1
  true
}

// Puts one of a notch's dabs back in the dish, if it has any.
pub fn Plan.remove_dab(edit self, boat: Crew, notch: Int) {
  edit target = @designs[Int(boat)].notches[notch]
  if target.dabs == 0 { return }
  target.dabs -= 1
  @dabs_remaining += 1
}

// Cuts a notch, unless the hull has all that it can take. It gets a dab if there's one to spare.
pub fn Plan.add_notch(edit self, boat: Crew, bearing: Bearing) {
  if @design(boat).notches.size == max_notches { return }
  dabs = min(@dabs_remaining, 1)
  @designs[Int(boat)].notches.push(Notch { bearing, dabs })
  @dabs_remaining -= dabs
}

pub fn Plan.remove_notch(edit self, boat: Crew, notch: Int) {
  removed = @designs[Int(boat)].notches.remove(notch)
  @dabs_remaining += removed.dabs
}

pub fn Plan.move_notch(edit self, boat: Crew, notch: Int, bearing: Bearing) {
  @designs[Int(boat)].notches[notch].bearing = bearing
}

// The notches keep their bearings and their soap.
pub fn Plan.set_hull(edit self, boat: Crew, take paper: Hull) { @designs[Int(boat)].hull = paper }

// Moves a boat to this place in the launch order, where 0 is the first.
pub fn Plan.launch_at(edit self, boat: Crew, place: Int) {
  require 0 <= place < 3
  claim @launch_order[place] == boat

  from = @launch_order.find(boat) else return
  _ = @launch_order.remove(from)
  @launch_order.insert(place, boat)
}
