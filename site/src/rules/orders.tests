import ./helpers { take_turns }
import ./recording { Recording }

test "each order ends just as a launch in that order does" {
  set_time_limit(120s)
  var fleet = Plan(:own(1, take_turns()))
  for boat in Crew.all { fleet.add_dab(boat, 0) }
  fleet.launch_at(:iris, 1)
  order = each(every_order)
  launched = Plan.restore(fleet.venue, fleet.designs, order) else panic("that isn't an order")
  docked = Recording(launched, :fresh).race.voyages.filter(it => it.docked_at is not none)
  expect Outcome.of(fleet, order) == Outcome { order, docked: docked.map(it => it.boat.crew) }
}
