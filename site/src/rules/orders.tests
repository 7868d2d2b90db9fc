import ./helpers { take_turns }
import ./recording { Recording }

test "each order ends just as a launch in that order does" {
  set_time_limit(120s)
  var plan = Plan(:own(1, take_turns()))
  for boat in Crew.all { plan.add_dab(boat, 0) }
  plan.launch_at(:iris, 1)
  order = each(every_order)
  launched = Plan.restore(plan.venue, plan.designs, order) else panic("that isn't an order")
  docked = Recording(launched, :fresh).race.voyages.filter(it => it.docked_at is not none)
  expect Outcome.of(plan, order) == Outcome { order, docked: docked.map(it => it.boat.crew) }
}
