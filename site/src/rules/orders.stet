// Racing a fleet in each launch order, to see which ones win.
import ./crew { Crew }
import ./plan { Plan }
import ./race

pub const every_order: List<List<Crew>> = [
  [:coral, :sunny, :iris],
  [:coral, :iris, :sunny],
  [:sunny, :coral, :iris],
  [:sunny, :iris, :coral],
  [:iris, :coral, :sunny],
  [:iris, :sunny, :coral],
]

pub data Outcome { order: List<Crew>, docked: List<Crew> }

pub fn Outcome.of(take plan: Plan, order: [Crew]) -> Outcome {
  for place, boat in order { plan.launch_at(boat, place) }
  finished = race.run(plan.venue.course(), plan.entries(), (_, _) => {})
  Outcome {
    order: plan.launch_order,
    docked: finished.voyages.filter(it => it.boat.is_docked).map(it => it.boat.crew),
  }
}
