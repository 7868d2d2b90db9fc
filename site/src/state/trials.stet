// How each boat would do with the tray to itself. A trial takes longer than a frame, so they're
// run in a worker, and follow a moment behind the plan.
import worker
import ../rules/course { Course }
import ../rules/crew { Crew }
import ../rules/race { Entry }
import ../rules/voyage { Voyage }
import ./drafting
import ./planning
import ./preview

data Trial { course: Course, outcome: Voyage }

var latest = Map<Crew, Trial>()

// There's no forecast while a piece is being dragged across an illegal spot.
live overdue: Entry? = if drafting.flaw is none {
  planning.plan.entries().first_where(it => of(it.crew)?.boat.design != it.design)
} else {
  none
}

// This is none until the boat has been tried in the present tray.
pub fn of(boat: Crew) -> Voyage? {
  trial = try @latest.get(boat)
  if trial.course == preview.course { trial.outcome } else { none }
}

task keep_up {
  loop {
    await until @overdue is not none
    entry = @overdue else continue
    course = preview.course
    outcome = await worker.run(() => race.trial(course, entry)) else race.trial(course, entry)
    @latest[entry.crew] = Trial { course, outcome }
  }
}
