// The whole picture of the tray, from the water up, before a launch or at one moment of a race.
import browser
import ../rules/course { Course }
import ../rules/crew { Crew }
import ../rules/glitter
import ../rules/layout { Layout }
import ../rules/recording { Recording }
import ../rules/snapshot { Snapshot }
import ../rules/voyage { Voyage }
import ./brush { Pen }
import ./chart
import ./marks
import ./racing
import ./scenery
import ./suds
import ./waiting

// The tray before a launch. It only borrows its parts, since one is made for every frame.
pub data Preview {
  course: read Course,
  // The layout from before any drag that's under way.
  settled: read Layout,
  soap: read Snapshot,
  lineup: [Voyage],
  trials: [Voyage],
  selected: Crew,
  is_laying_out: Bool,
}

pub fn draw_plan(pen: Pen, layer: OffscreenCanvas, shown: Preview, seconds: F64) {
  scenery.draw_water(pen, seconds)
  suds.draw(pen, layer, shown.soap, is_tinted: true)
  scenery.draw_glitter(pen, glitter.sprinkled, seconds)
  scenery.draw_fixtures(pen, shown.course, shown.settled, seconds)
  for trial in shown.trials {
    chart.draw_trial(pen, trial, trial.boat.crew == shown.selected, seconds)
  }

  for place, planned in shown.lineup {
    is_selected = planned.boat.crew == shown.selected and not shown.is_laying_out
    chart.draw_planned(pen, planned, place, is_selected)
  }
}

pub fn draw_race(
  pen: Pen,
  layer: OffscreenCanvas,
  shown: Recording,
  step: F64,
  is_tinted: Bool,
  seconds: F64,
) {
  whole_step = step.to_int_clamped()
  scenery.draw_water(pen, seconds)
  suds.draw(pen, layer, shown.soap_at(step), is_tinted)
  scenery.draw_glitter(pen, shown.glitter_at(step), seconds)
  scenery.draw_fixtures(pen, shown.plan.venue.course(), shown.plan.venue.layout(), seconds)
  if is_tinted {
    for sailed in shown.race.voyages { marks.draw_track(pen, sailed, whole_step) }
  }

  for sailed in shown.race.voyages { waiting.draw_below(pen, sailed, step) }
  racing.draw_boats(pen, shown.race, step)
  if is_tinted {
    for sailed in shown.race.voyages { marks.draw_incidents(pen, sailed, whole_step) }
  }

  for place, sailed in shown.race.voyages { waiting.draw_above(pen, sailed, place, step) }
}
