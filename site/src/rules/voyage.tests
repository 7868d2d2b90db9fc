import ./course { Disc, Leg }
import ./crew { Crew }
import ./harbor { Harbor }
import ./helpers { course_of, crossing, drawn_entries, entry, raced, rigged }
import ./hull { astern }
import ./levels { Level }
import ./patterns { Pattern }
import ./race { Entry }
import ./story
import ./vector { Vector }

// No harbor can take a boat here, so none docks before it has met the water that's in its way.
const harborless = Course { legs: crossing.legs.map(it => Leg { ..it, harbor: Harbor(0, 0, 1) }) }

// Whose used water a hull is in, worked out plainly from the water.
fn plain_source(name: Crew, corners: [Spot], surface: Water) -> Source? {
  var thickest = 0, whose = Source.boat(name)
  for source in sources.filter(it => it != :boat(name)) {
    for corner in corners {
      soap = surface.soap_from(source, corner)
      if soap >= 1_000 and soap > thickest { (thickest, whose) = (soap, source) }
    }
  }

  // Thick soap, which is 3,000 to a cell, leaves a tension of 50,580.
  tensions = List.filled_by(60, edge => pull.tension_on_edge(surface, corners, edge))
  if thickest >= 3_000 or tensions.all(it => it <= 50_580) { whose } else { none }
}

// Returns whose water the last boat's log says that it was in, stretch by stretch. It first runs
// the race again, to compare that log with the water at each step while the boat had soap.
fn checked_log(course: Course, entries: [Entry]) -> List<Source> {
  sailed = raced(entries, course: course).voyages[entries.size - 1]
  _ = race.run(course, entries, (step, surface) => {
    afloat = step - sailed.launch_step
    if not 0 < afloat < 120 { return }
    actual =
      plain_source(sailed.boat.crew, sailed.boat.body.corners_at(sailed.track[afloat]), surface)
    logged = sailed.encounters.first_where(it => it.first_step <= step <= it.last_step)
    expect logged?.source == actual
    if logged?.stalled_at == step {
      expect sailed.track[afloat].position.distance_to(sailed.track[afloat - 1].position) < 0.6
    }
  })

  sailed.encounters.map(it => it.source)
}

test "two spills with clean water between them are two stretches" {
  course = Course { ..harborless, spills: [Disc(110, 180, 14), Disc(215, 180, 30)] }
  expect checked_log(course, [entry(:coral, :skiff, 2)]) == [:spill, :spill]
}

test "a boat that sails straight from a spill into a wake has a stretch in each" {
  course = Course { ..harborless, spills: [Disc(150, 115, 28)] }
  entries = [entry(:coral, :skiff, 2), entry(:sunny, :skiff, 2)]
  expect checked_log(course, entries) == [:spill, :boat(:coral)]
}

test "a boat with soap on every side is in its own wake" {
  smothered = rigged(:iris, Pattern.pip.hull(), [(0, 2), (240, 2), (480, 2)])
  expect checked_log(harborless, [smothered]) == [:boat(:iris)]
}

test "a boat that slides along the side of the tray meets a spill there" {
  slanted = Leg {
    ..harborless.leg(:coral),
    berth: Pose { position: Vector(60, 30), heading: -0.5 },
  }

  course = Course { legs: List.filled(3, slanted), spills: [Disc(125, 5, 16)] }
  expect checked_log(course, [entry(:coral, :skiff, 2, bearing: astern - 30)]) == [:spill]
}

test "while any boat has soap, its log has it in another's water just when it is" {
  set_time_limit(120s)
  seed = each(0..40)
  (course, entries) = (course_of(Level.all[seed % Level.all.size]), drawn_entries(seed))
  finished = raced(entries, course: course)
  _ = race.run(course, entries, (step, surface) => {
    for sailed in finished.voyages {
      (vessel, afloat) = (sailed.boat, step - sailed.launch_step)
      has_docked = sailed.docked_at is some(arrival) and arrival <= step
      if has_docked or not 0 < afloat < vessel.steps_of_soap() { continue }
      actual = plain_source(vessel.crew, vessel.body.corners_at(sailed.track[afloat]), surface)
      logged = sailed.encounters.first_where(it => it.first_step <= step <= it.last_step)
      if actual != Source.boat(vessel.crew) { expect logged?.source == actual }
    }
  })
}

test "a stretch of used water starts with a ring, unless the boat has barely left that water" {
  var returns = 0
  for x in 150..300 by 5 {
    course = Course { ..harborless, spills: [Disc(110, 180, 14), Disc(F64(x), 180, 30)] }
    sailed = race.trial(course, entry(:coral, Pattern.all[x / 5 % 5], 2))
    rings = story.of(sailed).filter(it => it.what == :met(:spill)).map(it => it.step)
    expect rings[0] == sailed.encounters[0].first_step
    for i in 1..sailed.encounters.size {
      (left, entered) = (sailed.encounters[i - 1].last_step, sailed.encounters[i].first_step)
      gap = sailed.track[left].position.distance_to(sailed.track[entered].position)
      expect rings.has(entered) == (gap >= 30.0)
      returns += 1
    }
  }

  expect returns > 10
}

test "however soapy the water, a boat stalls under soap just if it can't get under way" {
  set_time_limit(120s)
  course = Course { ..harborless, stirred_soap: i32(500 * each(6..=20)) }
  sailed = race.trial(course, entry(:coral, each(Pattern.all), 2))
  speeds = List.filled_by(
    119,
    i => 30.0 * sailed.track[i].position.distance_to(sailed.track[i + 1].position),
  )
  has_stalled = sailed.encounters.any(it => it.stalled_at is some(step) and step < 120)
  expect has_stalled == speeds.all(speed => speed < 18.0)
}
