// What a boat's log says of the used water that she meets, and of how her race ends.
import ./course { Course, Disc }
import ./crew { Source }
import ./harbor { Harbor }
import ./helpers { course_of, crossing, entry, leg, raced }
import ./race { trial }
import ./story

test "a boat that's short of soap is said to be" {
  expect trial(crossing, entry(:coral, :skiff, 0)).ending() == (:no_soap, 0)
  short = trial(crossing, entry(:coral, :skiff, 1))
  expect short.ending().0 == :out_of_soap and short.encounters.is_empty()
}

test "a boat that docks on its own stalls in an earlier boat's wake" {
  alone = trial(crossing, entry(:sunny, :skiff, 2))
  expect alone.boat.is_docked and alone.encounters.is_empty()

  race = raced([entry(:coral, :skiff, 3), entry(:iris, :skiff, 0), entry(:sunny, :skiff, 2)])
  last = race.voyages[2]
  (ending, step) = last.ending()
  expect race.docked_count() == 1
  expect ending == :stalled(:boat(:coral))

  // Coral's wake lies along y = 180, and has spread some 60 mm to each side. Sunny's bow is 25 mm
  // ahead of its center.
  met = last.pose_at(F64(last.encounters[0].first_step)).position.y
  expect 80.0 < met < 120.0 < last.pose_at(F64(step)).position.y < 200.0
}

test "a stalled boat can drift free, and still dock" {
  race = raced([entry(:coral, :skiff, 3), entry(:iris, :skiff, 0), entry(:sunny, :skiff, 3)])
  wake = Source.boat(:coral)
  expect story.of(race.voyages[2]).map(it => it.what)
    == [:launched, :met(wake), :stopped(:stalled(wake)), :freed, :stopped(:docked)]
}

test "a spill stalls a boat as a wake does" {
  course = Course { ..crossing, spills: [Disc(220.0, 180.0, 110.0)] }
  expect trial(course, entry(:coral, :skiff, 3)).ending().0 == :stalled(:spill)
}

test "a boat that crosses both of the Spilled Suds is said to meet each" {
  sailed = trial(course_of(:suds), entry(:iris, :skiff, 4, bearing: 390))
  expect story.of(sailed).map(it => it.what)
    == [:launched, :met(:spill), :met(:spill), :stopped(:blocked)]
}

test "a boat that dips in and out of a spill's edge is said to meet it once" {
  // It crosses the first spill, and then skirts the second.
  sailed = trial(course_of(:suds), entry(:coral, :skiff, 5, bearing: 410))
  expect sailed.encounters.size > 2 and story.of(sailed).count(it => it.what is :met(_)) == 2
}

test "in water that's full of soap, a boat stalls at its berth" {
  stuck = trial(Course { ..crossing, stirred_soap: 10_000 }, entry(:coral, :dart, 3))
  expect stuck.ending().0 == :stalled(:spill)
  expect stuck.track.all(pose => pose == crossing.leg(:coral).berth)
}

test "a skiff in cloudy water stalls once, when its soap has gone" {
  sailed = trial(course_of(:sink).stirred(:cloudy), entry(:coral, :skiff, 2))
  expect story.of(sailed).map(it => it.what)
    == [:launched, :met(:spill), :stopped(:stalled(:spill))]
  expect sailed.ending().1 > 120
}

test "a boat that has bumped to a stop isn't stalled by the suds that reach it later" {
  legs = List.filled(3, leg(480, 60, -45, Harbor(60, 60, 40)))
  stopped = trial(Course { legs, spills: [Disc(520, 140, 70)] }, entry(:coral, :barge, 5))
  incidents = story.of(stopped)
  expect incidents.map(it => it.what) == [:launched, :stopped(:blocked), :met(:spill)]
  expect [0, 999].map(step => story.latest(stopped, step)) == [incidents[0], incidents[1]]
}
