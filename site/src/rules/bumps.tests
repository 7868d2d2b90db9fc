// What happens when two boats meet.
import random
import ./course { Course }
import ./harbor { Harbor }
import ./helpers { course_of, drawn_entries, drawn_layout, drawn_patterns, entry, leg, raced }
import ./hull { astern }
import ./levels { Level }
import ./patterns { Pattern }
import ./race { line_up, sailed_for, trial }
import ./vector { Vector }
import ./voyage { Voyage }

test "a boat never sails through another" {
  home = Harbor(500, 40, 30)
  course = Course {
    legs: [leg(50.0, 180.0, 0.0, home), leg(200.0, 180.0, 0.0, home), leg(50.0, 50.0, 0.0, home)],
  }

  race = raced([entry(:sunny, :barge, 0), entry(:coral, :skiff, 3)], course: course)
  for step in 0..race.steps {
    places = race.voyages.map(it => it.pose_at(F64(step)).position)
    expect places[0].distance_to(places[1]) > 30.0
  }
}

test "a boat that's launched on top of another slides off it, and no further" {
  (home, berth) = (Harbor(500, 40, 30), Vector(270, 180))
  other = berth + each(Vector(0, 0), Vector(-5, 11), Vector(7, 1))
  legs = [leg(berth.x, berth.y, 0, home), leg(other.x, other.y, 100, home), leg(50, 50, 0, home)]
  entries = [entry(:sunny, each(Pattern.fish, :barge, :pip), 0), entry(:coral, :dart, 0)]

  // Neither has any soap, so all that they do is get out of each other's way.
  boats = raced(entries, course: Course { legs }).voyages.map(it => it.boat)
  for i, vessel in boats {
    fender = boats[1 - i].fender().disc
    expect vessel.corners().all(it => it.vector().distance_to(fender.center) > fender.radius - 0.1)
    expect vessel.pose.position.distance_to(berth) < 40.0
  }
}

test "a boat that lies in another's way is only nudged, whatever their hulls and however they meet" {
  set_time_limit(120s)
  var chance = random.new(u64(each(0..150)))
  (home, across) = (Harbor(500, 40, 30), 135.0 + 90.0 * chance.float())
  legs = [
    leg(50, 180, 0, home),
    leg(200, across, 360.0 * chance.float(), home),
    leg(50, 50, 0, home),
  ]
  (idle, sailing) = (Pattern.all[chance.below(5)], Pattern.all[chance.below(5)])
  course = Course { legs }
  entries = [entry(:sunny, idle, 0), entry(:coral, sailing, 4)]
  var was = line_up(course, entries)[0].boat, carried = 0.0
  _ = sailed_for(300, course, entries, race => {
    now = race.voyages[0].boat

    // The other's wake pulls her along too, but that shows in her own speed.
    carried += max(
      was.pose.position.distance_to(now.pose.position) - max(was.speed(), now.speed()) / 30.0,
      0.0,
    )
    was = now
  })

  expect carried < 20.0
}

// The furthest that a boat goes in any second after her log has ended her race.
fn most_covered_after_ending(sailed: Voyage) -> F64 {
  places = sailed.track[sailed.ending().1 - sailed.launch_step..].map(it => it.position)
  moves = List.filled_by(places.size - 1, i => places[i].distance_to(places[i + 1]))
  List.filled_by(moves.size, i => moves[i..min(i + 30, moves.size)].sum()).max() else 0.0
}

test "a Fish that has bumped to a stop isn't swept along by a Skiff that she doesn't slow" {
  (course, iris) = (course_of(:sink), entry(:iris, :skiff, 3))
  race = raced(
    [entry(:coral, :skiff, 1), entry(:sunny, :fish, 2, bearing: astern + 50), iris],
    course: course,
  )
  expect most_covered_after_ending(race.voyages[1]) < 30.0

  // With nothing in her way, Iris keeps to 70 mm a second here.
  track = race.voyages[2].track
  expect track[90].position.distance_to(track[120].position) < 50.0
}

test "a Skiff that has bumped to a stop isn't swept along the side by another" {
  (coral, iris) =
    (entry(:coral, :skiff, 3, bearing: astern + 30), entry(:iris, :skiff, 5, bearing: astern + 30))
  race = raced([coral, entry(:sunny, :skiff, 1), iris], course: course_of(:sink))
  expect most_covered_after_ending(race.voyages[0]) < 30.0
}

test "a spent boat that's shoved off another's berth has the last line of her log after that" {
  home = Harbor(500, 40, 30)
  alone = trial(Course { legs: List.filled(3, leg(50, 180, 0, home)) }, entry(:coral, :pip, 1))
  (stop, berth) = (alone.ending().1, alone.pose_at(120.0).position)
  course = Course {
    legs: [leg(50, 180, 0, home), leg(50, 50, 0, home), leg(berth.x, berth.y + 2.0, 0, home)],
  }

  shoved = raced(
    [entry(:coral, :pip, 1), entry(:sunny, :pip, 0), entry(:iris, :barge, 0)],
    course: course,
  ).voyages[0]
  expect stop < 120 < shoved.ending().1 and most_covered_after_ending(shoved) < 18.0
}

test "no boat covers 30 mm in a second once her log has her stopped, stalled or out of soap" {
  set_time_limit(300s)
  seed = each(0..400)
  race = if seed % 4 == 0 {
    raced(drawn_entries(seed), course: drawn_layout(seed).course())
  } else {
    raced(drawn_patterns(seed), course: course_of(Level.all[seed / 4 % Level.all.size]))
  }

  for sailed in race.voyages {
    // A boat that never had any soap is left to the pull of the water, which may be strong.
    if sailed.ending().0 != :no_soap { expect most_covered_after_ending(sailed) < 30.0 }
  }
}
