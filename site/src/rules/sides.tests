// How the tray's sides and the ducks keep a hull out.
import random
import ./body { Pose }
import ./course { Course, Disc }
import ./crew { Crew }
import ./harbor { Harbor }
import ./helpers {
  course_of, crossing, deepest_intrusion, docking_times, entry, fan_with_tail, leg, raced, rigged,
}
import ./hull { Hull, Reach, astern }
import ./layout { Berth, Circle, Layout }
import ./levels { Level }
import ./patterns { Pattern }
import ./puzzle { flaw_in }
import ./race { trial }
import ./vector { Vector }
import ./voyage { Voyage }

test "the side of the tray stops a boat" {
  course = Course { legs: List.filled(3, leg(400.0, 180.0, 0.0, Harbor(60, 60, 40))) }
  stopped = trial(course, entry(:coral, :barge, 2))
  expect stopped.ending().0 == :blocked
  expect stopped.boat.corners().all(corner => corner.x <= 54_010)
}

test "a boat that meets the side at a slant slides along it" {
  course = Course { legs: List.filled(3, leg(60, 50, -20, Harbor(60, 300, 40))) }
  sailed = trial(course, entry(:coral, :skiff, 3))
  touched = sailed.track.first_where(pose => sailed.boat.body.corners_at(pose).any(it => it.y <= 1))
    else panic("it missed the side")
  expect sailed.boat.pose.position.x > touched.position.x + 150.0
}

test "a boat never sails through a duck" {
  duck = Disc(200.0, each(180.0, 200.0), 25.0)
  sailed = trial(Course { ..crossing, ducks: [duck] }, entry(:coral, :skiff, 3))
  for pose in sailed.track {
    expect sailed.boat.body.corners_at(pose).all(it => it.vector().distance_to(duck.center) > 24.0)
  }
}

test "a duck stops a hull's long edge, as it does a corner" {
  half_moon = Hull { reaches: List.filled_by(60, i => if 15 <= i <= 45 { 320 } else { 70 }) }
  duck = Disc(140, 200, 20)
  sailed = trial(Course { ..crossing, ducks: [duck] }, rigged(:coral, half_moon, [(astern, 3)]))
  middle = (sailed.boat.body.outline[14] + sailed.boat.body.outline[15]) / 2.0
  gaps = sailed.track.map(pose => pose.place(middle).distance_to(duck.center) - duck.radius)
  expect (gaps.min() else 9.0).is_near(0.0, 0.5)
}

test "any hull that's driven at a duck goes no further in than paper gives" {
  set_time_limit(120s)
  var chance = random.new(u64(each(0..30)))
  course = Course { ..crossing, ducks: [Disc(120, 160.0 + 40.0 * chance.float(), 20)] }

  // A hull of six wide lobes has long edges that a duck can reach, unlike a jagged one.
  lobes = List.filled_by(6, _ => Reach(70 + chance.below(251)))
  paper = Hull { reaches: List.filled_by(60, spoke => lobes[spoke / 10]) }
  expect deepest_intrusion(raced([rigged(:coral, paper, [(astern, 4)])], course: course), course)
    < 0.51
}

test "a boat sticks in a gap that's too narrow for it, and a smaller one gets through" {
  course = Course {
    legs: List.filled(3, leg(60, 180, 0, Harbor(330, 180, 60))),
    ducks: [Disc(200, 138, 25), Disc(200, 222, 25)],
  }

  wide = raced([entry(:coral, :barge, 3)], course: course)
  expect wide.voyages[0].ending().0 == :blocked and deepest_intrusion(wide, course) < 0.51
  expect wide.voyages[0].ending().1 < 120  // That's long before its soap runs out.
  expect trial(course, entry(:coral, :pip, 3)).boat.is_docked
}

test "two boats that meet at a berth don't carry each other off through the side" {
  course = course_of(:suds)
  entries = [
    entry(:iris, :fish, 5, bearing: 365),
    rigged(:sunny, Pattern.fish.hull(), [(34, 2), (327, 2), (342, 0)]),
    rigged(:coral, Pattern.dart.hull(), []),
  ]

  race = raced(entries, course: course)
  expect deepest_intrusion(race, course) < 0.01
  expect race.voyages[2].boat.pose.position.distance_to(course.leg(:coral).berth.position) < 40.0
}

test "a boat that's launched on another doesn't shove it through the side" {
  home = Harbor(500, 40, 30)
  course = Course { legs: [leg(20, 20, 45, home), leg(34, 34, 0, home), leg(270, 180, 0, home)] }
  race = raced([entry(:coral, :pip, 0), entry(:sunny, :barge, 0)], course: course)
  expect deepest_intrusion(race, course) < 0.01
}

// No level has a berth like this.
test "a hull that's hemmed into a corner starts clear of the ducks, and is soon inside the tray" {
  set_time_limit(120s)
  pieces = Layout {
    ..Level.sink.layout(),
    berths: [Berth(45, 45, 15 * each(0..24)), Berth(300, 130, 0), Berth(300, 230, 0)],
    ducks: [
      Circle(154, 60, 60),
      Circle(109, 45, 14),
      Circle(45, 109, 14),
      Circle(123, 123, 60),
    ],
  }

  expect flaw_in(pieces) is none
  fan = fan_with_tail(0, each(6, 8))
  sailed = trial(pieces.course(), rigged(:coral, fan, [(each(astern, 0), 2)]))
  expect sailed.boat.body.reach() < 50.0
  expect sailed.track[2..].all(
    pose => pieces.course().has_room_for(sailed.boat.body.corners_at(pose))
  )
}

// How many millimeters a hull is over each side of the tray, or 0 if it isn't.
fn overhangs(sailed: Voyage, pose: Pose) -> List<F64> {
  places = sailed.boat.body.outline.map(corner => pose.place(corner))
  beyond = places.map(it => [-it.x, -it.y, it.x - 540.0, it.y - 360.0])
  List.filled_by(4, side => max(beyond.map(it => it[side]).max() else 0.0, 0.0))
}

test "two boats that have docked over a berth don't shove its boat out through the side" {
  pieces = Layout {
    berths: [Berth(130, 135, 160), Berth(130, 225, 210), Berth(45, 180, 0)],
    harbors: [Circle(50, 160, 30), Circle(50, 200, 30), Circle(400, 180, 60)],
  }

  fan = rigged(:iris, fan_with_tail(30, 7), [(astern, 2)])
  entries = [entry(:coral, :skiff, 2), entry(:sunny, :skiff, 2), fan]
  race = raced(entries, course: pieces.course())
  expect flaw_in(pieces) is none and docking_times(race) == ["1.8", "3.8"]

  iris = race.voyages[2]
  over_the_left = iris.track.map(pose => overhangs(iris, pose)[0])
  expect over_the_left[0].is_near(2.9, 0.05)
  expect over_the_left.all(it => it <= 3.4) and over_the_left[2..].all(it => it < 0.01)
}

test "whatever boats lie at its berth, a hull goes no further out, and is inside within two steps" {
  set_time_limit(120s)
  var chance = random.new(u64(each(0..80)))
  (x, y, inward) = [
    (45, 180, 0), (270, 45, 90), (495, 180, 180), (270, 315, 270), (45, 45, 0), (495, 315, 270),
  ][chance.below(6)]
  (home, berth) = (Harbor(270, 180, 14), Vector(F64(x), F64(y)))
  var legs = List.filled_by(2, _ => {
    place = berth + Vector(30.0 * chance.float() - 15.0, 30.0 * chance.float() - 15.0)

    // Half of them dock where they lie, and then nothing moves them.
    there = Harbor(place.x.to_int_clamped(), place.y.to_int_clamped(), 40)
    leg(place.x, place.y, 360.0 * chance.float(), if chance.below(2) == 0 { there } else { home })
  })

  legs.push(leg(berth.x, berth.y, F64(inward + chance.below(21) - 10), home))
  fan = rigged(:iris, fan_with_tail(30, 7), [(chance.below(720), 2)])
  idle = [Crew.coral, :sunny].map(name => entry(name, Pattern.all[chance.below(5)], 0))
  iris = raced(idle + [fan], course: Course { legs }).voyages[2]
  at_berth = overhangs(iris, iris.track[0])
  expect at_berth.any(it => it > 2.0)
  for step, pose in iris.track {
    for side, over in overhangs(iris, pose) {
      expect over < 0.51 + if step < 2 { at_berth[side] } else { 0.0 }
    }
  }
}
