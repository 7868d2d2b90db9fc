import random
import ./harbor { Harbor }
import ./helpers {
  course_of, crossing, drawn_fleet, drawn_layout, drawn_patterns, entry, fan_with_tail, leg, raced,
  rigged,
}
import ./hull { Hull, Reach, astern }
import ./layout { Berth, Circle, Layout }
import ./levels { Level }
import ./patterns { Pattern }
import ./puzzle { flaw_in }
import ./story
import ./vector { Vector }
import ./venue { Venue }
import ./body

test "the boats leave in the order given, two seconds apart" {
  race = raced([entry(:iris, :skiff, 1), entry(:coral, :skiff, 1), entry(:sunny, :skiff, 1)])
  expect race.voyages.map(it => (it.boat.crew, it.launch_step))
    == [(:iris, 0), (:coral, 60), (:sunny, 120)]
  expect race.voyages[1].pose_at(60.0) == crossing.leg(:coral).berth
  expect race.voyages[1].pose_at(90.0).position.x > 70.0
  expect race.voyages.all(it => it.launch_step + it.track.size == race.steps + 1)
}

test "a star appears at the first step at which the hull is wholly inside" {
  race = raced([entry(:coral, :skiff, 0), entry(:iris, :skiff, 2)])
  iris = race.voyages[1]
  afloat = iris.track.find_where(
    pose => iris.boat.body.outline.all(
      corner => pose.place(corner).distance_to(Vector(470, 45)) <= 40.0
    )
  ) else panic("it was never inside")
  expect (race.docked_by(59 + afloat), race.docked_by(60 + afloat)) == (0, 1)
}

test "each notch pours for as long as its own dabs last, even in the harbor" {
  var poured = List<Int>()
  entries = [
    rigged(:iris, Pattern.skiff.hull(), [(astern, 1), (astern, 3)]),
    entry(:coral, :skiff, 3),
  ]
  race = run(crossing, entries, (_, surface) => {
    poured.push(surface.films[Int(Crew.iris)].amounts.sum(amount => Int(amount)))
  })

  expect race.docked_by(120) == 1
  one_dab = F64(poured[120] - poured[60])
  expect (F64(poured[60]) / one_dab).is_near(2.0, 0.02)
  expect (F64(poured[180]) / one_dab).is_near(4.0, 0.04)
  expect poured.last() == poured[180]
}

test "a boat that docks on its own stalls in an earlier boat's wake" {
  alone = trial(crossing, entry(:sunny, :skiff, 2))
  expect alone.boat.is_docked and alone.encounters.is_empty()

  race = raced([entry(:coral, :skiff, 3), entry(:iris, :skiff, 0), entry(:sunny, :skiff, 2)])
  last = race.voyages[2]
  (ending, step) = last.ending()
  expect race.docked_count() == 1
  expect ending == :stalled(:boat(:coral))

  // Coral's wake lies along y = 180, and has spread some 60 mm to each side. Sunny's bow is 25 mm
  // ahead of its center.
  met = last.pose_at(F64(last.encounters[0].first_step)).position.y
  expect 80.0 < met < 120.0 < last.pose_at(F64(step)).position.y < 200.0
}

test "a stalled boat can drift free, and still dock" {
  race = raced([entry(:coral, :skiff, 3), entry(:iris, :skiff, 0), entry(:sunny, :skiff, 3)])
  wake = crew.Source.boat(:coral)
  expect story.of(race.voyages[2]).map(it => it.what)
    == [:launched, :met(wake), :stalled(wake), :freed, :docked]
}

test "a boat that's short of soap is said to be" {
  expect trial(crossing, entry(:coral, :skiff, 0)).ending() == (:no_soap, 0)
  short = trial(crossing, entry(:coral, :skiff, 1))
  expect short.ending().0 == :out_of_soap and short.encounters.is_empty()
}

test "a barge that coasts into its harbor docks, whether it sails first, last or alone" {
  (tray, barge) = (course_of(:lanes), entry(:coral, :barge, 1))
  (sunny, iris) = (entry(:sunny, :skiff, 3), entry(:iris, :skiff, 2))
  expect raced([barge, iris, sunny], tray: tray).is_won()
  expect raced([iris, sunny, barge], tray: tray).is_won()
  expect trial(tray, barge).boat.is_docked
}

// The first boat away has four seconds longer than the last, which mustn't be what gets it home.
test "no race ends on a boat that would have docked in another four seconds" {
  set_time_limit(120s)
  sailing = entry(:coral, each(Pattern.all), 1)
  var dockings = 0
  for x in 230..335 by 3 {
    tray = Course { legs: List.filled(3, leg(50, 180, 0, Harbor(x, 180, 45))) }
    sailed = trial(tray, sailing)
    var longer = Race { voyages: line_up(tray, [sailing]) }, surface = tray.starting_water()
    for _ in 1..sailed.track.size + 120 { longer.advance(tray, edit surface) }
    expect sailed.docked_at == longer.voyages[0].docked_at
    if sailed.boat.is_docked { dockings += 1 }
  }

  expect 0 < dockings < 35  // Some harbors were within its reach, and some beyond it.
}

test "a spill stalls a boat as a wake does" {
  tray = Course { ..crossing, spills: [Disc(220.0, 180.0, 110.0)] }
  expect trial(tray, entry(:coral, :skiff, 3)).ending().0 == :stalled(:spill)
}

test "a boat that crosses both of the Spilled Suds is said to meet each" {
  sailed = trial(course_of(:suds), entry(:iris, :skiff, 4, bearing: 390))
  expect story.of(sailed).map(it => it.what) == [:launched, :met(:spill), :met(:spill), :blocked]
}

test "a boat that dips in and out of a spill's edge is said to meet it once" {
  // It crosses the first spill, and then skirts the second.
  sailed = trial(course_of(:suds), entry(:coral, :skiff, 5, bearing: 410))
  expect sailed.encounters.size > 2 and story.of(sailed).count(it => it.what is :met(_)) == 2
}

test "in water that's full of soap, a boat stalls at its berth" {
  stuck = trial(Course { ..crossing, stirred_soap: 10_000 }, entry(:coral, :dart, 3))
  expect stuck.ending().0 == :stalled(:spill)
  expect stuck.track.all(pose => pose == crossing.leg(:coral).berth)
}

test "a skiff in cloudy water stalls once, when its soap has gone" {
  sailed = trial(Venue.level(:sink).tray(:cloudy), entry(:coral, :skiff, 2))
  expect story.of(sailed).map(it => it.what) == [:launched, :met(:spill), :stalled(:spill)]
  expect sailed.ending().1 > 120
}

test "the side of the tray stops a boat" {
  tray = Course { legs: List.filled(3, leg(400.0, 180.0, 0.0, Harbor(60, 60, 40))) }
  stopped = trial(tray, entry(:coral, :barge, 2))
  expect stopped.ending().0 == :blocked
  expect stopped.boat.corners().all(corner => corner.x <= 54_010)
}

test "a boat that has bumped to a stop isn't stalled by the suds that reach it later" {
  legs = List.filled(3, leg(480, 60, -45, Harbor(60, 60, 40)))
  stopped = trial(Course { legs, spills: [Disc(520, 140, 70)] }, entry(:coral, :barge, 5))
  incidents = story.of(stopped)
  expect incidents.map(it => it.what) == [:launched, :blocked, :met(:spill)]
  expect [0, 999].map(step => story.latest(stopped, step)) == [incidents[0], incidents[1]]
}

test "a boat never sails through a duck" {
  duck = Disc(200.0, each(180.0, 200.0), 25.0)
  sailed = trial(Course { ..crossing, ducks: [duck] }, entry(:coral, :skiff, 3))
  for pose in sailed.track {
    expect sailed.boat.body.corners_at(pose).all(it => it.vector().distance_to(duck.center) > 24.0)
  }
}

test "a duck stops a hull's long edge, as it does a corner" {
  half_moon = Hull { reaches: List.filled_by(60, i => if 15 <= i <= 45 { 320 } else { 70 }) }
  duck = Disc(140, 200, 20)
  sailed = trial(Course { ..crossing, ducks: [duck] }, rigged(:coral, half_moon, [(astern, 3)]))
  middle = (sailed.boat.body.outline[14] + sailed.boat.body.outline[15]) / 2.0
  gaps = sailed.track.map(pose => pose.place(middle).distance_to(duck.center) - duck.radius)
  expect (gaps.min() else 9.0).is_near(0.0, 0.5)
}

test "a boat never sails through another" {
  home = Harbor(500, 40, 30)
  tray = Course {
    legs: [leg(50.0, 180.0, 0.0, home), leg(200.0, 180.0, 0.0, home), leg(50.0, 50.0, 0.0, home)],
  }

  race = raced([entry(:sunny, :barge, 0), entry(:coral, :skiff, 3)], tray: tray)
  for step in 0..race.steps {
    places = race.voyages.map(it => it.pose_at(F64(step)).position)
    expect places[0].distance_to(places[1]) > 30.0
  }
}

test "a boat that's launched on top of another slides off it, and no further" {
  (home, berth) = (Harbor(500, 40, 30), Vector(270, 180))
  other = berth + each(Vector(0, 0), Vector(-5, 11), Vector(7, 1))
  legs = [leg(berth.x, berth.y, 0, home), leg(other.x, other.y, 100, home), leg(50, 50, 0, home)]
  entries = [entry(:sunny, each(Pattern.fish, :barge, :pip), 0), entry(:coral, :dart, 0)]

  // Neither has any soap, so all that they do is get out of each other's way.
  boats = raced(entries, tray: Course { legs }).voyages.map(it => it.boat)
  for i, vessel in boats {
    fender = boats[1 - i].fender()
    expect vessel.corners().all(it => it.vector().distance_to(fender.center) > fender.radius - 0.1)
    expect vessel.pose.position.distance_to(berth) < 40.0
  }
}

// How many millimeters any part of an outline ever went into a side or a duck. This places the
// outline as the drawing does, and not as the rules do.
fn deepest_intrusion(race: Race, tray: Course) -> F64 {
  var deepest = 0.0
  for sailed in race.voyages {
    outline = points_along(sailed.boat.design.hull.outline())
    for pose in sailed.track {
      for point in outline {
        place = pose.place(point - sailed.boat.body.balance_point)
        for depth in [-place.x, -place.y, place.x - 540.0, place.y - 360.0] {
          deepest = max(deepest, depth)
        }

        for duck in tray.ducks {
          deepest = max(deepest, duck.radius - place.distance_to(duck.center))
        }
      }
    }
  }

  deepest
}

// These are the corners, and points no more than 4 mm apart between them.
fn points_along(corners: [Vector]) -> List<Vector> {
  var points = List<Vector>()
  for i, from in corners {
    edge = corners[(i + 1) % corners.size] - from
    parts = (edge.length() / 4.0).ceil().to_int_clamped()
    for part in 0..parts { points.push(from + edge * (F64(part) / F64(parts))) }
  }

  points
}

test "two boats that meet at a berth don't carry each other off through the side" {
  tray = course_of(:suds)
  entries = [
    entry(:iris, :fish, 5, bearing: 365),
    rigged(:sunny, Pattern.fish.hull(), [(34, 2), (327, 2), (342, 0)]),
    rigged(:coral, Pattern.dart.hull(), []),
  ]

  race = raced(entries, tray: tray)
  expect deepest_intrusion(race, tray) < 0.01
  expect race.voyages[2].boat.pose.position.distance_to(tray.leg(:coral).berth.position) < 40.0
}

test "a boat that's launched on another doesn't shove it through the side" {
  home = Harbor(500, 40, 30)
  tray = Course { legs: [leg(20, 20, 45, home), leg(34, 34, 0, home), leg(270, 180, 0, home)] }
  race = raced([entry(:coral, :pip, 0), entry(:sunny, :barge, 0)], tray: tray)
  expect deepest_intrusion(race, tray) < 0.01
}

test "a boat sticks in a gap that's too narrow for it, and a smaller one gets through" {
  tray = Course {
    legs: List.filled(3, leg(60, 180, 0, Harbor(330, 180, 60))),
    ducks: [Disc(200, 138, 25), Disc(200, 222, 25)],
  }

  wide = raced([entry(:coral, :barge, 3)], tray: tray)
  expect wide.voyages[0].ending().0 == :blocked and deepest_intrusion(wide, tray) < 0.51
  expect wide.voyages[0].ending().1 < 120  // That's long before its soap runs out.
  expect trial(tray, entry(:coral, :pip, 3)).boat.is_docked
}

test "a boat that meets the side at a slant slides along it" {
  tray = Course { legs: List.filled(3, leg(60, 50, -20, Harbor(60, 300, 40))) }
  sailed = trial(tray, entry(:coral, :skiff, 3))
  touched = sailed.track.first_where(pose => sailed.boat.body.corners_at(pose).any(it => it.y <= 1))
    else panic("it missed the side")
  expect sailed.boat.pose.position.x > touched.position.x + 150.0
}

test "any fleet finishes in time, with every hull inside the tray and out of the ducks" {
  set_time_limit(120s)
  seed = each(0..90)
  tray = Level.all.get(seed % (Level.all.size + 1)).map(course_of) else crossing
  race = raced(drawn_fleet(seed), tray: tray)
  expect race.steps < step_limit
  expect deepest_intrusion(race, tray) < 0.51
  for sailed in race.voyages {
    expect sailed.track.all(pose => 0.0 < pose.position.x < 540.0 and 0.0 < pose.position.y < 360.0)
    expect sailed.launch_step <= sailed.ending().1 <= race.steps
    expect story.of(sailed).any(it => it.what == :docked) == sailed.boat.is_docked
  }
}

test "any hull that's driven at a duck goes no further in than paper gives" {
  set_time_limit(120s)
  var chance = random.new(u64(each(0..30)))
  tray = Course { ..crossing, ducks: [Disc(120, 160.0 + 40.0 * chance.float(), 20)] }

  // A hull of six wide lobes has long edges that a duck can reach, unlike a jagged one.
  lobes = List.filled_by(6, _ => Reach(70 + chance.below(251)))
  paper = Hull { reaches: List.filled_by(60, spoke => lobes[spoke / 10]) }
  expect deepest_intrusion(raced([rigged(:coral, paper, [(astern, 4)])], tray: tray), tray) < 0.51
}

test "in dishwater, no boat of any fleet leaves its berth" {
  tray = Course { ..course_of(:sink), stirred_soap: levels.Stirring.dishwater.soap }
  for sailed in raced(drawn_fleet(each(0..10)), tray: tray).voyages {
    expect sailed.track.all(pose => pose == tray.leg(sailed.boat.crew).berth)
  }
}

test "in any legal tray, any fleet finishes in time, inside the tray and out of the ducks" {
  set_time_limit(120s)
  seed = each(0..60)
  tray = drawn_layout(seed).course()
  race = raced(drawn_fleet(seed), tray: tray)
  expect race.steps < step_limit and deepest_intrusion(race, tray) < 0.51
  for sailed in race.voyages {
    expect sailed.track.all(pose => 0.0 < pose.position.x < 540.0 and 0.0 < pose.position.y < 360.0)
    expect sailed.launch_step <= sailed.ending().1 <= race.steps
  }
}

// No level has a berth like this.
test "a hull that's hemmed into a corner starts clear of the ducks, and is soon inside the tray" {
  set_time_limit(120s)
  pieces = Layout {
    ..Level.sink.layout(),
    berths: [Berth(45, 45, 15 * each(0..24)), Berth(300, 130, 0), Berth(300, 230, 0)],
    ducks: [
      Circle(154, 60, 60),
      Circle(109, 45, 14),
      Circle(45, 109, 14),
      Circle(123, 123, 60),
    ],
  }

  expect flaw_in(pieces) is none
  fan = fan_with_tail(0, each(6, 8))
  sailed = trial(pieces.course(), rigged(:coral, fan, [(each(astern, 0), 2)]))
  expect sailed.boat.body.reach() < 50.0
  expect sailed.track[2..].all(
    pose => pieces.course().has_room_for(sailed.boat.body.corners_at(pose))
  )
}

// Sums up where each boat's bow was at each step, and when each line of its log came.
fn fingerprint(race: Race) -> Int {
  var sum = 0
  for sailed in race.voyages {
    bows = sailed.track.map(pose => sailed.boat.body.corners_at(pose)[0])
    for number in bows.flat_map(it => [it.x, it.y]) + story.of(sailed).map(it => it.step) {
      sum = (sum * 31 + number).floor_mod(1_000_003)
    }
  }

  sum
}

// Saved stars were won in races like these, in which boats meet the sides and ducks, but not each
// other.
const recorded_races: List<(Int, Int)> = [
  (2, 510471), (6, 17004), (14, 263956), (18, 864958), (22, 147983), (26, 99683), (30, 967260),
  (42, 39733), (46, 178137), (50, 522789), (58, 98900), (66, 798612), (70, 843757), (74, 470454),
  (78, 50251), (82, 746099), (86, 554702), (94, 759609), (98, 771613), (106, 70817),
]

test "a race in which no two boats touch goes exactly as it was recorded" {
  set_time_limit(120s)
  (seed, recorded) = each(recorded_races)
  expect fingerprint(raced(drawn_fleet(seed), tray: drawn_layout(seed / 4).course())) == recorded
}

fn docking_times(race: Race) -> List<Text> {
  race.voyages.filter_map(it => it.docked_at).map(step => (F64(step) / 30.0).to_fixed(1))
}

test "boats that keep to their lanes dock at their usual times" {
  skiffs = [entry(:coral, :skiff, 1), entry(:sunny, :skiff, 3), entry(:iris, :skiff, 2)]
  expect docking_times(raced(skiffs, tray: course_of(:lanes))) == ["3.6", "7.9", "8.7"]
  darts = Crew.all.map(name => entry(name, :dart, 3))
  expect docking_times(raced(darts, tray: course_of(:sink))) == ["5.3", "7.3", "9.3"]
}

// The furthest that a boat goes in any second after her log has ended her race.
fn most_covered_after_ending(sailed: Voyage) -> F64 {
  places = sailed.track[sailed.ending().1 - sailed.launch_step..].map(it => it.position)
  moves = List.filled_by(places.size - 1, i => places[i].distance_to(places[i + 1]))
  List.filled_by(moves.size, i => moves[i..min(i + 30, moves.size)].sum()).max() else 0.0
}

test "a Fish that has bumped to a stop isn't swept along by a Skiff that she doesn't slow" {
  (tray, iris) = (course_of(:sink), entry(:iris, :skiff, 3))
  race = raced(
    [entry(:coral, :skiff, 1), entry(:sunny, :fish, 2, bearing: astern + 50), iris],
    tray: tray,
  )
  expect most_covered_after_ending(race.voyages[1]) < 30.0

  // With nothing in her way, Iris keeps to 70 mm a second here.
  track = race.voyages[2].track
  expect track[90].position.distance_to(track[120].position) < 50.0
}

test "a Skiff that has bumped to a stop isn't swept along the side by another" {
  (coral, iris) =
    (entry(:coral, :skiff, 3, bearing: astern + 30), entry(:iris, :skiff, 5, bearing: astern + 30))
  race = raced([coral, entry(:sunny, :skiff, 1), iris], tray: course_of(:sink))
  expect most_covered_after_ending(race.voyages[0]) < 30.0
}

test "no boat covers 30 mm in a second once her log has her stopped, stalled or out of soap" {
  set_time_limit(300s)
  seed = each(0..400)
  race = if seed % 4 == 0 {
    raced(drawn_fleet(seed), tray: drawn_layout(seed).course())
  } else {
    raced(drawn_patterns(seed), tray: course_of(Level.all[seed / 4 % Level.all.size]))
  }

  for sailed in race.voyages {
    // A boat that never had any soap is left to the pull of the water, which may be strong.
    if sailed.ending().0 != :no_soap { expect most_covered_after_ending(sailed) < 30.0 }
  }
}

test "a boat that lies in another's way is only nudged, whatever their hulls and however they meet" {
  set_time_limit(120s)
  var chance = random.new(u64(each(0..150)))
  (home, across) = (Harbor(500, 40, 30), 135.0 + 90.0 * chance.float())
  legs = [
    leg(50, 180, 0, home),
    leg(200, across, 360.0 * chance.float(), home),
    leg(50, 50, 0, home),
  ]
  (idle, sailing) = (Pattern.all[chance.below(5)], Pattern.all[chance.below(5)])
  tray = Course { legs }
  var race = Race { voyages: line_up(tray, [entry(:sunny, idle, 0), entry(:coral, sailing, 4)]) }
  var surface = tray.starting_water(), carried = 0.0
  for _ in 0..300 {
    was = copy race.voyages[0].boat
    race.advance(tray, edit surface)
    now = race.voyages[0].boat

    // The other's wake pulls her along too, but that shows in her own speed.
    carried += max(
      was.pose.position.distance_to(now.pose.position) - max(was.speed(), now.speed()) / 30.0,
      0.0,
    )
  }

  expect carried < 20.0
}

test "a spent boat that's shoved off another's berth has the last line of her log after that" {
  home = Harbor(500, 40, 30)
  alone = trial(Course { legs: List.filled(3, leg(50, 180, 0, home)) }, entry(:coral, :pip, 1))
  (stop, berth) = (alone.ending().1, alone.pose_at(120.0).position)
  tray = Course {
    legs: [leg(50, 180, 0, home), leg(50, 50, 0, home), leg(berth.x, berth.y + 2.0, 0, home)],
  }

  shoved = raced(
    [entry(:coral, :pip, 1), entry(:sunny, :pip, 0), entry(:iris, :barge, 0)],
    tray: tray,
  ).voyages[0]
  expect stop < 120 < shoved.ending().1 and most_covered_after_ending(shoved) < 18.0
}

// How many millimeters a hull is over each side of the tray, or 0 if it isn't.
fn overhangs(sailed: Voyage, pose: body.Pose) -> List<F64> {
  places = sailed.boat.body.outline.map(corner => pose.place(corner))
  beyond = places.map(it => [-it.x, -it.y, it.x - 540.0, it.y - 360.0])
  List.filled_by(4, side => max(beyond.map(it => it[side]).max() else 0.0, 0.0))
}

test "two boats that have docked over a berth don't shove its boat out through the side" {
  pieces = Layout {
    berths: [Berth(130, 135, 160), Berth(130, 225, 210), Berth(45, 180, 0)],
    harbors: [Circle(50, 160, 30), Circle(50, 200, 30), Circle(400, 180, 60)],
  }

  fan = rigged(:iris, fan_with_tail(30, 7), [(astern, 2)])
  entries = [entry(:coral, :skiff, 2), entry(:sunny, :skiff, 2), fan]
  race = raced(entries, tray: pieces.course())
  expect flaw_in(pieces) is none and docking_times(race) == ["1.8", "3.8"]

  iris = race.voyages[2]
  over_the_left = iris.track.map(pose => overhangs(iris, pose)[0])
  expect over_the_left[0].is_near(2.9, 0.05)
  expect over_the_left.all(it => it <= 3.4) and over_the_left[2..].all(it => it < 0.01)
}

test "whatever boats lie at its berth, a hull goes no further out, and is inside within two steps" {
  set_time_limit(120s)
  var chance = random.new(u64(each(0..80)))
  (x, y, inward) = [
    (45, 180, 0), (270, 45, 90), (495, 180, 180), (270, 315, 270), (45, 45, 0), (495, 315, 270),
  ][chance.below(6)]
  (home, berth) = (Harbor(270, 180, 14), Vector(F64(x), F64(y)))
  var legs = List.filled_by(2, _ => {
    place = berth + Vector(30.0 * chance.float() - 15.0, 30.0 * chance.float() - 15.0)

    // Half of them dock where they lie, and then nothing moves them.
    there = Harbor(place.x.to_int_clamped(), place.y.to_int_clamped(), 40)
    leg(place.x, place.y, 360.0 * chance.float(), if chance.below(2) == 0 { there } else { home })
  })

  legs.push(leg(berth.x, berth.y, F64(inward + chance.below(21) - 10), home))
  fan = rigged(:iris, fan_with_tail(30, 7), [(chance.below(720), 2)])
  idle = [Crew.coral, :sunny].map(name => entry(name, Pattern.all[chance.below(5)], 0))
  iris = raced(idle + [fan], tray: Course { legs }).voyages[2]
  at_berth = overhangs(iris, iris.track[0])
  expect at_berth.any(it => it > 2.0)
  for step, pose in iris.track {
    for side, over in overhangs(iris, pose) {
      expect over < 0.51 + if step < 2 { at_berth[side] } else { 0.0 }
    }
  }
}
