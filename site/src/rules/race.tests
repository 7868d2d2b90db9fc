// When a race's boats leave, pour and dock, and when it ends. log.tests, bumps.tests and
// sides.tests have what happens to them on the way.
import ./harbor { Harbor }
import ./helpers {
  course_of, crossing, deepest_intrusion, docking_times, drawn_entries, drawn_layout, entry, leg,
  raced, rigged,
}
import ./hull { astern }
import ./levels { Level }
import ./patterns { Pattern }
import ./story
import ./vector { Vector }

// Sails for just this many steps, whether or not the race would have been called. `watch` is shown
// the race after each.
pub fn sailed_for(steps: Int, course: Course, entries: [Entry], watch: fn(Race)) -> Race {
  var race = Race { voyages: line_up(course, entries) }, surface = course.starting_water()
  for _ in 0..steps {
    race.advance(course, edit surface)
    watch(race)
  }

  race
}

test "the boats leave in the order given, two seconds apart" {
  race = raced([entry(:iris, :skiff, 1), entry(:coral, :skiff, 1), entry(:sunny, :skiff, 1)])
  expect race.voyages.map(it => (it.boat.crew, it.launch_step))
    == [(:iris, 0), (:coral, 60), (:sunny, 120)]
  expect race.voyages[1].pose_at(60.0) == crossing.leg(:coral).berth
  expect race.voyages[1].pose_at(90.0).position.x > 70.0
  expect race.voyages.all(it => it.launch_step + it.track.size == race.steps + 1)
}

test "a star appears at the first step at which the hull is wholly inside" {
  race = raced([entry(:coral, :skiff, 0), entry(:iris, :skiff, 2)])
  iris = race.voyages[1]
  afloat = iris.track.find_where(
    pose => iris.boat.body.outline.all(
      corner => pose.place(corner).distance_to(Vector(470, 45)) <= 40.0
    )
  ) else panic("it was never inside")
  expect (race.docked_by(59 + afloat), race.docked_by(60 + afloat)) == (0, 1)
}

test "each notch pours for as long as its own dabs last, even in the harbor" {
  var poured = List<Int>()
  entries = [
    rigged(:iris, Pattern.skiff.hull(), [(astern, 1), (astern, 3)]),
    entry(:coral, :skiff, 3),
  ]
  race = run(crossing, entries, (_, surface) => {
    poured.push(surface.films[Int(Crew.iris)].amounts.sum(amount => Int(amount)))
  })

  expect race.docked_by(120) == 1
  one_dab = F64(poured[120] - poured[60])
  expect (F64(poured[60]) / one_dab).is_near(2.0, 0.02)
  expect (F64(poured[180]) / one_dab).is_near(4.0, 0.04)
  expect poured.last() == poured[180]
}

test "in dishwater, no boat of any fleet leaves its berth" {
  course = course_of(:sink).stirred(:dishwater)
  for sailed in raced(drawn_entries(each(0..10)), course: course).voyages {
    expect sailed.track.all(pose => pose == course.leg(sailed.boat.crew).berth)
  }
}

test "a barge that coasts into its harbor docks, whether it sails first, last or alone" {
  (course, barge) = (course_of(:lanes), entry(:coral, :barge, 1))
  (sunny, iris) = (entry(:sunny, :skiff, 3), entry(:iris, :skiff, 2))
  expect raced([barge, iris, sunny], course: course).is_won()
  expect raced([iris, sunny, barge], course: course).is_won()
  expect trial(course, barge).boat.is_docked
}

// The first boat away has four seconds longer than the last, which mustn't be what gets it home.
test "no race ends on a boat that would have docked in another four seconds" {
  set_time_limit(120s)
  sailing = entry(:coral, each(Pattern.all), 1)
  var dockings = 0
  for x in 230..335 by 3 {
    course = Course { legs: List.filled(3, leg(50, 180, 0, Harbor(x, 180, 45))) }
    sailed = trial(course, sailing)
    longer = sailed_for(sailed.track.size - 1 + 120, course, [sailing], _ => {})
    expect sailed.docked_at == longer.voyages[0].docked_at
    if sailed.boat.is_docked { dockings += 1 }
  }

  expect 0 < dockings < 35  // Some harbors were within its reach, and some beyond it.
}

test "in a level or any legal tray, any fleet finishes in time, inside it and out of the ducks" {
  set_time_limit(240s)
  is_laid_out = each(false, true)
  seed = each(0..if is_laid_out { 60 } else { 90 })
  ready_made = Level.all.map(course_of) + [crossing]
  course = if is_laid_out {
    drawn_layout(seed).course()
  } else {
    ready_made[seed % ready_made.size]
  }

  race = raced(drawn_entries(seed), course: course)
  expect race.steps < step_limit and deepest_intrusion(race, course) < 0.51
  for sailed in race.voyages {
    expect sailed.track.all(pose => 0.0 < pose.position.x < 540.0 and 0.0 < pose.position.y < 360.0)
    expect sailed.launch_step <= sailed.ending().1 <= race.steps
    expect story.of(sailed).any(it => it.what == :stopped(:docked)) == sailed.boat.is_docked
  }
}

test "boats that keep to their lanes dock at their usual times" {
  skiffs = [entry(:coral, :skiff, 1), entry(:sunny, :skiff, 3), entry(:iris, :skiff, 2)]
  expect docking_times(raced(skiffs, course: course_of(:lanes))) == ["3.6", "7.9", "8.7"]
  darts = Crew.all.map(name => entry(name, :dart, 3))
  expect docking_times(raced(darts, course: course_of(:sink))) == ["5.3", "7.3", "9.3"]
}

// Sums up where each boat's bow was at each step, and when each line of its log came.
fn fingerprint(race: Race) -> Int {
  var sum = 0
  for sailed in race.voyages {
    bows = sailed.track.map(pose => sailed.boat.body.corners_at(pose)[0])
    for number in bows.flat_map(it => [it.x, it.y]) + story.of(sailed).map(it => it.step) {
      sum = (sum * 31 + number).floor_mod(1_000_003)
    }
  }

  sum
}

// Saved stars were won in races like these, in which boats meet the sides and ducks, but not each
// other.
const recorded_races: List<(Int, Int)> = [
  (2, 510471), (6, 17004), (14, 263956), (18, 864958), (22, 147983), (26, 99683), (30, 967260),
  (42, 39733), (46, 178137), (50, 522789), (58, 98900), (66, 798612), (70, 843757), (74, 470454),
  (78, 50251), (82, 746099), (86, 554702), (94, 759609), (98, 771613), (106, 70817),
]

test "a race in which no two boats touch goes exactly as it was recorded" {
  set_time_limit(120s)
  (seed, recorded) = each(recorded_races)
  expect fingerprint(raced(drawn_entries(seed), course: drawn_layout(seed / 4).course()))
    == recorded
}
