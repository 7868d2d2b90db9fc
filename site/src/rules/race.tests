import random
import ./body { Pose }
import ./course { Leg }
import ./design { Notch }
import ./harbor { Harbor }
import ./hull { astern }
import ./patterns { Pattern }
import ./story
import ./vector { Vector }

fn leg(x: F64, y: F64, degrees: F64, home: Harbor) -> Leg {
  Leg { berth: Pose { position: Vector(x, y), heading: degrees.to_radians() }, harbor: home }
}

// Coral sails east, and Sunny sails south across its path. Iris is out of their way.
const crossing = Course {
  legs: [
    leg(50.0, 180.0, 0.0, Harbor(400, 180, 45)),
    leg(150.0, 40.0, 90.0, Harbor(150, 310, 45)),
    leg(350.0, 45.0, 0.0, Harbor(470, 45, 40)),
  ],
}

fn entry(name: Crew, pattern: Pattern, dabs: Int) -> Entry {
  Entry {
    crew: name,
    design: Design { hull: pattern.hull(), notches: [Notch { bearing: astern, dabs }] },
  }
}

fn raced(entries: [Entry], tray: Course = crossing) -> Race {
  run(tray, entries, (_, _) => {})
}

test "the boats leave in the order given, two seconds apart" {
  race = raced([entry(:iris, :skiff, 1), entry(:coral, :skiff, 1), entry(:sunny, :skiff, 1)])
  expect race.voyages.map(it => (it.boat.crew, it.launch_step))
    == [(:iris, 0), (:coral, 60), (:sunny, 120)]
  expect race.voyages[1].pose_at(60.0) == crossing.leg(:coral).berth
  expect race.voyages[1].pose_at(90.0).position.x > 70.0
}

test "a boat that docks on its own stalls in an earlier boat's wake" {
  alone = trial(crossing, entry(:sunny, :skiff, 2))
  expect alone.boat.is_docked and alone.encounters.is_empty()

  race = raced([entry(:coral, :skiff, 3), entry(:iris, :skiff, 0), entry(:sunny, :skiff, 2)])
  last = race.voyages[2]
  (ending, step) = last.ending()
  expect race.docked_count() == 1
  expect ending == :stalled(:boat(:coral))

  // Coral's wake lies along y = 180, and has spread some 60 mm to each side. Sunny's bow is 25 mm
  // ahead of its center.
  met = last.pose_at(F64(last.encounters[0].first_step)).position.y
  expect 80.0 < met < 120.0 < last.pose_at(F64(step)).position.y < 200.0
}

test "a stalled boat can drift free, and still dock" {
  race = raced([entry(:coral, :skiff, 3), entry(:iris, :skiff, 0), entry(:sunny, :skiff, 3)])
  wake = crew.Source.boat(:coral)
  expect story.of(race.voyages[2]).map(it => it.what)
    == [:launched, :met(wake), :stalled(wake), :freed, :docked]
}

test "a boat that's short of soap is said to be" {
  expect trial(crossing, entry(:coral, :skiff, 0)).ending() == (:no_soap, 0)
  short = trial(crossing, entry(:coral, :skiff, 1))
  expect short.ending().0 == :out_of_soap and short.encounters.is_empty()
}

test "a spill stalls a boat as a wake does" {
  tray = Course { ..crossing, spills: [Disc(220.0, 180.0, 110.0)] }
  expect trial(tray, entry(:coral, :skiff, 3)).ending().0 == :stalled(:spill)
}

test "in water that's full of soap, a boat stalls at its berth" {
  stuck = trial(Course { ..crossing, stirred_soap: 10_000 }, entry(:coral, :dart, 3))
  expect stuck.ending().0 == :stalled(:spill)
  expect stuck.track.all(pose => pose == crossing.leg(:coral).berth)
}

test "the side of the tray stops a boat" {
  tray = Course { legs: List.filled(3, leg(400.0, 180.0, 0.0, Harbor(60, 60, 40))) }
  stopped = trial(tray, entry(:coral, :barge, 2))
  expect stopped.ending().0 == :blocked
  expect stopped.boat.corners().all(corner => corner.x <= 54_010)
}

test "a boat never sails through a duck" {
  duck = Disc(200.0, each(180.0, 200.0), 25.0)
  sailed = trial(Course { ..crossing, ducks: [duck] }, entry(:coral, :skiff, 3))
  for pose in sailed.track {
    expect sailed.boat.body.corners_at(pose).all(it => it.vector().distance_to(duck.center) > 24.0)
  }
}

test "a boat never sails through another" {
  home = Harbor(500, 40, 30)
  tray = Course {
    legs: [leg(50.0, 180.0, 0.0, home), leg(200.0, 180.0, 0.0, home), leg(50.0, 50.0, 0.0, home)],
  }

  race = raced([entry(:sunny, :barge, 0), entry(:coral, :skiff, 3)], tray: tray)
  for step in 0..race.steps {
    places = race.voyages.map(it => it.pose_at(F64(step)).position)
    expect places[0].distance_to(places[1]) > 30.0
  }
}

test "a boat that's launched on top of another slides off it, and no further" {
  (home, berth) = (Harbor(500, 40, 30), Vector(270, 180))
  other = berth + each(Vector(0, 0), Vector(-5, 11), Vector(7, 1))
  legs = [leg(berth.x, berth.y, 0, home), leg(other.x, other.y, 100, home), leg(50, 50, 0, home)]
  entries = [entry(:sunny, each(Pattern.fish, :barge, :pip), 0), entry(:coral, :dart, 0)]

  // Neither has any soap, so all that they do is get out of each other's way.
  boats = raced(entries, tray: Course { legs }).voyages.map(it => it.boat)
  for i, vessel in boats {
    fender = boats[1 - i].fender()
    expect vessel.corners().all(it => it.vector().distance_to(fender.center) > fender.radius - 0.1)
    expect vessel.pose.position.distance_to(berth) < 40.0
  }
}

test "any fleet finishes in time, inside the tray" {
  var chance = random.new(u64(each(0..40)))
  entries = Crew.all.map(name => {
    reaches = List.filled_by(60, _ => hull.Reach(70 + chance.below(251)))
    notches = List.filled_by(chance.below(4), _ => Notch {
      bearing: chance.below(720),
      dabs: chance.below(6),
    })

    Entry { crew: name, design: Design { hull: hull.Hull { reaches }, notches } }
  })

  race = raced(entries)
  expect race.steps < step_limit
  for sailed in race.voyages {
    expect sailed.track.all(pose => 0.0 < pose.position.x < 540.0 and 0.0 < pose.position.y < 360.0)
    expect sailed.launch_step <= sailed.ending().1 <= race.steps
    expect story.of(sailed).any(it => it.what == :docked) == sailed.boat.is_docked
  }
}
