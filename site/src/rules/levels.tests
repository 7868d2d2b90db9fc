import ./body
import ./crew { Crew }
import ./helpers { course_of, fan_with_tail, rigged }
import ./hull { Hull, astern }
import ./patterns { Pattern }
import ./plan { Plan }
import ./race
import ./vector { Vector }

// One boat of a solution: its hull, how far its notch is to port of the stern, and its dabs.
type Rig = (Crew, Hull, Int, Int)

fn speck() -> Hull {
  var paper = Hull.uncut()
  paper.cut(Vector(10, 0), Vector(0, 8), is_folded: true)
  paper.cut(Vector(0, 8), Vector(-7, 8), is_folded: true)
  paper.cut(Vector(-7, 8), Vector(-7, 0), is_folded: true)
  paper
}

const skiff = Pattern.skiff.hull()
const dart = Pattern.dart.hull()
const pip = Pattern.pip.hull()

// The boats are in launch order.
table solution(level: Level) -> List<Rig> {
  :lanes      => [(:coral, skiff, 0, 1), (:sunny, skiff, 0, 3), (:iris, skiff, 0, 2)]
  :fan        => [(:coral, skiff, -39, 2), (:sunny, skiff, 33, 2), (:iris, skiff, -33, 2)]
  :crossroads => [(:iris, skiff, 0, 3), (:coral, skiff, 0, 2), (:sunny, skiff, 0, 2)]
  :squeeze    => [(:coral, skiff, 2, 3), (:sunny, pip, -1, 2), (:iris, speck(), -6, 1)]
  :ducks      => [(:coral, pip, 45, 2), (:sunny, pip, 21, 3), (:iris, pip, 6, 3)]
  :suds       => [(:coral, skiff, 30, 3), (:iris, skiff, 9, 3), (:sunny, dart, 3, 3)]
  :regatta    => [(:iris, pip, 51, 2), (:sunny, skiff, -1, 3), (:coral, skiff, -20, 3)]
  :sink       => [(:coral, skiff, 0, 3), (:iris, skiff, 0, 3), (:sunny, skiff, 0, 3)]
}

fn raced(level: Level, rigs: [Rig]) -> race.Race {
  var plan = Plan(:level(level))
  for place, (boat, paper, offset, dabs) in rigs {
    plan.launch_at(boat, place)
    plan.set_hull(boat, paper)
    plan.move_notch(boat, 0, astern + offset)
    for _ in 1..dabs { expect plan.add_dab(boat, 0) }
  }

  race.run(course_of(level), plan.entries(), (_, _) => {})
}

fn docked_count(level: Level, rigs: [Rig]) -> Int { raced(level, rigs).docked_count() }

test "every level can be won within its allowance" {
  level = each(Level.all)
  expect docked_count(level, solution(level)) == 3
}

// This places the outline as the drawing does, and not as the docking rule does.
test "a boat is drawn wholly inside its harbor from the step at which it docks" {
  level = each(Level.all)
  finished = raced(level, solution(level))
  for sailed in finished.voyages {
    home = course_of(level).leg(sailed.boat.crew).harbor
    for step in [sailed.ending().1, finished.steps] {
      for corner in sailed.boat.design.hull.outline() {
        place = sailed.pose_at(F64(step)).place(corner - sailed.boat.body.balance_point)
        expect place.distance_to(home.center.vector()) < home.radius_mm() + 0.01
      }
    }
  }
}

test "no level is won by the fleet that it starts with" {
  level = each(Level.all)
  expect docked_count(level, []) < 3
}

test "at the crossroads, the same boats lose in the wrong order" {
  expect docked_count(:crossroads, solution(:crossroads).sorted_by(rig => Int(rig.0))) == 2
}

test "no pattern fits the tightest harbor, so it needs the scissors" {
  outline = each(Pattern.all).hull().outline()
  radius = course_of(:squeeze).leg(:iris).harbor.radius_mm()

  // The patterns are symmetrical, so the best fit is somewhere along the keel.
  for tenths in -100..100 {
    expect outline.any(corner => corner.distance_to(Vector(F64(tenths) / 10.0, 0.0)) > radius)
  }
}

// The proof that a hull keeps to the tray leaves out a boat that's in its harbor.
test "every harbor is inside the tray, and clear of the ducks" {
  course = course_of(each(Level.all))
  home = course.leg(each(Crew.all)).harbor
  (center, radius) = (home.center.vector(), home.radius_mm())
  expect radius <= center.x <= 540.0 - radius and radius <= center.y <= 360.0 - radius
  expect course.ducks.all(duck => duck.center.distance_to(center) >= duck.radius + radius)
}

// Of a boat that starts in a side, it says only that it goes no further.
test "a hull that overhangs the side at its berth is inside the tray a moment after its launch" {
  var overhangs = 0
  for tail in [0, 15, 30, 45] {
    for course in Level.all.map(course_of) {
      for name in Crew.all {
        sailed = race.trial(course, rigged(name, fan_with_tail(tail, 8), []))
        fits = sailed.track.map(pose => course.has_room_for(sailed.boat.body.corners_at(pose)))
        expect not fits[2..].has(false)
        if not fits[0] { overhangs += 1 }
      }
    }
  }

  expect overhangs > 0
}

test "even an uncut sheet starts clear of the ducks and the tray's sides" {
  course = course_of(each(Level.all))
  berth = course.leg(each(Crew.all)).berth
  corners = body.Body(Hull.uncut()).corners_at(berth)
  expect course.obstacles().all(it => it.contact(corners, berth.position) is none)
}
