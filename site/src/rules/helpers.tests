// What the tests of the rules share.
import random
import ./body { Pose }
import ./course { Course, Leg }
import ./crew { Crew }
import ./design { Design, Notch }
import ./harbor { Harbor }
import ./hull { Hull, Reach, astern }
import ./layout { Berth, Circle, Layout }
import ./levels { Level }
import ./patterns { Pattern }
import ./puzzle { Puzzle, flaw_in }
import ./race { Entry, Race }
import ./vector { Vector }

// The notches are given as (bearing, dabs).
pub fn rigged(name: Crew, paper: Hull, notches: [(Int, Int)]) -> Entry {
  cut = notches.map(((bearing, dabs)) => Notch { bearing, dabs })
  Entry { crew: name, design: Design { hull: paper, notches: cut } }
}

// The usual boat, which is a pattern with one notch.
pub fn entry(name: Crew, pattern: Pattern, dabs: Int, bearing: Int = astern) -> Entry {
  rigged(name, pattern.hull(), [(bearing, dabs)])
}

// No hull reaches further from its center of mass, which is some 48 mm. The tail is the one spoke
// `tail`, and the fan has `width` spokes on each side of the one that's opposite.
pub fn fan_with_tail(tail: Int, width: Int) -> Hull {
  Hull {
    reaches: List.filled_by(60, spoke => {
      from_tail = (spoke - tail).floor_mod(60)
      if from_tail == 0 or (from_tail - 30).abs() <= width { 320 } else { 70 }
    }),
  }
}

pub fn leg(x: F64, y: F64, degrees: F64, home: Harbor) -> Leg {
  Leg { berth: Pose { position: Vector(x, y), heading: degrees.to_radians() }, harbor: home }
}

// Coral sails east, and Sunny sails south across its path. Iris is out of their way.
pub const crossing = Course {
  legs: [
    leg(50.0, 180.0, 0.0, Harbor(400, 180, 45)),
    leg(150.0, 40.0, 90.0, Harbor(150, 310, 45)),
    leg(350.0, 45.0, 0.0, Harbor(470, 45, 40)),
  ],
}

pub fn course_of(level: Level) -> Course { level.layout().course() }

pub fn raced(entries: [Entry], course: Course = crossing) -> Race {
  race.run(course, entries, (_, _) => {})
}

pub fn lanes_allowing(dabs: Int) -> Puzzle { Puzzle(Level.lanes.layout(), dabs) }

// Half of the hulls are patterns, and half of the notches are near the stern, so that boats get far
// enough to meet.
pub fn drawn_entries(seed: Int) -> List<Entry> {
  var chance = random.new(u64(seed))
  var entries = Crew.all.map(name => {
    jagged = Hull { reaches: List.filled_by(60, _ => Reach(70 + chance.below(251))) }
    paper = Pattern.all.get(chance.below(2 * Pattern.all.size))?.hull() else jagged
    notches = List.filled_by(chance.below(4), _ => Notch {
      bearing: if chance.below(2) == 0 { chance.below(720) } else { 300 + chance.below(120) },
      dabs: chance.below(6),
    })

    Entry { crew: name, design: Design { hull: paper, notches } }
  })

  chance.shuffle(edit entries)
  entries
}

// A fleet such as a player would make: patterns, each with one notch within 30° of the stern.
pub fn drawn_patterns(seed: Int) -> List<Entry> {
  var chance = random.new(u64(seed))
  var entries = Crew.all.map(name => {
    pattern = Pattern.all[chance.below(Pattern.all.size)]
    bearing = 300 + chance.below(121)
    entry(name, pattern, 1 + chance.below(5), bearing: bearing)
  })

  chance.shuffle(edit entries)
  entries
}

// A legal layout, in which many of the pieces have been pushed as far as they'll go.
pub fn drawn_layout(seed: Int) -> Layout {
  var chance = random.new(u64(seed))
  var pieces = Level.all[seed % Level.all.size].layout()
  for _ in 0..60 {
    var changed = copy pieces
    extra = Circle(chance.below(540), chance.below(360), 14 + chance.below(47))
    if chance.below(5) == 0 { changed.spills.push(extra) } else { changed.ducks.push(extra) }
    if chance.below(4) == 0 and flaw_in(changed) is none { pieces = changed }

    piece = pieces.all()[chance.below(pieces.all().size)]
    (measure, step) = (piece.measures()[chance.below(3)], 2 * chance.below(2) - 1)
    for _ in 0..chance.below(300) {
      var nudged = copy pieces
      nudged.set(piece, measure, nudged.get(piece, measure) + step)
      if flaw_in(nudged) is not none { break }
      pieces = nudged
    }
  }

  pieces
}

// With two dabs each, every boat would dock alone, but only one launch order docks all three.
pub fn take_turns() -> Puzzle {
  pieces = Layout {
    berths: [Berth(310, 130, 180), Berth(230, 300, 270), Berth(100, 240, 0)],
    harbors: [Circle(50, 130, 50), Circle(230, 60, 50), Circle(350, 240, 50)],
  }

  Puzzle(pieces, 6) catch _ { panic("it's legal") }
}

pub fn docking_times(race: Race) -> List<Text> {
  race.voyages.filter_map(it => it.docked_at).map(step => (F64(step) / 30.0).to_fixed(1))
}

// How many millimeters any part of an outline ever went into a side or a duck. This places the
// outline as the drawing does, and not as the rules do.
pub fn deepest_intrusion(race: Race, course: Course) -> F64 {
  var deepest = 0.0
  for sailed in race.voyages {
    outline = points_along(sailed.boat.design.hull.outline())
    for pose in sailed.track {
      for point in outline {
        place = pose.place(point - sailed.boat.body.balance_point)
        for depth in [-place.x, -place.y, place.x - 540.0, place.y - 360.0] {
          deepest = max(deepest, depth)
        }

        for duck in course.ducks {
          deepest = max(deepest, duck.radius - place.distance_to(duck.center))
        }
      }
    }
  }

  deepest
}

// These are the corners, and points no more than 4 mm apart between them.
fn points_along(corners: [Vector]) -> List<Vector> {
  var points = List<Vector>()
  for i, from in corners {
    edge = corners[(i + 1) % corners.size] - from
    parts = (edge.length() / 4.0).ceil().to_int_clamped()
    for part in 0..parts { points.push(from + edge * (F64(part) / F64(parts))) }
  }

  points
}
