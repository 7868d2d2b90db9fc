// What the tests of the rules share.
import random
import ./crew { Crew }
import ./design { Design, Notch }
import ./hull { Hull, Reach }
import ./layout { Berth, Circle, Layout }
import ./levels { Level }
import ./patterns { Pattern }
import ./puzzle { Puzzle, flaw_in }
import ./race { Entry }

// Half of the hulls are patterns, and half of the notches are near the stern, so that boats get far
// enough to meet.
pub fn drawn_fleet(seed: Int) -> List<Entry> {
  var chance = random.new(u64(seed))
  var entries = Crew.all.map(name => {
    jagged = Hull { reaches: List.filled_by(60, _ => Reach(70 + chance.below(251))) }
    paper = Pattern.all.get(chance.below(2 * Pattern.all.size))?.hull() else jagged
    notches = List.filled_by(chance.below(4), _ => Notch {
      bearing: if chance.below(2) == 0 { chance.below(720) } else { 300 + chance.below(120) },
      dabs: chance.below(6),
    })

    Entry { crew: name, design: Design { hull: paper, notches } }
  })

  chance.shuffle(edit entries)
  entries
}

// A fleet such as a player would make: patterns, each with one notch within 30° of the stern.
pub fn drawn_patterns(seed: Int) -> List<Entry> {
  var chance = random.new(u64(seed))
  var entries = Crew.all.map(name => {
    paper = Pattern.all[chance.below(Pattern.all.size)].hull()
    notch = Notch { bearing: 300 + chance.below(121), dabs: 1 + chance.below(5) }
    Entry { crew: name, design: Design { hull: paper, notches: [notch] } }
  })

  chance.shuffle(edit entries)
  entries
}

// A legal layout, in which many of the pieces have been pushed as far as they'll go.
pub fn drawn_layout(seed: Int) -> Layout {
  var chance = random.new(u64(seed))
  var pieces = Level.all[seed % Level.all.size].layout()
  for _ in 0..60 {
    var changed = copy pieces
    extra = Circle(chance.below(540), chance.below(360), 14 + chance.below(47))
    if chance.below(5) == 0 { changed.spills.push(extra) } else { changed.ducks.push(extra) }
    if chance.below(4) == 0 and flaw_in(changed) is none { pieces = changed }

    piece = pieces.all()[chance.below(pieces.all().size)]
    (measure, step) = (piece.measures()[chance.below(3)], 2 * chance.below(2) - 1)
    for _ in 0..chance.below(300) {
      var nudged = copy pieces
      nudged.set(piece, measure, nudged.get(piece, measure) + step)
      if flaw_in(nudged) is not none { break }
      pieces = nudged
    }
  }

  pieces
}

// With two dabs each, every boat would dock alone, but only one launch order docks all three.
pub fn take_turns() -> Puzzle {
  pieces = Layout {
    berths: [Berth(310, 130, 180), Berth(230, 300, 270), Berth(100, 240, 0)],
    harbors: [Circle(50, 130, 50), Circle(230, 60, 50), Circle(350, 240, 50)],
  }

  Puzzle(pieces, 6) catch _ { panic("it's legal") }
}
