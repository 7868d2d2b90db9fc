// What the tests of the rules share.
import random
import ./crew { Crew }
import ./design { Design, Notch }
import ./hull { Hull, Reach }
import ./patterns { Pattern }
import ./race { Entry }

// Half of the hulls are patterns, and half of the notches are near the stern, so that boats get far
// enough to meet.
pub fn drawn_fleet(seed: Int) -> List<Entry> {
  var chance = random.new(u64(seed))
  var entries = Crew.all.map(name => {
    jagged = Hull { reaches: List.filled_by(60, _ => Reach(70 + chance.below(251))) }
    paper = Pattern.all.get(chance.below(2 * Pattern.all.size))?.hull() else jagged
    notches = List.filled_by(chance.below(4), _ => Notch {
      bearing: if chance.below(2) == 0 { chance.below(720) } else { 300 + chance.below(120) },
      dabs: chance.below(6),
    })

    Entry { crew: name, design: Design { hull: paper, notches } }
  })

  chance.shuffle(edit entries)
  entries
}
