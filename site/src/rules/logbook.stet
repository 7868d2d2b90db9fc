// What's kept in the browser between visits: each level's fleet, and its best race.
import json { Json }
import ./crew { Crew }
import ./design { Design }
import ./levels { Level }
import ./plan { Plan }

pub data Score is Json { docked: Int, dabs_used: Int }
data Fleet is Json { designs: List<Design>, launch_order: List<Crew> }

// The keys are the levels' names, so a level that's gone can't make the rest unreadable.
pub data Logbook is Json { fleets: Map<Text, Fleet> = Map(), best_scores: Map<Text, Score> = Map() }

// A saved fleet that breaks the level's rules is ignored.
pub fn Logbook.plan_for(self, level: Level) -> Plan {
  claim result.level == level

  saved = @fleets.get(level.name) else return Plan(level)
  Plan.restore(level, saved.designs, saved.launch_order) else Plan(level)
}

pub fn Logbook.keep(edit self, fleet: Plan) {
  // The fleet comes back just as it was kept, and nothing else is touched.
  claim @plan_for(fleet.level) == fleet
  claim every other: Level {
    other == fleet.level or @plan_for(other) == (old self).plan_for(other)
  }

  claim identical(@best_scores, old @best_scores)

  @fleets[fleet.level.name] = Fleet { designs: fleet.designs, launch_order: fleet.launch_order }
}

pub fn Logbook.best(self, level: Level) -> Score? { @best_scores.get(level.name) }

// More boats home is better, and after that, less soap.
pub fn Logbook.record(edit self, level: Level, score: Score) {
  if @best(level) is some(best)
      and (best.docked, -best.dabs_used) >= (score.docked, -score.dabs_used) {
    return
  }

  @best_scores[level.name] = score
}

test "a score is only replaced by a better one" {
  var book = Logbook {}
  for (docked, dabs_used) in [(1, 3), (3, 8), (3, 6), (2, 4), (3, 7)] {
    book.record(:fan, Score { docked, dabs_used })
  }

  expect book.best(:fan) == Score { docked: 3, dabs_used: 6 } and book.best(:lanes) is none
}
