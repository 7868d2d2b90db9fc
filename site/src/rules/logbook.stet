// What's kept in the browser between visits: each level's fleet, and its best race.
import json { Json }
import ./fleet { Fleet }
import ./levels { Level }
import ./plan { Plan }
import ./recording { Recording }
import ./score { Score, better_of }

// The keys are the levels' names, so a level that's gone can't make the rest unreadable.
pub type Logbook { fleets: Map<Text, Fleet> = Map(), best_scores: Map<Text, Score> = Map() }
pub Logbook is Json

pub fn Logbook.new() -> Logbook { Logbook {} }

pub fn Logbook.plan_for(self, level: Level) -> Plan {
  claim result.venue == :level(level)

  @fleets.get(level.name)?.plan_at(:level(level)) else Plan(:level(level))
}

pub fn Logbook.keep(edit self, plan: Plan) {
  // A level's plan comes back just as it was kept, and nothing else is touched.
  claim every it: Level {
    @plan_for(it) == if plan.venue == :level(it) { plan } else { (old self).plan_for(it) }
  }

  claim identical(@best_scores, old @best_scores)

  :level(level) = plan.venue else return
  @fleets[level.name] = Fleet.of(plan)
}

pub fn Logbook.best(self, level: Level) -> Score? { @best_scores.get(level.name) }

// This is the only way to earn a level's stars: by a race on that level.
pub fn Logbook.record(edit self, shown: Recording, step: Int) {
  claim every it: Level {
    was = (old self).best(it)
    @best(it)
      == if shown.plan.venue == :level(it) { better_of(was, Score.of(shown, step)) } else { was }
  }

  claim identical(@fleets, old @fleets)

  :level(level) = shown.plan.venue else return
  @keep_if_better(level, Score.of(shown, step))
}

fn Logbook.keep_if_better(edit self, level: Level, score: Score) {
  if score.beats(@best(level)) { @best_scores[level.name] = score }
}

test "a score is only replaced by a better one" {
  var book = Logbook {}
  for (docked, dabs_used) in [(1, 3), (3, 8), (3, 6), (2, 4), (3, 7)] {
    book.keep_if_better(:fan, Score { docked, dabs_used })
  }

  expect book.best(:fan) == Score { docked: 3, dabs_used: 6 } and book.best(:lanes) is none
}
