// How well a race went, in a level or a tray.
import json { Json }
import ./recording { Recording }

pub data Score is Json { docked: Int, dabs_used: Int }

// A race scores a star for each boat that has docked by this step.
pub fn Score.of(shown: Recording, step: Int) -> Score {
  claim result.docked
    == shown.race.voyages.count(it => it.docked_at is some(arrival) and arrival <= step)
  claim result.dabs_used == shown.plan.venue.allowance() - shown.plan.dabs_remaining

  Score { docked: shown.race.docked_by(step), dabs_used: shown.dabs_used() }
}

// More boats home is better, and after that, less soap.
pub spec fn better_of(earlier: Score?, latest: Score) -> Score {
  best = earlier else return latest
  if latest.docked != best.docked {
    return if latest.docked > best.docked { latest } else { best }
  }

  if latest.dabs_used < best.dabs_used { latest } else { best }
}

pub fn Score.beats(self, earlier: Score?) -> Bool {
  best = earlier else return true
  (@docked, -@dabs_used) > (best.docked, -best.dabs_used)
}
