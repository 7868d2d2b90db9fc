// A whole race, worked out ahead so that it can be shown from any moment.
import ./body { Body }
import ./course { Stirring }
import ./glitter
import ./plan { Plan, launches_every_dab }
import ./race { Race }
import ./snapshot { Snapshot }
import ./vector { Vector }

const steps_per_frame = 2

data Frame { soap: Snapshot, specks: List<Vector> }

pub type Recording { pub readonly plan: Plan, pub readonly race: Race, frames: List<Frame> }
  // Each of the three boats sails once, as it was planned and in its turn.
  claim @race.voyages.map(it => it.boat.crew) == @plan.launch_order
  claim every sailed in @race.voyages { sailed.boat.design == @plan.design(sailed.boat.crew) }
  claim @race.keeps_time()
  // The ducks that it keeps out of are the venue's own.
  claim every sailed in @race.voyages { sailed.keeps_to(@plan.venue.course()) }
  // From the step at which a boat docks, all of the hull that was cut for it is inside the harbor
  // that the venue gives it.
  claim every sailed in @race.voyages {
    (name, arrival) = (sailed.boat.crew, sailed.docked_at)
    every i, pose in sailed.track {
      if arrival is some(step) and sailed.launch_step + i >= step {
        @plan.venue.course().leg(name).harbor.holds(Body(@plan.design(name).hull).corners_at(pose))
      }
    }
  }

pub fn Recording.new(plan: Plan, stirring: Stirring) -> Recording {
  claim result.plan == plan
  claim if stirring == :dishwater { result.race.is_becalmed() }

  var frames = List<Frame>(), specks = copy glitter.sprinkled
  finished = race.run(plan.venue.course().stirred(stirring), plan.entries(), (step, surface) => {
    if step % steps_per_frame != 0 { return }
    frames.push(Frame { soap: Snapshot.of(surface), specks })
    for edit speck in specks { speck = glitter.drifted(speck, surface) }
  })

  Recording { plan, race: finished, frames }
}

pub fn Recording.dabs_used(self) -> Int {
  // The boats carried just the soap that was taken from the dish.
  claim result + @plan.dabs_remaining == @plan.venue.allowance()

  spec carried = @race.voyages.map(it => it.boat.design)
  prove @race.voyages.size == 3
  prove @race.dabs_used() == carried[0].dabs() + carried[1].dabs() + carried[2].dabs()
  proof launches_every_dab(@plan)
  @race.dabs_used()
}

fn Recording.frame_before(self, step: F64) -> Int {
  (step / F64(steps_per_frame)).to_int_clamped(0, @frames.size - 1)
}

pub fn Recording.soap_at(self, step: F64) -> read Snapshot { @frames[@frame_before(step)].soap }

pub fn Recording.glitter_at(self, step: F64) -> List<Vector> {
  before = @frame_before(step)
  from = @frames[before].specks
  to = @frames[min(before + 1, @frames.size - 1)].specks
  share = step / F64(steps_per_frame) - F64(before)
  List.filled_by(from.size, i => from[i] + (to[i] - from[i]) * share)
}
