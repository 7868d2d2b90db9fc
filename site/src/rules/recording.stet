// A whole race, worked out ahead so that it can be shown from any moment.
import ./course { Course }
import ./glitter
import ./race { Entry, Race }
import ./snapshot { Snapshot }
import ./vector { Vector }

const steps_per_frame = 2

data Frame { soap: Snapshot, specks: List<Vector> }

pub type Recording { pub readonly race: Race, frames: List<Frame> }

pub fn Recording.new(tray: Course, entries: [Entry]) -> Recording {
  var frames = List<Frame>(), specks = copy glitter.sprinkled
  finished = race.run(tray, entries, (step, surface) => {
    if step % steps_per_frame != 0 { return }
    frames.push(Frame { soap: Snapshot.of(surface), specks })
    for edit speck in specks { speck = glitter.drifted(speck, surface) }
  })

  Recording { race: finished, frames }
}

fn Recording.frame_before(self, step: F64) -> Int {
  (step / F64(steps_per_frame)).to_int_clamped(0, @frames.size - 1)
}

pub fn Recording.soap_at(self, step: F64) -> read Snapshot { @frames[@frame_before(step)].soap }

pub fn Recording.glitter_at(self, step: F64) -> List<Vector> {
  before = @frame_before(step)
  from = @frames[before].specks
  to = @frames[min(before + 1, @frames.size - 1)].specks
  share = step / F64(steps_per_frame) - F64(before)
  List.filled_by(from.size, i => from[i] + (to[i] - from[i]) * share)
}
