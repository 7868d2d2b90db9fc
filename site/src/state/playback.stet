// The race that's being watched, if there is one.
import ../rules/boat { steps_per_second }
import ../rules/levels { Level }
import ../rules/recording { Recording }
import ./workshop

pub var showing: Frozen<Recording>? = none
pub var step = 0.0
pub var is_playing = false

pub live last_step = @showing?.race.steps else 0

pub fn launch() {
  workshop.finish_gesture()
  @showing = Frozen.of(Recording(workshop.tray, workshop.fleet.entries()))
  @step = 0.0
  @is_playing = true
}

pub fn close() {
  @showing = none
  @is_playing = false
}

pub fn leave_for(level: Level) {
  close()
  workshop.open(level)
}

pub fn finish() {
  @step = F64(@last_step)
  @is_playing = false
}

task play {
  run while @is_playing

  var last_frame = await Window.next_frame()
  while @step < F64(@last_step) {
    now = await Window.next_frame()

    // A hidden tab gets no frames, and mustn't miss the race.
    seconds = min(now - last_frame, 250.0) / 1000.0
    last_frame = now
    @step += seconds * F64(steps_per_second)
  }

  finish()
}
