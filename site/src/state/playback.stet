// The race that's being watched, if there is one.
import ../rules/boat { steps_per_second }
import ../rules/recording { Recording }
import ../rules/story
import ../rules/venue { VenueId }
import ./drafting
import ./notice
import ./planning
import ./saves
import ./sound
import ./venues

pub var showing: Frozen<Recording>? = none
pub var step = 0.0
pub var is_playing = false
pub var is_tinted = false

// Once the race has been seen to its end, what's shown is the replay.
pub var is_over = false

pub live last_step = @showing?.race.steps else 0
pub live whole_step = @step.to_int_clamped()
pub live steps_revealed = if @is_over { @last_step } else { @whole_step }

// The players get here by `exits.launch`, which may hold the race back.
pub fn start() {
  planning.finish_gesture()
  drafting.stop()
  sound.warm_up()
  @showing = Frozen.of(Recording(planning.plan, venues.stirring))
  @step = 0.0
  @is_playing = true
  @is_tinted = false
  @is_over = false
}

pub fn close() {
  @showing = none
  @is_playing = false
}

pub fn leave_for(id: VenueId) {
  close()
  drafting.stop()
  venues.open(id)
}

pub fn leave_to_lay_out() {
  close()
  drafting.start()
}

// A race is called off if its tray is deleted, or if another tab changes it.
task call_off {
  restart on venues.current

  raced = @showing?.plan.venue else return
  if raced == venues.current { return }
  close()
  if raced.id() == venues.current.id() {
    notice.show("This tray was changed in another tab, so that race is over.")
  }
}

pub fn finish() {
  seek(@last_step)
  if @is_over { return }
  @is_over = true
  @is_tinted = true
  shown = @showing else return
  saves.record_score(shown, @last_step)
}

pub fn seek(to: Int) {
  @step = F64(to)
  @is_playing = false
}

pub fn play_or_pause() {
  if @whole_step >= @last_step { @step = 0.0 }
  @is_playing = not @is_playing
}

pub fn set_tinted(is_on: Bool) { @is_tinted = is_on }

task play {
  run while @is_playing

  var last_frame = await Window.next_frame()
  while @step < F64(@last_step) {
    now = await Window.next_frame()

    // A hidden tab gets no frames, and mustn't miss the race.
    seconds = min(now - last_frame, 250.0) / 1000.0
    last_frame = now
    advance_to(@step + seconds * F64(steps_per_second))
  }

  finish()
}

fn advance_to(next: F64) {
  shown = @showing else return
  for incident in shown.race.voyages.flat_map(story.of) {
    if @step <= F64(incident.step) < next { sound.announce(incident.what) }
  }

  // A star is saved as soon as it's shown, since the player may leave at any moment.
  stars_before = shown.race.docked_by(@steps_revealed)
  @step = next
  if shown.race.docked_by(@steps_revealed) > stars_before {
    saves.record_score(shown, @steps_revealed)
  }
}
