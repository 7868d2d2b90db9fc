// Whether a boat is still going, and if she isn't, when she stopped and whether a bump did it.
//
// A boat is *under way* at a step if she's faster than a drift, or if other boats have shoved her
// as far as that would have taken her. She's *racing* while she has soap, or has only just been
// under way. A bump while she's racing leaves her *blocked*, until she's under way again. One that
// comes later doesn't, since she had stopped already.
import ./boat { Boat, Bumps, steps_per_second }
import ./body { Pose }

// A boat that's slower than this, in millimeters a second, is only drifting.
pub const drifting_speed = 18.0

pub type Headway {
  pub readonly last_under_way: Int,
  pub readonly is_blocked: Bool = false,
  // She's only ever shoved as her hull backs out of another boat's fender.
  has_been_shoved: Bool = false,
}

pub fn Headway.new(launch_step: Int) -> Headway { Headway { last_under_way: launch_step } }

pub fn Headway.is_racing(self, vessel: Boat, step: Int) -> Bool {
  vessel.has_soap() or @last_under_way >= step - 1
}

// Takes in the step that the boat has just sailed, which is the last of her track. Returns whether
// she's under way.
pub fn Headway.note_step(edit self, vessel: Boat, step: Int, track: [Pose], bumps: Bumps) -> Bool {
  if not bumps.collisions.is_empty() { @has_been_shoved = true }
  is_under_way = vessel.speed() >= drifting_speed
    or (@has_been_shoved and @lately_covered(step, track) >= drifting_speed)
  if is_under_way {
    @last_under_way = step
    @is_blocked = false
  }

  if bumps.is_any { @note_bump(vessel, step) }
  is_under_way
}

// It makes no difference whether she ran into something, or another boat ran into her.
pub fn Headway.note_bump(edit self, vessel: Boat, step: Int) {
  if @is_racing(vessel, step) { @is_blocked = true }
}

// A shove moves a boat without giving her any speed, so this goes by the track. It looks back a
// second, but not to before she was last under way.
fn Headway.lately_covered(self, step: Int, track: [Pose]) -> F64 {
  steps_back = min(step - @last_under_way, steps_per_second)
  var covered = 0.0
  for i in track.size - steps_back..track.size {
    covered += track[i - 1].position.distance_to(track[i].position)
  }

  covered
}
