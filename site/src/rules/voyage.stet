// The log of one boat's race. Times are in steps from the first launch.
import ./boat { Boat, Bumps, Collision, Fender }
import ./body { Pose }
import ./course { Contact, Course, is_no_further_out }
import ./crew { Source, sources }
import ./headway { Headway, drifting_speed }
import ./pull
import ./spot { Spot }
import ./water { Water }

// A slow boat hasn't stalled if it's gaining enough speed to be under way within this many steps.
const gathering_steps = 2 * boat.steps_per_second

// The race waits for a drifting boat that would be in its harbor within this many steps.
const patience = 6 * boat.steps_per_second

// Thick soap has taken about half of the tension that soap can take, and thin soap about a fifth.
const thick_soap = water.saturation * 3 / 10
const thin_soap = water.saturation / 10

// A stretch of used water, which the boat was in from `first_step` to `last_step`. A boat that
// stalls may be freed later, if it drifts to where cleaner water can pull it.
pub data Encounter {
  source: Source,
  first_step: Int,
  last_step: Int,
  stalled_at: Int? = none,
  freed_at: Int? = none,
}

fn Encounter.is_stalled(self) -> Bool { @stalled_at is not none and @freed_at is none }

// Why a boat has stopped. One that has stalled may yet drift free.
pub type Stop = docked | no_soap | stalled(Source) | blocked | out_of_soap

pub type Voyage {
  pub readonly boat: Boat,
  pub readonly launch_step: Int,
  // The first of these is the pose at the launch, and there's one more for each step since.
  pub readonly track: List<Pose>,
  pub readonly encounters: List<Encounter> = [],
  pub readonly docked_at: Int? = none,
  headway: Headway,
}
  claim @track.size > 0 and identical(@track[@track.size - 1], @boat.pose)
  // The log has a docking just if the boat has docked, and from then on the track is in the harbor.
  claim (@docked_at is not none) == @boat.is_docked
  claim if @docked_at is some(arrival) {
    arrival < @launch_step + @track.size
      and (every i, pose in @track { @launch_step + i < arrival or identical(pose, @boat.pose) })
  }
  claim every method {
    @boat.is_same_boat_as(old @boat) and identical(@track[0], old @track[0])
  }

// Until it docked, the hull went no further over a side than it was at its berth. If it started
// inside the tray and out of the ducks, it stayed so.
pub spec fn Voyage.keeps_to(self, course: Course) -> Bool {
  at_berth = @boat.body.corners_at(@track[0])
  every pose in @track {
    corners = @boat.body.corners_at(pose)
    (@boat.is_docked and identical(pose, @boat.pose))
      or (is_no_further_out(corners, at_berth)
        and (course.has_room_for(corners) or not course.has_room_for(at_berth)))
  }
}

pub fn Voyage.new(take vessel: Boat, launch_step: Int) -> Voyage {
  proved require not vessel.is_docked

  Voyage { track: [vessel.pose], boat: vessel, launch_step, headway: Headway(launch_step) }
}

pub fn Voyage.shed_soap(edit self, edit surface: Water) { @boat.shed_soap(edit surface) }

// Sails the boat for one step, and logs it. Each boat that it ran into has yet to feel that bump.
pub fn Voyage.take_step(
  edit self,
  surface: Water,
  course: Course,
  other_boats: [Fender],
) -> List<Collision> {
  claim identical(@track, old @track + [@boat.pose])
  claim if (old self).keeps_to(course) { @keeps_to(course) }
  claim if surface.is_even() and (old @boat.velocity).is_nil() { @boat.velocity.is_nil() }

  (step, speed_before) = (@launch_step + @track.size, @boat.speed())
  bumps = @boat.take_step(surface, course, other_boats)
  @track.push(@boat.pose)
  if @boat.is_docked {
    @docked_at = @docked_at else step
  } else {
    @log_progress(step, surface, bumps, @boat.speed() - speed_before)
  }

  bumps.collisions
}

// Another boat's hull has met this one's fender. This hull may be clear of the other's fender, so
// without this it would sail on, and carry the other along at no cost.
pub fn Voyage.feel_bump(edit self, theirs: Contact) {
  claim identical(@track, old @track) and @docked_at == old @docked_at
  claim if (old @boat.velocity).is_nil() { @boat.velocity.is_nil() }

  if @boat.is_docked { return }
  @boat.stop_against(Contact { ..theirs, outward: -theirs.outward })
  @headway.note_bump(@boat, @launch_step + @track.size - 1)
}

fn Voyage.log_progress(edit self, step: Int, surface: Water, bumps: Bumps, speed_gained: F64) {
  claim identical(@boat, old @boat) and identical(@track, old @track)

  is_under_way = @headway.note_step(@boat, step, @track, bumps)
  if is_under_way {
    for edit encounter in @encounters {
      if encounter.is_stalled() { encounter.freed_at = step }
    }
  }

  is_gathering_way = @boat.speed() + speed_gained * F64(gathering_steps) >= drifting_speed
  if @headway.is_racing(@boat, step) and @boat.design.dabs() > 0 {
    @log_used_water(step, surface, is_under_way or is_gathering_way)
  }
}

fn Voyage.log_used_water(edit self, step: Int, surface: Water, is_making_way: Bool) {
  source = used_water_around(@boat, surface) else return

  // A boat's own soap always catches up with it after the last dab, or when something's in its way,
  // which isn't worth a mention.
  if source == :boat(@boat.crew) and (@headway.is_blocked or not @boat.has_soap()) { return }

  has_had_time_to_start = step - @launch_step > boat.steps_per_second
  stalls_now = has_had_time_to_start
    and not (is_making_way or @headway.is_blocked)
    and not @encounters.any(it => it.is_stalled())
  carries_on = @encounters.last() is some(last)
    and last.last_step == step - 1
    and last.source == source
    and last.freed_at is none
  if not carries_on {
    @encounters.push(Encounter { source, first_step: step, last_step: step })
  }

  edit encounter = @encounters[@encounters.size - 1]
  encounter.last_step = step
  if stalls_now { encounter.stalled_at = step }
}

// Returns whose used water the boat is in, if any. Another's counts as soon as it's thick at any
// part of the hull. A boat's own is always astern, so that counts only once it's all round.
fn used_water_around(vessel: Boat, surface: Water) -> Source? {
  (corners, own) = (vessel.corners(), Source.boat(vessel.crew))
  others = sources.filter(it => it != own).map(it => (it, thickest_soap(it, corners, surface)))
  (other, soap) = try others.max_by(it => it.1)
  if soap >= thick_soap { return other }
  for edge in 0..corners.size {
    if pull.tension_on_edge(surface, corners, edge) > water.tension_of(thick_soap) { return none }
  }

  if soap >= thin_soap { other } else { own }
}

fn thickest_soap(source: Source, corners: [Spot], surface: Water) -> Int {
  corners.map(corner => surface.soap_from(source, corner)).max() else 0
}

pub fn Voyage.is_over(self) -> Bool {
  if @track.size == 1 { return false }
  @boat.is_docked or not (@boat.has_soap() or @boat.speed() >= drifting_speed or @is_nearly_home())
}

// This goes by how much nearer the latest step brought the boat.
fn Voyage.is_nearly_home(self) -> Bool {
  (before, now) = (@distance_to_go(@track[@track.size - 2]), @distance_to_go(@boat.pose))
  now < (before - now) * F64(patience)
}

// How far the hull's furthest corner is outside the harbor.
fn Voyage.distance_to_go(self, pose: Pose) -> F64 {
  center = (@boat.harbor.center.vector() - pose.position).turned(-pose.heading)
  @boat.body.reach_from(center) - @boat.harbor.radius_mm()
}

// Returns how a finished voyage ended, and at which step.
pub fn Voyage.ending(self) -> (Stop, Int) {
  claim (result.0 == :docked) == @boat.is_docked

  if @boat.is_docked {
    return (:docked, @docked_at else panic("the docking wasn't logged"))
  }

  if @boat.design.dabs() == 0 { return (:no_soap, @launch_step) }
  for encounter in @encounters {
    if encounter.stalled_at is some(step) and encounter.is_stalled() {
      return (:stalled(encounter.source), step)
    }
  }

  if @headway.is_blocked { return (:blocked, @headway.last_under_way) }
  (:out_of_soap, max(@headway.last_under_way, @launch_step + @boat.steps_of_soap()))
}

// The step may fall between two of the race's own.
pub fn Voyage.pose_at(self, step: F64) -> Pose {
  last = @track.size - 1
  afloat = (step - F64(@launch_step)).clamp(0.0, F64(last))
  before = afloat.to_int_clamped(0, last)
  (from, to) = (@track[before], @track[min(before + 1, last)])
  from + (to - from) * (afloat - F64(before))
}
