// One boat on the water.
import math
import ./body { Body, Motion, Pose }
import ./course { Contact, Course, Disc, Obstacle, is_in_tray, is_no_further_out }
import ./crew { Crew }
import ./design { Design }
import ./harbor { Harbor }
import ./pull { Pull }
import ./spot { Spot, ticks_per_mm }
import ./vector { Vector }
import ./water { Water }
import ./hull

pub const steps_per_second = 30
pub const seconds_per_dab = 2
pub const steps_per_dab = seconds_per_dab * steps_per_second
const step_seconds = 1.0 / F64(steps_per_second)

// In each step, a notch that still has soap pours a mound of this size.
const plume_radius = 11.0
const plume_peak = 15_000.0

// The mound lies this far out from the notch, so that little of it reaches round the hull's sides.
const plume_offset = 10.0

// This turns tension times millimeters into the units of force that the drag is in.
const pull_strength = 0.082

// A boat that's launched on top of another slides off it, this many millimeters a step.
const longest_shove = 4.0

pub type Boat {
  pub readonly crew: Crew,
  pub readonly design: Design,
  pub readonly body: Body,
  pub readonly harbor: Harbor,
  pub readonly pose: Pose,
  pub readonly velocity: Motion = Motion {},
  pub readonly steps_afloat: Int = 0,
  pub readonly is_docked: Bool = false,
}
  // A boat is only ever docked with its whole hull inside its harbor.
  claim if @is_docked { @harbor.holds(@body.corners_at(@pose)) }
  // That's the hull that was cut, with no corner left out.
  claim identical(@body, Body(@design.hull))
  claim @body.outline.size == hull.spoke_count
  claim every method { @is_same_boat_as(old self) }

pub spec fn Boat.is_same_boat_as(self, other: Boat) -> Bool {
  (@crew, @design, @harbor) == (other.crew, other.design, other.harbor)
    and identical(@body, other.body)
}

pub fn Boat.new(name: Crew, take built: Design, berth: Pose, home: Harbor) -> Boat {
  Boat { crew: name, body: Body(built.hull), design: built, harbor: home, pose: berth }
}

pub fn Boat.corners(self) -> List<Spot> { @body.corners_at(@pose) }
pub fn Boat.speed(self) -> F64 { @velocity.linear.length() }

pub fn Boat.has_soap(self) -> Bool { @steps_afloat < @steps_of_soap() }

pub fn Boat.steps_of_soap(self) -> Int {
  (@design.notches.map(notch => notch.dabs).max() else 0) * steps_per_dab
}

// All the notches dissolve at once, each a dab at a time. That goes on in the harbor too.
pub fn Boat.shed_soap(edit self, edit surface: Water) {
  // Soap has no recoil: it changes the water, and not the boat's motion.
  claim identical(self, Boat { ..old self, steps_afloat: @steps_afloat })
  claim if (old surface).is_dishwater() { surface.is_dishwater() }

  // It pours only what its dabs have paid for, and under its own name.
  claim @steps_afloat == old @steps_afloat + 1
  claim Water.pour.calls.size
    == @design.notches.count(notch => notch.dabs * steps_per_dab > old @steps_afloat)
  claim before Water.pour(_, source, _, _, _) { source == :boat(old @crew) }

  for notch in @design.notches {
    if @steps_afloat >= notch.dabs * steps_per_dab { continue }
    outlet =
      @design.hull.edge_at(notch.bearing) + @design.hull.outward_at(notch.bearing) * plume_offset
    surface.pour(:boat(@crew), @pose.place(outlet - @body.balance_point), plume_radius, plume_peak)
  }

  @steps_afloat += 1
}

// To the other boats, a hull is a disc of the same area.
pub data Fender { owner: Crew, disc: Disc }

// Where a hull has run into another boat's fender.
pub data Collision { other: Crew, contact: Contact }

// What a boat touched in one step. `is_any` counts the sides and the ducks too.
pub data Bumps { is_any: Bool = false, collisions: List<Collision> = [] }

// Sails for one step among the obstacles.
pub fn Boat.take_step(edit self, surface: Water, course: Course, other_boats: [Fender]) -> Bumps {
  // A boat that touches nothing does just what `sail` says.
  claim if not result.is_any { identical(self, after_sailing(old self, surface)) }

  // In even water, not even a bump gets a boat under way.
  claim if surface.is_even() and (old @velocity).is_nil() { @velocity.is_nil() }

  // No obstacle stops it from docking once it has sailed inside, or moves it after that.
  claim @is_docked == after_sailing(old self, surface).is_docked
  claim if old @is_docked { identical(self, old self) }

  // A hull that's inside the tray and out of the ducks stays so, unless its harbor takes it in.
  claim if course.has_room_for(old @corners()) { @is_docked or course.has_room_for(@corners()) }

  // One that overhangs a side goes no further out.
  claim @is_docked or is_no_further_out(@corners(), old @corners())

  (start, at_start) = (@pose, @corners())
  @sail(surface)
  if @is_docked { return Bumps {} }

  // A hull that overhangs a side at its berth rides over other boats until it's inside, since two
  // of them could shove it out faster than the side shoves it back.
  in_the_way: [Fender] = if at_start.all(is_in_tray) { other_boats } else { [] }

  // Backing out of one obstacle can push a hull into another, so the ones that never give come
  // last.
  var corners = @corners(), bumps = Bumps {}
  for fender in in_the_way {
    contact = @back_out_of(:disc(fender.disc), edit corners) else continue
    bumps.collisions.push(Collision { other: fender.owner, contact })
    bumps.is_any = true
  }

  for obstacle in course.obstacles() {
    if @back_out_of(obstacle, edit corners) is not none { bumps.is_any = true }
  }

  if is_wedged(@corners(), at_start, course) {
    @pose = start
    @velocity = Motion {}
    bumps.is_any = true
  }

  bumps
}

// A hull that has backed out of everything, and still has no room, is in a gap that's too narrow
// for it. One that had none at the start of the step is only wedged if it has gone further over a
// side.
fn is_wedged(corners: [Spot], at_start: [Spot], course: Course) -> Bool {
  if course.has_room_for(corners) { return false }
  course.has_room_for(at_start) or not is_no_further_out(corners, at_start)
}

// A claim can't call `sail` itself, since that edits the boat.
fn after_sailing(take boat: Boat, surface: Water) -> Boat {
  boat.sail(surface)
  boat
}

// Moves the boat for one step, by the surface's pull and the water's drag.
fn Boat.sail(edit self, surface: Water) {
  // It docks as soon as it's wholly inside, and no sooner.
  claim @is_docked == @harbor.holds(@body.corners_at(@pose))
  claim if old @is_docked { identical(self, old self) }

  // Only the surface's pull and the drag change its velocity, and only its velocity moves it.
  spec sum = pull.on_hull(surface, old @corners(), Spot.nearest(old @pose.position))
  claim if not old @is_docked {
    identical(@velocity, velocity_after(old self, sum))
      and identical(@pose, pose_after(old @pose, @velocity))
  }

  // So in even water it only coasts, and if it's at rest, it stays where it is.
  claim if surface.is_even() and not old @is_docked {
    identical(@velocity, velocity_after(old self, Pull {}))
  }

  claim if surface.is_even() and (old @velocity).is_nil() {
    @velocity.is_nil() and @pose.is_still_at(old @pose)
  }

  if @is_docked { return }
  drag = @body.drag(@velocity.turned(-@pose.heading)).turned(@pose.heading)
  force = force_of(pull.on_hull(surface, @corners(), Spot.nearest(@pose.position))) + drag
  @velocity.linear += force.linear * (step_seconds / @body.mass)
  @velocity.angular += force.angular * (step_seconds / @body.inertia)
  @pose += Pose { position: @velocity.linear, heading: @velocity.angular } * step_seconds
  @is_docked = @harbor.holds(@body.corners_at(@pose))
}

// Newton's law, for one step.
spec fn velocity_after(boat: Boat, sum: Pull) -> Motion {
  thrust = force_of(sum)
  drag = boat.body.drag(boat.velocity.turned(-boat.pose.heading)).turned(boat.pose.heading)
  Motion {
    linear: boat.velocity.linear + (thrust.linear + drag.linear) * (step_seconds / boat.body.mass),
    angular: boat.velocity.angular
      + (thrust.angular + drag.angular) * (step_seconds / boat.body.inertia),
  }
}

spec fn pose_after(start: Pose, velocity: Motion) -> Pose {
  Pose {
    position: start.position + velocity.linear * step_seconds,
    heading: start.heading + velocity.angular * step_seconds,
  }
}

fn force_of(sum: Pull) -> Motion {
  claim if sum == Pull {} { result == Motion {} }

  ticks = F64(ticks_per_mm)
  linear = Vector(F64(sum.x), F64(sum.y)) / ticks
  Motion { linear, angular: F64(sum.twist) / (2.0 * ticks * ticks) } * pull_strength
}

pub fn Boat.fender(self) -> Fender {
  Fender {
    owner: @crew,
    disc: Disc { center: @pose.position, radius: (@body.area / math.pi).sqrt() },
  }
}

// Returns where the hull was in the obstacle, if it was. `corners` are the hull's, which are kept
// up to date so that they needn't be worked out again for each obstacle.
fn Boat.back_out_of(edit self, obstacle: Obstacle, edit corners: List<Spot>) -> Contact? {
  claim if (old @velocity).is_nil() { @velocity.is_nil() }
  claim if result is none { identical(self, old self) }
  claim @is_docked == old @is_docked

  contact = try obstacle.contact(corners, @pose.position)
  @bump(contact)
  corners = @corners()
  contact
}

fn Boat.bump(edit self, contact: Contact) {
  claim if (old @velocity).is_nil() { @velocity.is_nil() }
  claim if old @is_docked { identical(self, old self) }

  if @is_docked { return }
  @stop_against(contact)
  @pose.position += contact.outward * min(contact.depth, longest_shove)
}

// Stops the hull from going further into what it has hit. Wet paper doesn't bounce, so this only
// ever takes energy away.
pub fn Boat.stop_against(edit self, contact: Contact) {
  claim identical(self, Boat { ..old self, velocity: @velocity })
  claim if (old @velocity).is_nil() { @velocity.is_nil() }

  arm = contact.point - @pose.position
  closing_speed =
    -(@velocity.linear + arm.quarter_turned() * @velocity.angular).dot(contact.outward)
  if closing_speed <= 0.0 { return }
  lever = arm.cross(contact.outward)
  impulse = closing_speed / (1.0 / @body.mass + lever * lever / @body.inertia)
  @velocity.linear += contact.outward * (impulse / @body.mass)
  @velocity.angular += lever * impulse / @body.inertia
}
