// A boat isn't in the water until its launch, so in a race it hangs from a numbered balloon, with
// its shadow far below. Both are see-through, since another boat may pass beneath them.
import browser
import math { tau }
import ../rules/boat { steps_per_second }
import ../rules/film { tray_width }
import ../rules/vector { Vector }
import ../rules/voyage { Voyage }
import ./brush { Color, Pen, color_of, fill, ink, stroke, trace_line, white, write }
import ./paper

const balloon_radius = 14.0
const longest_shadow = Vector(9, 21)

// The boat drops in the last moment before its launch, and then the balloon floats away.
const dropping_steps = 3.0
const leaving_steps = 0.4 * F64(steps_per_second)

// This goes under the boats that are afloat. It has most of the waiting boat's color, so that they
// keep their own.
pub fn draw_below(pen: Pen, sailed: Voyage, step: F64) {
  steps_to_wait = F64(sailed.launch_step) - step
  if steps_to_wait <= 0.0 { return }
  dropped = max(1.0 - steps_to_wait / dropping_steps, 0.0)
  paper.trace_hull(pen, sailed.boat, sailed.track[0], offset: longest_shadow * (1.0 - dropped))
  fill(pen, ink.css(opacity: 0.35))
  paper.trace_hull(pen, sailed.boat, sailed.track[0])
  fill(pen, color_of(sailed.boat.crew).css(opacity: 0.4))
}

// This goes over everything. `place` is the boat's position in the launch order, from 0.
pub fn draw_above(pen: Pen, sailed: Voyage, place: Int, step: F64) {
  steps_afloat = step - F64(sailed.launch_step)
  if steps_afloat >= leaving_steps { return }
  (vessel, berth) = (sailed.boat, sailed.track[0])
  balloon = balloon_place(berth.position, vessel.body.reach())
  if steps_afloat < 0.0 {
    paper.draw_see_through(pen, vessel, berth)
    trace_line(pen, [balloon + Vector(0, balloon_radius + 4.0), berth.position])
    stroke(pen, white.css(opacity: 0.6), 1.5)
  }

  gone = max(steps_afloat / leaving_steps, 0.0)
  pen.save()
  pen.global_alpha = 1.0 - gone
  draw_balloon(pen, balloon + Vector(0, -30.0 * gone), color_of(vessel.crew), place + 1)
  pen.restore()
}

// The balloon is above the hull and clear of it, and leans inward as far as it must to fit the
// tray.
fn balloon_place(berth: Vector, reach: F64) -> Vector {
  distance = reach + balloon_radius + 8.0
  rise = min(distance, berth.y - balloon_radius - 3.0)
  lean = (distance * distance - rise * rise).sqrt()
  berth + Vector(if berth.x < F64(tray_width) / 2.0 { lean } else { -lean }, -rise)
}

fn draw_balloon(pen: Pen, center: Vector, color: Color, number: Int) {
  pen.begin_path()
  pen.ellipse(center.x, center.y, balloon_radius * 0.9, balloon_radius, 0, 0, tau)
  fill(pen, white.css(opacity: 0.6))
  stroke(pen, color.css(), 2.0)

  knot = center + Vector(0, balloon_radius)
  trace_line(pen, [knot, knot + Vector(-2.8, 4.0), knot + Vector(2.8, 4.0)])
  fill(pen, color.css())
  write(pen, "{number}", center, 21.0, ink.css())
}
