// The tray while the fleet is being planned. Each boat waits at its berth, and a dotted line shows
// where it would go if it had the tray to itself.
import browser
import ../rules/vector { Vector }
import ../rules/voyage { Voyage }
import ./brush { Pen, color_of, disc, fill, ink, stroke, trace_circle, trace_line, white, write }
import ./paper

pub fn draw_trial(pen: Pen, trial: Voyage, is_selected: Bool, seconds: F64) {
  color = color_of(trial.boat.crew).mixed(white, 0.2)
  opacity = if is_selected { 1.0 } else { 0.85 }
  trace_line(pen, trial.track.map(pose => pose.position))
  pen.line_dash_offset = if is_selected { -seconds * 10.0 } else { 0.0 }
  stroke(pen, color.css(opacity: opacity), if is_selected { 2.8 } else { 2.0 }, dashes: [0.01, 7.0])
  pen.line_dash_offset = 0

  trace_line(pen, trial.boat.corners().map(corner => corner.vector()))
  pen.close_path()
  if trial.boat.is_docked {
    fill(pen, color.css(opacity: 0.4))
    stroke(pen, color.css(), 1.0)
    draw_tick(pen, trial.boat.pose.position)
  } else {
    stroke(pen, color.css(opacity: opacity), 1.0, dashes: [2.5, 3.0])
  }
}

fn draw_tick(pen: Pen, center: Vector) {
  trace_line(pen, [center + Vector(-4, 0), center + Vector(-1, 3), center + Vector(4.5, -3.5)])
  stroke(pen, white.css(), 2.0)
}

// `place` is the boat's position in the launch order, from 0.
pub fn draw_planned(pen: Pen, planned: Voyage, place: Int, is_selected: Bool) {
  berth = planned.track[0]
  reach = planned.boat.body.reach()
  trace_circle(pen, berth.position, reach + 6.0)
  fill(pen, white.css(opacity: if is_selected { 0.2 } else { 0.07 }))
  if is_selected { stroke(pen, white.css(opacity: 0.8), 1.0) }
  paper.draw_afloat(pen, planned.boat, berth, 0.0)

  badge = berth.position + Vector(-0.7, -0.7) * (reach + 6.0)
  disc(pen, badge, 8.0, white.css())
  write(pen, "{place + 1}", badge, 11.0, ink.css())
}
