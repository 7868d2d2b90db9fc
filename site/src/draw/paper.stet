// Paper boats, for the tray and for the cutting mat.
import browser
import ../rules/body { Pose }
import ../rules/boat { Boat, steps_per_dab }
import ../rules/crew { Crew }
import ../rules/design { Design }
import ../rules/hull { astern }
import ../rules/vector { Vector }
import ./brush { Pen, color_of, disc, fill, ink, stroke, trace_line, white }

pub fn draw_afloat(pen: Pen, vessel: Boat, pose: Pose, steps_afloat: F64) {
  trace_hull(pen, vessel, pose, offset: Vector(1.4, 2.4))
  fill(pen, ink.css(opacity: 0.35))

  pen.save()
  move_to_sheet(pen, vessel, pose)
  draw(pen, vessel.crew, vessel.design, dabs_dissolved: steps_afloat / F64(steps_per_dab))
  pen.restore()
}

// The rim keeps the boat's color and shape readable over whatever is beneath it. An arrowhead marks
// the bow, which a round hull wouldn't show.
pub fn draw_see_through(pen: Pen, vessel: Boat, pose: Pose) {
  color = color_of(vessel.crew)
  trace_hull(pen, vessel, pose)
  fill(pen, color.css(opacity: 0.2))
  stroke(pen, color.css(opacity: 0.9), 2.0)

  pen.save()
  move_to_sheet(pen, vessel, pose)
  tip = vessel.design.hull.edge_at(0) * 0.75
  trace_line(pen, [tip + Vector(-3.5, -3.0), tip, tip + Vector(-3.5, 3.0)])
  stroke(pen, white.css(), 1.4)
  draw_dabs(pen, vessel.design, 0.0)
  pen.restore()
}

pub fn trace_hull(pen: Pen, vessel: Boat, pose: Pose, offset: Vector = Vector {}) {
  trace_line(pen, vessel.body.outline.map(corner => pose.place(corner) + offset))
  pen.close_path()
}

fn move_to_sheet(pen: Pen, vessel: Boat, pose: Pose) {
  pen.translate(pose.position.x, pose.position.y)
  pen.rotate(pose.heading)
  pen.translate(-vessel.body.balance_point.x, -vessel.body.balance_point.y)
}

// Draws a boat with the middle of its sheet at the origin, and its bow along x.
pub fn draw(pen: Pen, name: Crew, built: Design, dabs_dissolved: F64 = 0.0) {
  (color, outline) = (color_of(name), built.hull.outline())
  trace_line(pen, outline)
  pen.close_path()
  fill(pen, color.mixed(white, 0.25).css())

  pen.save()
  pen.clip()

  // The starboard half lies in the shade of the fold.
  trace_line(pen, outline[..=outline.size / 2])
  fill(pen, color.css())
  trace_line(pen, outline)
  pen.close_path()
  stroke(pen, white.css(), 1.6)
  trace_line(pen, [built.hull.edge_at(0), built.hull.edge_at(astern)])
  stroke(pen, white.css(opacity: 0.6), 0.35)
  for notch in built.notches {
    edge = built.hull.edge_at(notch.bearing)
    trace_line(pen, [edge, edge - built.hull.outward_at(notch.bearing) * 3.2])
    stroke(pen, "#14536b", 3.4)
  }

  pen.restore()
  draw_dabs(pen, built, dabs_dissolved)
}

fn draw_dabs(pen: Pen, built: Design, dabs_dissolved: F64) {
  for notch in built.notches {
    dabs_left = F64(notch.dabs) - dabs_dissolved
    if dabs_left <= 0.0 { continue }
    seat = built.hull.edge_at(notch.bearing) - built.hull.outward_at(notch.bearing) * 2.2
    draw_soap(pen, seat, 1.5 * dabs_left.cbrt())
  }
}

pub fn draw_soap(pen: Pen, center: Vector, radius: F64) {
  disc(pen, center, radius, "#7ff0c0")
  stroke(pen, "#1d9c72", radius * 0.12)
  disc(pen, center - radius * 0.45, radius * 0.2, white.css(opacity: 0.9))
}
