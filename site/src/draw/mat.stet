// The cutting mat, which shows one boat with its bow at the top.
import browser
import math { pi }
import ../rules/crew { Crew }
import ../rules/design { Design }
import ../rules/hull { Bearing, direction_of, sheet_radius }
import ../rules/vector { Vector }
import ../words { notch_letter }
import ./brush { Pen, disc, fill, ink, stroke, trace_line, white, write }
import ./paper

pub const width = 100.0
pub const height = 88.0
const middle = Vector(width, height) / 2.0
const handle_radius = 4.6

// Converts a point of the mat to a point of the sheet.
pub fn to_sheet(point: Vector) -> Vector { (point - middle).quarter_turned() }

fn from_sheet(point: Vector) -> Vector { middle - point.quarter_turned() }

// A notch's handle is beyond the sheet, where a finger doesn't hide the notch and can aim finely.
fn handle_of(bearing: Bearing) -> Vector { direction_of(bearing) * (sheet_radius + 6.0) }

pub fn draw(pen: Pen, name: Crew, built: Design) {
  draw_grid(pen)
  trace_line(pen, built.hull.outline().map(corner => from_sheet(corner) + Vector(0.7, 1.1)))
  fill(pen, "rgb(0 0 0 / 0.3)")

  pen.save()
  pen.translate(middle.x, middle.y)
  pen.rotate(-pi / 2.0)
  paper.draw(pen, name, built)
  pen.restore()
}

fn draw_grid(pen: Pen) {
  pen.fill_style = "#1c5a50"
  pen.fill_rect(0, 0, width, height)
  for line in -10..=10 {
    at = middle + F64(line) * 5.0
    color = white.css(opacity: if line % 2 == 0 { 0.16 } else { 0.07 })
    trace_line(pen, [Vector(at.x, 0), Vector(at.x, height)])
    stroke(pen, color, 0.2)
    trace_line(pen, [Vector(0, at.y), Vector(width, at.y)])
    stroke(pen, color, 0.2)
  }

  write(pen, "FRONT", Vector(middle.x, 6.0), 3.4, white.css(opacity: 0.7))
}

pub fn draw_handles(pen: Pen, built: Design) {
  brush.trace_circle(pen, middle, handle_of(0).length())
  stroke(pen, white.css(opacity: 0.1), 2.0)
  for i, notch in built.notches {
    handle = from_sheet(handle_of(notch.bearing))
    trace_line(pen, [from_sheet(built.hull.edge_at(notch.bearing)), handle])
    stroke(pen, white.css(opacity: 0.8), 0.4, dashes: [0.8, 1.2])
    disc(pen, handle + Vector(0.4, 0.7), handle_radius, "rgb(0 0 0 / 0.3)")
    paper.draw_soap(pen, handle, handle_radius)
    write(pen, notch_letter(i), handle, 5.0, ink.css())
  }
}

// Shows where the scissors can cut, and where they are while they're cutting.
pub fn draw_cutting_guides(pen: Pen, is_folded: Bool, scissors: Vector?) {
  brush.trace_circle(pen, middle, sheet_radius)
  fill(pen, white.css(opacity: 0.1))
  stroke(pen, white.css(opacity: 0.7), 0.4, dashes: [1.5, 1.5])
  if is_folded {
    trace_line(pen, [-35.0, 35.0].map(x => from_sheet(Vector(x, 0))))
    stroke(pen, white.css(), 0.5, dashes: [3.0, 1.5, 0.1, 1.5])
  }

  point = scissors else return
  if is_folded {
    disc(pen, from_sheet(point.mirrored()), 1.2, white.css(opacity: 0.7))
  }

  write(pen, "✂", from_sheet(point), 9.0, white.css())
}
