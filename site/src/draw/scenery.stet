// The water, the harbors and the ducks. `seconds` only makes things ripple and bob.
import browser
import math { tau }
import ../rules/course { Course, Disc }
import ../rules/crew { Crew }
import ../rules/film { tray_height, tray_width }
import ../rules/harbor { Harbor }
import ../rules/layout { Layout }
import ../rules/vector { Vector }
import ./brush { Pen, color_of, disc, fill, ink, stroke, trace_circle, trace_line, white }

pub fn draw_water(pen: Pen, seconds: F64) {
  (middle_x, middle_y) = (tray_width / 2, tray_height / 2)
  depth = pen.create_radial_gradient(middle_x - 60, middle_y - 60, 30, middle_x, middle_y, 360)
  depth.add_color_stop(0, "#1787a6")
  depth.add_color_stop(1, "#0c587c")
  pen.fill_style = depth
  pen.fill_rect(0, 0, tray_width, tray_height)

  for row in 0..12 {
    phase = F64(row) * 2.4
    trace_line(pen, List.filled_by(tray_width / 10 + 1, i => {
      x = F64(i) * 10.0
      swell = 5.0 * (x / 47.0 + phase + seconds * 0.5).sin()
        + 2.5 * (x / 21.0 - phase * 2.0 - seconds * 0.8).sin()
      Vector(x, F64(row) * 31.0 + 10.0 + swell)
    }))

    stroke(pen, white.css(opacity: 0.045), 2.2)
  }
}

pub fn draw_glitter(pen: Pen, specks: [Vector], seconds: F64) {
  pen.fill_style = "#e4fbff"
  for i, speck in specks {
    size = 1.1 + 0.4 * (F64(i) + seconds * 2.0).sin()
    pen.fill_rect(speck.x - size / 2.0, speck.y - size / 2.0, size, size)
  }
}

// Where a duck stands in `settled` decides which way it faces, so it doesn't spin as it's dragged.
pub fn draw_fixtures(pen: Pen, course: Course, settled: Layout, seconds: F64) {
  for spill in course.spills { draw_foam(pen, spill, seconds) }
  for boat in Crew.all { draw_harbor(pen, course.leg(boat).harbor, boat) }
  for i, duck in course.ducks { draw_duck(pen, duck, settled.ducks[i].center(), seconds) }
}

fn draw_foam(pen: Pen, spill: Disc, seconds: F64) {
  (bubbles, golden_angle) = (22, 2.4)
  for i in 0..bubbles {
    distance = 0.8 * spill.radius * (F64(i) / F64(bubbles)).sqrt()
    center = spill.center + Vector.toward(F64(i) * golden_angle + seconds * 0.05) * distance
    radius = 4.0 + 2.2 * (F64(i) * 5.0).sin()
    disc(pen, center, radius, "rgb(120 200 230 / 0.15)")
    stroke(pen, white.css(opacity: 0.9), 0.6)
    disc(pen, center - radius * 0.38, radius * 0.2, white.css())
  }
}

fn draw_harbor(pen: Pen, home: Harbor, boat: Crew) {
  (center, radius, color) = (home.center.vector(), home.radius_mm(), color_of(boat))
  trace_circle(pen, center, radius)
  fill(pen, ink.css(opacity: 0.22))
  stroke(pen, color.css(), 1.1)

  buoys = 2 * (radius / 5.0).to_int_clamped(4, 12)
  buoy_radius = min(2.6, radius / 8.0)
  for i in 0..buoys {
    place = center + Vector.toward(tau * F64(i) / F64(buoys)) * radius
    disc(pen, place + Vector(0.7, 1.1), buoy_radius, ink.css(opacity: 0.3))
    disc(pen, place, buoy_radius, (if i % 2 == 0 { color } else { white }).css())
  }
}

// A duck sits in a swimming ring, which is the disc that boats bump into.
fn draw_duck(pen: Pen, duck: Disc, home: Vector, seconds: F64) {
  disc(pen, duck.center + Vector(1.5, 2.5), duck.radius, ink.css(opacity: 0.3))
  pen.save()
  pen.translate(duck.center.x, duck.center.y)
  pen.rotate(home.x + 0.15 * (seconds + home.y).sin())
  pen.scale(duck.radius / 20.0, duck.radius / 20.0)

  for stripe in 0..8 {
    pen.begin_path()
    pen.move_to(0, 0)
    pen.arc(0, 0, 20, tau * F64(stripe) / 8.0, tau * F64(stripe + 1) / 8.0)
    fill(pen, if stripe % 2 == 0 { "#4fd1a5" } else { "#e8fbf3" })
  }

  disc(pen, Vector {}, 13.5, "#0c587c")
  trace_line(pen, [Vector(-9, -6), Vector(-18, 0), Vector(-9, 6)])
  fill(pen, "#f3ead6")
  oval(pen, Vector(-1, 0), 12.5, 9.5, "#fffaf0")
  for side in [-1.0, 1.0] { oval(pen, Vector(-4, 6.0 * side), 6.5, 2.6, "#eadfc6") }
  oval(pen, Vector(13, 0), 4.2, 3.2, "#ff8c2b")
  disc(pen, Vector(5, 0.4), 6.8, ink.css(opacity: 0.14))
  disc(pen, Vector(6, 0), 6.2, "#ffffff")
  for side in [-1.0, 1.0] { disc(pen, Vector(9, 3.3 * side), 1.0, ink.css()) }
  pen.restore()
}

fn oval(pen: Pen, center: Vector, half_length: F64, half_width: F64, color: Str) {
  pen.begin_path()
  pen.ellipse(center.x, center.y, half_length, half_width, 0, 0, tau)
  fill(pen, color)
}
