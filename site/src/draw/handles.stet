// What's drawn over a tray while it's being laid out.
import browser
import ../rules/film { tray_height }
import ../rules/grip { knob_of }
import ../rules/layout { Layout, Piece }
import ../rules/vector { Vector }
import ./brush { Color, Pen, disc, fill, ink, stroke, trace_circle, trace_line, white, write }

const refusal = Color(225, 40, 25)

// `pixel` is the size of one of the page's pixels, so that the marks stay readable on a phone.
pub fn draw(pen: Pen, pieces: Layout, picked: Piece, is_illegal: Bool, pixel: F64) {
  for spill in pieces.spills {
    trace_circle(pen, spill.center(), F64(spill.radius))
    stroke(pen, white.css(opacity: 0.7), pixel, dashes: [3.0, 4.0])
  }

  for kind in [pieces.spills, pieces.ducks] {
    for i, circle in kind {
      badge = circle.center()
        + Vector(0, F64(circle.radius) + 4.0 + 9.0 * pixel)
          * if circle.y < tray_height / 2 { 1.0 } else { -1.0 }
      disc(pen, badge, 8.0 * pixel, ink.css())
      write(pen, "{i + 1}", badge, 11.0 * pixel, white.css())
    }
  }

  (outline, knob) = (pieces.outline(picked), knob_of(pieces, picked))
  (center, radius) = (outline.center(), F64(outline.radius) + 4.0)
  trace_line(pen, [center + (knob - center).direction() * radius, knob])
  stroke(pen, white.css(), 2.5 * pixel)
  trace_circle(pen, center, radius)
  if is_illegal { fill(pen, refusal.css(opacity: 0.7)) }
  stroke(pen, ink.css(), 5.0 * pixel)
  stroke(pen, white.css(), 2.5 * pixel)
  if is_illegal {
    for arm in [Vector(0.4, 0.4), Vector(0.4, -0.4)] {
      trace_line(pen, [center - arm * radius, center + arm * radius])
      stroke(pen, white.css(), 4.0 * pixel)
    }
  }

  disc(pen, knob, max(8.0 * pixel, 7.0), white.css())
  stroke(pen, ink.css(), 2.0 * pixel)
  disc(pen, knob, 2.5 * pixel, ink.css())
}
