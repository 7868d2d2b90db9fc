// The boats that are in the water at one moment of a race.
import browser
import math { tau }
import ../rules/boat { steps_per_second }
import ../rules/race { Race }
import ../rules/vector { Vector }
import ../rules/voyage { Voyage }
import ./brush { Pen, color_of, disc, stroke, trace_circle, white }
import ./paper

pub fn draw_boats(pen: Pen, shown: Race, step: F64) {
  for sailed in shown.voyages {
    steps_afloat = step - F64(sailed.launch_step)
    if steps_afloat < 0.0 { continue }

    draw_splash(pen, sailed.track[0].position, steps_afloat / F64(steps_per_second))
    if sailed.docked_at is some(arrival) and step >= F64(arrival) {
      draw_welcome(pen, sailed, (step - F64(arrival)) / F64(steps_per_second))
    }

    paper.draw_afloat(pen, sailed.boat, sailed.pose_at(step), steps_afloat)
  }
}

fn draw_splash(pen: Pen, center: Vector, seconds: F64) {
  if seconds >= 1.0 { return }
  for speed in [25.0, 45.0] {
    trace_circle(pen, center, 18.0 + speed * seconds.sqrt())
    stroke(pen, white.css(opacity: 0.6 * (1.0 - seconds)), 1.2)
  }
}

// A harbor lights up when its boat docks, and throws confetti.
fn draw_welcome(pen: Pen, sailed: Voyage, seconds: F64) {
  (center, radius) = (sailed.boat.harbor.center.vector(), sailed.boat.harbor.radius_mm())
  color = color_of(sailed.boat.crew)
  disc(pen, center, radius, white.css(opacity: 0.2))
  trace_circle(pen, center, radius + 5.0)
  stroke(pen, white.css(), 1.6)

  progress = seconds / 0.9
  if progress >= 1.0 { return }
  for i in 0..36 {
    distance = radius + (18.0 + 14.0 * F64(i % 3)) * progress.sqrt()
    place = center + Vector.toward(tau * F64(i) / 36.0) * distance
    disc(pen, place, 3.0 * (1.0 - progress), (if i % 2 == 0 { color } else { white }).css())
  }
}
