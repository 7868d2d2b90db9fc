// What the tinted replay adds: each boat's track, and where it met used water and stalled.
import browser
import ../rules/film { tray_height, tray_width }
import ../rules/story
import ../rules/vector { Vector }
import ../rules/voyage { Voyage }
import ../words
import ./brush { Pen, color_of, disc, fill, ink, set_font, stroke, trace_line, white, write }

pub fn draw_track(pen: Pen, sailed: Voyage, step: Int) {
  trace_between(pen, sailed, sailed.launch_step, step)
  stroke(pen, ink.css(opacity: 0.55), 3.2)
  stroke(pen, color_of(sailed.boat.crew).mixed(white, 0.35).css(), 1.8)
  for encounter in sailed.encounters {
    trace_between(pen, sailed, encounter.first_step, min(encounter.last_step, step))
    stroke(pen, ink.css(), 4.4)
  }
}

fn trace_between(pen: Pen, sailed: Voyage, first: Int, last: Int) {
  trace_line(
    pen,
    List.filled_by(max(last - first + 1, 0), i => sailed.pose_at(F64(first + i)).position),
  )
}

pub fn draw_incidents(pen: Pen, sailed: Voyage, step: Int) {
  for incident in story.of(sailed).filter(it => it.step <= step) {
    place = sailed.pose_at(F64(incident.step)).position
    if incident.what is :met(_) { draw_meeting(pen, place) }
    if incident.what is :stopped(:stalled(_)) { draw_stall(pen, place) }
  }

  // Only the latest has a label, since they're often close together.
  latest = story.latest(sailed, step) else return
  if latest.what == :launched { return }
  draw_label(pen, words.headline_of(latest.what), sailed, sailed.pose_at(F64(latest.step)).position)
}

fn draw_meeting(pen: Pen, place: Vector) {
  disc(pen, place, 4.0, white.css())
  stroke(pen, ink.css(), 2.0)
}

fn draw_stall(pen: Pen, place: Vector) {
  disc(pen, place, 6.0, ink.css())
  stroke(pen, white.css(), 1.0)
  for arm in [Vector(2.3, 2.3), Vector(2.3, -2.3)] {
    trace_line(pen, [place - arm, place + arm])
    stroke(pen, white.css(), 1.5)
  }
}

fn draw_label(pen: Pen, text: Str, sailed: Voyage, place: Vector) {
  (size, height) = (10.5, 18.0)
  set_font(pen, size)
  width = pen.measure_text(text).width + 14.0
  gap = sailed.boat.body.reach() + height * 0.7
  center = Vector(
    place.x.clamp(width / 2.0 + 3.0, F64(tray_width) - width / 2.0 - 3.0),
    if place.y + gap + height > F64(tray_height) { place.y - gap } else { place.y + gap },
  )

  pen.begin_path()
  pen.round_rect(center.x - width / 2.0, center.y - height / 2.0, width, height, height / 2.0)
  fill(pen, ink.css(opacity: 0.9))
  stroke(pen, color_of(sailed.boat.crew).css(), 1.2)
  write(pen, text, center, size, white.css())
}
