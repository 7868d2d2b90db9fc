import browser
import ../draw/brush { Pen }
import ../draw/chart
import ../draw/handles
import ../draw/marks
import ../draw/racing
import ../draw/scenery
import ../draw/suds
import ../draw/waiting
import ../rules/crew { Crew }
import ../rules/film { tray_height, tray_width }
import ../rules/glitter
import ../rules/recording { Recording }
import ../rules/vector { Vector }
import ../state/drafting
import ../state/playback
import ../state/pointers { keyboard }
import ../state/preview
import ../state/trials
import ../state/workshop

pub view Tray() {
  <div class="tray">
    <canvas
      id="tray"
      width={tray_width}
      height={tray_height}
      class.drafting={drafting.is_on}
      role={if drafting.is_on { "application" } else { "img" }}
      tabindex={if drafting.is_on { 0 }}
      aria-label="A tray of water, with three boats and their harbors"
      on.pointerdown={press(event)}
      on.pointermove={drafting.drag_to(event.id, in_tray(event), 0.4 * slack(event))}
      on.pointerup={drafting.release(event.id)}
      on.pointercancel={drafting.cancel(event.id)}
      on.keydown={key_down(event)}
      on.keyup={if step_for(event.key) is not none { drafting.release(keyboard) }}
      on.blur={drafting.release(keyboard)}
      on.mount={await animate(element)}
    ></canvas>
  </div>
}

fn in_tray(event: PointerEvent) -> Vector {
  Vector(event.x, event.y) * (F64(tray_width) / event.width)
}

// How far off this pointer's aim may be, in millimeters.
fn slack(event: PointerEvent) -> F64 {
  (if event.touch { 16.0 } else { 6.0 }) * F64(tray_width) / event.width
}

fn press(event: PointerEvent) {
  if not drafting.is_on { return select_boat_at(in_tray(event)) }
  if event.button == 0 { drafting.press(event.id, in_tray(event), slack(event)) }
}

table step_for(key: Str) -> Vector? {
  "ArrowUp"    => Vector(0, -1)
  "ArrowDown"  => Vector(0, 1)
  "ArrowLeft"  => Vector(-1, 0)
  "ArrowRight" => Vector(1, 0)
  else         => none
}

fn key_down(event: KeyEvent) {
  if not drafting.is_on or event.alt or event.ctrl or event.meta { return }
  step = step_for(event.key) else return
  event.prevent_default()
  drafting.drag_by_key(step * if event.shift { 1.0 } else { 5.0 })
}

// A boat can be chosen by its berth or by its harbor.
fn select_boat_at(point: Vector) {
  for boat in Crew.all {
    leg = preview.course.leg(boat)
    is_on_berth = point.distance_to(leg.berth.position) < 40.0
    is_in_harbor = point.distance_to(leg.harbor.center.vector()) < leg.harbor.radius_mm()
    if is_on_berth or is_in_harbor { workshop.select(boat) }
  }
}

fn animate(canvas: HTMLCanvasElement) {
  layer = suds.new_layer()
  loop {
    now = await Window.next_frame()
    seconds = if Window.matches_media("(prefers-reduced-motion: reduce)") {
      0.0
    } else {
      now / 1000.0
    }

    pen = brush.fitted_to(canvas, F64(tray_width), F64(tray_height)) else return
    scenery.draw_water(pen, seconds)
    if playback.showing is some(shown) {
      draw_race(pen, layer, shown, seconds)
    } else {
      draw_plan(pen, layer, seconds)
    }

    if drafting.is_on {
      pixel = F64(tray_width) / F64(max(canvas.client_width, 1))
      handles.draw(pen, drafting.pieces, drafting.picked, drafting.flaw is not none, pixel)
    }
  }
}

fn draw_plan(pen: Pen, layer: OffscreenCanvas, seconds: F64) {
  suds.draw(pen, layer, preview.starting_soap, is_tinted: true)
  scenery.draw_glitter(pen, glitter.sprinkled, seconds)
  scenery.draw_fixtures(pen, preview.course, drafting.settled, seconds)
  for boat in Crew.all {
    trial = trials.of(boat) else continue
    chart.draw_trial(pen, trial, boat == workshop.selected, seconds)
  }

  for place, planned in preview.lineup {
    is_selected = planned.boat.crew == workshop.selected and not drafting.is_on
    chart.draw_planned(pen, planned, place, is_selected)
  }
}

fn draw_race(pen: Pen, layer: OffscreenCanvas, shown: Recording, seconds: F64) {
  suds.draw(pen, layer, shown.soap_at(playback.step), is_tinted: playback.is_tinted)
  scenery.draw_glitter(pen, shown.glitter_at(playback.step), seconds)
  scenery.draw_fixtures(pen, shown.plan.venue.course(), shown.plan.venue.layout(), seconds)
  if playback.is_tinted {
    for sailed in shown.race.voyages { marks.draw_track(pen, sailed, playback.whole_step) }
  }

  for sailed in shown.race.voyages { waiting.draw_below(pen, sailed, playback.step) }
  racing.draw_boats(pen, shown.race, playback.step)
  if playback.is_tinted {
    for sailed in shown.race.voyages { marks.draw_incidents(pen, sailed, playback.whole_step) }
  }

  for place, sailed in shown.race.voyages { waiting.draw_above(pen, sailed, place, playback.step) }
}
