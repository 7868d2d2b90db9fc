import browser
import ../draw/brush
import ../draw/handles
import ../draw/scene { Preview }
import ../draw/suds
import ../rules/crew { Crew }
import ../rules/film { tray_height, tray_width }
import ../rules/vector { Vector }
import ../state/drafting
import ../state/playback
import ../state/pointers { keyboard }
import ../state/preview
import ../state/trials
import ../state/workshop

// A press that moves less than this share of its slack is still only a tap.
const wobble_share = 0.4

// A press within this many millimeters of a berth picks its boat.
const berth_radius = 40.0

pub view Tray() {
  <div class="tray">
    <canvas
      id="tray"
      width={tray_width}
      height={tray_height}
      class.drafting={drafting.is_on}
      role={if drafting.is_on { "application" } else { "img" }}
      tabindex={if drafting.is_on { 0 }}
      aria-label="A tray of water, with three boats and their harbors"
      on.pointerdown={press(event)}
      on.pointermove={drafting.drag_to(event.id, in_tray(event), wobble_share * slack(event))}
      on.pointerup={drafting.release(event.id)}
      on.pointercancel={drafting.cancel(event.id)}
      on.keydown={key_down(event)}
      on.keyup={if step_for(event.key) is not none { drafting.release(keyboard) }}
      on.blur={drafting.release(keyboard)}
      on.mount={await animate(element)}
    ></canvas>
  </div>
}

fn in_tray(event: PointerEvent) -> Vector {
  Vector(event.x, event.y) * (F64(tray_width) / event.width)
}

// How far off this pointer's aim may be, in millimeters.
fn slack(event: PointerEvent) -> F64 {
  (if event.touch { 16.0 } else { 6.0 }) * F64(tray_width) / event.width
}

fn press(event: PointerEvent) {
  if not drafting.is_on { return select_boat_at(in_tray(event)) }
  if event.button == 0 { drafting.press(event.id, in_tray(event), slack(event)) }
}

table step_for(key: Str) -> Vector? {
  "ArrowUp"    => Vector(0, -1)
  "ArrowDown"  => Vector(0, 1)
  "ArrowLeft"  => Vector(-1, 0)
  "ArrowRight" => Vector(1, 0)
  else         => none
}

fn key_down(event: KeyEvent) {
  if not drafting.is_on or event.alt or event.ctrl or event.meta { return }
  step = step_for(event.key) else return
  event.prevent_default()
  drafting.drag_by_key(step * if event.shift { 1.0 } else { 5.0 })
}

// A boat can be chosen by its berth or by its harbor.
fn select_boat_at(point: Vector) {
  for boat in Crew.all {
    leg = preview.course.leg(boat)
    is_on_berth = point.distance_to(leg.berth.position) < berth_radius
    is_in_harbor = point.distance_to(leg.harbor.center.vector()) < leg.harbor.radius_mm()
    if is_on_berth or is_in_harbor { workshop.select(boat) }
  }
}

fn animate(canvas: HTMLCanvasElement) {
  layer = suds.new_layer()
  loop {
    now = await Window.next_frame()
    seconds = if Window.matches_media("(prefers-reduced-motion: reduce)") {
      0.0
    } else {
      now / 1000.0
    }

    pen = brush.fitted_to(canvas, F64(tray_width), F64(tray_height)) else return
    if playback.showing is some(shown) {
      scene.draw_race(pen, layer, shown, playback.step, playback.is_tinted, seconds)
    } else {
      forecasts = Crew.all.filter_map(trials.of)
      planned = Preview {
        course: preview.course,
        settled: drafting.settled,
        soap: preview.starting_soap,
        lineup: preview.lineup,
        trials: forecasts,
        selected: workshop.selected,
        is_laying_out: drafting.is_on,
      }

      scene.draw_plan(pen, layer, planned, seconds)
    }

    if drafting.is_on {
      pixel = F64(tray_width) / F64(max(canvas.client_width, 1))
      handles.draw(pen, drafting.pieces, drafting.picked, drafting.flaw is not none, pixel)
    }
  }
}
