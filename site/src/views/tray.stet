import browser
import ../draw/brush { Pen }
import ../draw/chart
import ../draw/marks
import ../draw/racing
import ../draw/scenery
import ../draw/suds
import ../draw/waiting
import ../rules/crew { Crew }
import ../rules/film { tray_height, tray_width }
import ../rules/glitter
import ../rules/recording { Recording }
import ../rules/vector { Vector }
import ../state/playback
import ../state/trials
import ../state/workshop

pub view Tray() {
  <div class="tray">
    <canvas
      id="tray"
      width={tray_width}
      height={tray_height}
      role="img"
      aria-label="A tray of water, with three boats and their harbors"
      on.pointerdown={select_boat_at(Vector(event.x, event.y) * (F64(tray_width) / event.width))}
      on.mount={await animate(element)}
    ></canvas>
  </div>
}

// A boat can be chosen by its berth or by its harbor.
fn select_boat_at(point: Vector) {
  for boat in Crew.all {
    leg = workshop.tray.leg(boat)
    is_on_berth = point.distance_to(leg.berth.position) < 40.0
    is_in_harbor = point.distance_to(leg.harbor.center.vector()) < leg.harbor.radius_mm()
    if is_on_berth or is_in_harbor { workshop.select(boat) }
  }
}

fn animate(canvas: HTMLCanvasElement) {
  layer = suds.new_layer()
  loop {
    now = await Window.next_frame()
    seconds = if Window.matches_media("(prefers-reduced-motion: reduce)") {
      0.0
    } else {
      now / 1000.0
    }

    pen = brush.fitted_to(canvas, F64(tray_width), F64(tray_height)) else return
    scenery.draw_water(pen, seconds)
    if playback.showing is some(shown) {
      draw_race(pen, layer, shown, seconds)
    } else {
      draw_plan(pen, layer, seconds)
    }
  }
}

fn draw_plan(pen: Pen, layer: OffscreenCanvas, seconds: F64) {
  suds.draw(pen, layer, workshop.starting_soap, is_tinted: true)
  scenery.draw_glitter(pen, glitter.sprinkled, seconds)
  scenery.draw_fixtures(pen, workshop.tray, seconds)
  for boat in Crew.all {
    trial = trials.of(boat) else continue
    chart.draw_trial(pen, trial, boat == workshop.selected, seconds)
  }

  for place, planned in workshop.lineup {
    chart.draw_planned(pen, planned, place, is_selected: planned.boat.crew == workshop.selected)
  }
}

fn draw_race(pen: Pen, layer: OffscreenCanvas, shown: Recording, seconds: F64) {
  suds.draw(pen, layer, shown.soap_at(playback.step), is_tinted: playback.is_tinted)
  scenery.draw_glitter(pen, shown.glitter_at(playback.step), seconds)
  scenery.draw_fixtures(pen, workshop.tray, seconds)
  if playback.is_tinted {
    for sailed in shown.race.voyages { marks.draw_track(pen, sailed, playback.whole_step) }
  }

  for sailed in shown.race.voyages { waiting.draw_below(pen, sailed, playback.step) }
  racing.draw_boats(pen, shown.race, playback.step)
  if playback.is_tinted {
    for sailed in shown.race.voyages { marks.draw_incidents(pen, sailed, playback.whole_step) }
  }

  for place, sailed in shown.race.voyages { waiting.draw_above(pen, sailed, place, playback.step) }
}
