import browser
import ../draw/brush
import ../draw/mat
import ../rules/vector { Vector }
import ../state/gestures
import ../state/key_scissors
import ../state/workshop

pub view CuttingMat() {
  live is_cutting = workshop.tool == :scissors

  <canvas
    id="mat"
    class.cutting={@is_cutting}
    role={if @is_cutting { "application" } else { "img" }}
    tabindex={if @is_cutting { 0 } else { -1 }}
    aria-label="{workshop.selected.title}'s hull on the cutting mat"
    on.pointerdown={if event.button == 0 { gestures.press(event.id, on_sheet(event)) }}
    on.pointermove={gestures.drag(event.id, on_sheet(event))}
    on.pointerup={gestures.release(event.id)}
    on.pointercancel={gestures.cancel(event.id)}
    on.keydown={key_scissors.key_down(event)}
    on.keyup={key_scissors.key_up(event)}
    on.blur={key_scissors.put_down()}
    on.mount={await animate(element)}
  ></canvas>
}

fn on_sheet(event: PointerEvent) -> Vector {
  mat.to_sheet(Vector(event.x, event.y) * (mat.width / event.width))
}

fn animate(canvas: HTMLCanvasElement) {
  loop {
    pen = brush.fitted_to(canvas, mat.width, mat.height) else return
    mat.draw(pen, workshop.selected, workshop.on_mat)
    match workshop.tool {
      :soap => mat.draw_handles(pen, workshop.on_mat)
      :scissors =>
        mat.draw_cutting_guides(pen, workshop.is_folded, gestures.scissors else key_scissors.shown)
    }

    _ = await Window.next_frame()
  }
}
