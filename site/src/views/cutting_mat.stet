import browser
import ../draw/brush
import ../draw/mat
import ../rules/vector { Vector }
import ../state/workshop

pub view CuttingMat() {
  <canvas
    id="mat"
    class.cutting={workshop.tool == :scissors}
    role="img"
    aria-label="{workshop.selected.title}'s hull on the cutting mat"
    on.pointerdown={if event.button == 0 { workshop.press(event.id, on_sheet(event)) }}
    on.pointermove={workshop.drag(event.id, on_sheet(event))}
    on.pointerup={workshop.release(event.id)}
    on.pointercancel={workshop.cancel(event.id)}
    on.mount={await animate(element)}
  ></canvas>
}

fn on_sheet(event: PointerEvent) -> Vector {
  mat.to_sheet(Vector(event.x, event.y) * (mat.width / event.width))
}

fn animate(canvas: HTMLCanvasElement) {
  loop {
    pen = brush.fitted_to(canvas, mat.width, mat.height) else return
    mat.draw(pen, workshop.selected, workshop.on_mat)
    match workshop.tool {
      :soap => mat.draw_handles(pen, workshop.on_mat)
      :scissors => mat.draw_cutting_guides(pen, workshop.is_folded, workshop.scissors)
    }

    _ = await Window.next_frame()
  }
}
