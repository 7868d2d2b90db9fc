// The soap on the water. It's painted at a pixel to each cell, and the browser smooths it out.
import browser
import ../rules/crew { sources }
import ../rules/film { cell_count, columns, rows, tray_height, tray_width }
import ../rules/snapshot { Snapshot, full_level }
import ../rules/water { clean_tension, saturation, soapy_tension, tension_of }
import ./brush { Color, Pen, tint_of }

// For each level of soap, how much of the surface's pull it has taken, from 0 to 1.
const weakening: List<F64> = List.filled_by(
  full_level + 1,
  level => F64(clean_tension - tension_of(level * saturation / full_level))
    / F64(clean_tension - soapy_tension),
)

const tints: List<Color> = sources.map(tint_of)

pub fn new_layer() -> OffscreenCanvas { OffscreenCanvas(columns, rows) }

// Soap is a faint sheen, unless it's tinted with the color of the boat that left it.
pub fn draw(pen: Pen, layer: OffscreenCanvas, soap: Snapshot, is_tinted: Bool) {
  layer_pen = layer.get_context("2d") else return
  image = ImageData(columns, rows)
  image.data.update((edit pixels) => paint(edit pixels, soap, is_tinted))
  layer_pen.put_image_data(image, 0, 0)
  pen.draw_image(layer, 0, 0, tray_width, tray_height)
}

fn paint(edit pixels: [u8], soap: Snapshot, is_tinted: Bool) {
  for cell in 0..cell_count {
    var total = 0
    for source in 0..tints.size { total += soap.level(source, cell) }
    if total == 0 { continue }

    strength = weakening[min(total, full_level)]
    color = if is_tinted { blend_of_tints(soap, cell, total) } else { sheen(strength) }
    pixels[4 * cell] = channel(color.red)
    pixels[4 * cell + 1] = channel(color.green)
    pixels[4 * cell + 2] = channel(color.blue)
    pixels[4 * cell + 3] =
      channel(if is_tinted { strength * 215.0 } else { strength.sqrt() * 75.0 })
  }
}

fn blend_of_tints(soap: Snapshot, cell: Int, total: Int) -> Color {
  var color = Color(0, 0, 0)
  for source, tint in tints { color += tint * (F64(soap.level(source, cell)) / F64(total)) }
  color
}

// A thin film shows bands of color, as a bubble does.
fn sheen(strength: F64) -> Color {
  phase = strength * 9.0
  Color(225, 230, 245)
    + Color(phase.sin(), (phase + 2.1).sin(), (phase + 4.2).sin()) * (90.0 * (1.0 - strength))
}

fn channel(value: F64) -> u8 { u8(value.to_int_clamped(0, 255)) }
