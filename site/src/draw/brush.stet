// What every drawing shares. They're all measured in millimeters.
import browser
import math { tau }
import ../rules/crew { Crew, Source }
import ../rules/vector { Vector }

pub type Pen = CanvasRenderingContext2D

pub data Color { red: F64, green: F64, blue: F64 }
pub Color is vector

pub fn Color.new(red: F64, green: F64, blue: F64) -> Color { Color { red, green, blue } }
pub fn Color.css(self, opacity: F64 = 1.0) -> Text { "rgb({@red} {@green} {@blue} / {opacity})" }
pub fn Color.mixed(self, other: Color, share: F64) -> Color { self + (other - self) * share }

pub const white = Color(255, 255, 255)
pub const ink = Color(16, 42, 67)

// style.css has these three colors too.
pub table color_of(boat: Crew) -> Color {
  :coral => Color(255, 115, 95)
  :sunny => Color(255, 205, 60)
  :iris  => Color(185, 145, 255)
}

pub fn tint_of(source: Source) -> Color {
  match source {
    :boat(name) => color_of(name)
    :spill => Color(225, 245, 240)
  }
}

// Matches the canvas to the screen's pixels, and returns a pen to which it's `width` across.
pub fn fitted_to(canvas: HTMLCanvasElement, width: F64, height: F64) -> Pen? {
  across = (F64(canvas.client_width) * window.device_pixel_ratio).round().to_int_clamped(1, 2400)
  down = (F64(across) * height / width).round().to_int_clamped(1, 2400)
  if (canvas.width, canvas.height) != (across, down) {
    canvas.width = across
    canvas.height = down
  }

  pen = try canvas.get_context("2d")
  scale = F64(across) / width
  pen.set_transform(scale, 0, 0, scale, 0, 0)
  pen.line_cap = :round
  pen.line_join = :round
  pen
}

pub fn trace_line(pen: Pen, points: [Vector]) {
  pen.begin_path()
  for point in points { pen.line_to(point.x, point.y) }
}

pub fn trace_circle(pen: Pen, center: Vector, radius: F64) {
  pen.begin_path()
  pen.arc(center.x, center.y, radius, 0, tau)
}

pub fn fill(pen: Pen, color: Str) {
  pen.fill_style = color
  pen.fill()
}

pub fn stroke(pen: Pen, color: Str, width: F64, dashes: [F64] = []) {
  pen.stroke_style = color
  pen.line_width = width
  pen.set_line_dash(dashes)
  pen.stroke()
}

pub fn disc(pen: Pen, center: Vector, radius: F64, color: Str) {
  trace_circle(pen, center, radius)
  fill(pen, color)
}

pub fn set_font(pen: Pen, size: F64) {
  pen.font = "700 {size}px ui-rounded, 'Trebuchet MS', 'Liberation Sans', sans-serif"
  pen.text_align = :center
  pen.text_baseline = :middle
}

pub fn write(pen: Pen, text: Str, center: Vector, size: F64, color: Str) {
  set_font(pen, size)
  pen.fill_style = color
  pen.fill_text(text, center.x, center.y + size * 0.06)
}
