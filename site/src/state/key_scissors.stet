// The scissors, for someone who works them with the arrow keys. Shift stands in for the mouse's
// button, so they cut while it's held.
import ../rules/hull { sheet_radius }
import ../rules/vector { Vector }
import ./gestures
import ./pointers { keyboard }
import ./workshop

var place = Vector(sheet_radius, 0)
var is_in_use = false

// Where they are on the sheet, if the keys have them.
pub live shown: Vector? = if @is_in_use { @place } else { none }

// These are in millimeters. The mat shows the bow at the top.
table step_for(key: Str) -> Vector? {
  "ArrowUp"    => Vector(1, 0)
  "ArrowDown"  => Vector(-1, 0)
  "ArrowLeft"  => Vector(0, -1)
  "ArrowRight" => Vector(0, 1)
  else         => none
}

pub fn key_down(event: KeyEvent) {
  if workshop.tool != :scissors or event.alt or event.ctrl or event.meta { return }
  step = step_for(event.key) else return
  event.prevent_default()
  @is_in_use = true
  next = @place + step
  if max(next.x.abs(), next.y.abs()) > sheet_radius { return }
  if event.shift { gestures.drag_by_key(@place, next) } else { end_stroke() }
  @place = next
}

// The Tab that brings the focus to the mat is let go there, which shows the scissors.
pub fn key_up(event: KeyEvent) {
  if event.key == "Tab" { @is_in_use = true }
  if event.key == "Shift" { end_stroke() }
}

pub fn put_down() {
  @is_in_use = false
  end_stroke()
}

fn end_stroke() { gestures.release(keyboard) }
