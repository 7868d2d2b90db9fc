// The boat that's on the mat, the tool in hand, and what the workbench's buttons do to that boat.
import ../rules/crew { Crew }
import ../rules/hull { Hull, Resize, full_turn }
import ../rules/plan { Copying, Plan }
import ./planning

pub type Tool = soap | scissors

pub var selected = Crew.coral
pub var tool = Tool.soap
pub var is_folded = true

pub live on_mat = planning.plan.design(@selected)

// The fold stays as it is from one level to the next.
pub fn reset() {
  @selected = :coral
  @tool = :soap
}

pub fn select(boat: Crew) {
  planning.finish_gesture()
  @selected = boat
}

pub fn pick_up(chosen: Tool) { @tool = chosen }
pub fn set_folded(is_on: Bool) { @is_folded = is_on }

fn change(make_change: fn(edit Plan, Crew)) {
  planning.change(it => make_change(edit it, @selected))
}

pub fn set_hull(paper: Hull) { change((it, boat) => it.set_hull(boat, paper)) }
pub fn resize(way: Resize) { change((it, boat) => it.resize(boat, way)) }
pub fn add_dab(notch: Int) { change((it, boat) => it.add_dab(boat, notch)) }
pub fn remove_dab(notch: Int) { change((it, boat) => it.remove_dab(boat, notch)) }

pub fn add_notch() {
  change((it, boat) => it.add_notch(boat, it.design(boat).free_bearing()))
}

pub fn remove_notch(notch: Int) { change((it, boat) => it.remove_notch(boat, notch)) }

pub fn copy_to(twin: Crew) -> Copying {
  var outcome = Copying.already_alike
  change((it, boat) => { outcome = it.copy_boat(boat, twin) })
  outcome
}

// Moves a notch to the next whole degree, or half degree if `is_fine`. It goes clockwise if
// `direction` is 1, or the other way if it's -1.
pub fn nudge_notch(notch: Int, direction: Int, is_fine: Bool) {
  bearing = @on_mat.notches[notch].bearing
  distance = if is_fine { 1 } else { 2 - bearing % 2 }
  nudged = (bearing + direction * distance).floor_mod(full_turn)
  change((it, boat) => it.move_notch(boat, notch, nudged))
}
