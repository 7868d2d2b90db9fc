// The plan for the open level or tray. Each change to it is saved, and is one step to undo.
import extra/undo
import ../rules/plan { Plan }
import ../rules/shelf { Version }
import ./saves

// A gesture changes the plan as it goes, but counts as a change only once it's finished.
data Gesture { pointer: Int, before: Plan }

pub var plan = saves.last_opened_plan() else saves.first_level_plan()
var gesture: Gesture? = none
var history = undo.History<Version>.new(max_steps: 200)

pub live gesture_pointer: Int? = @gesture?.pointer
pub live can_undo = @history.can_undo()
pub live can_redo = @history.can_redo()

pub fn start_on(take opened: Plan) {
  @plan = opened
  @gesture = none
  @history.clear()
}

// Takes up what another tab has saved. The history goes too, or Undo would erase that tab's work.
pub fn follow(take theirs: Plan) {
  if theirs != (@gesture?.before else @plan) { start_on(theirs) }
}

// A key or a second finger can make a change in the middle of a gesture, which ends the gesture.
pub fn change(make_change: fn(edit Plan)) {
  finish_gesture()
  var changed = @plan
  make_change(edit changed)
  record_change(replace(edit @plan, changed))
}

fn record_change(take before: Plan) {
  if before == @plan { return }
  @history.record(saves.my_trays.version_of(before))
  saves.keep(@plan)
}

pub fn go_back() {
  finish_gesture()
  var version = saves.my_trays.version_of(@plan)
  if @history.undo(edit version) { return_to(version) }
}

pub fn go_forward() {
  finish_gesture()
  var version = saves.my_trays.version_of(@plan)
  if @history.redo(edit version) { return_to(version) }
}

fn return_to(version: Version) {
  @plan = version.plan
  saves.restore(version)
}

pub fn begin_gesture(pointer: Int) {
  finish_gesture()
  @gesture = Gesture { pointer, before: @plan }
}

// `make_change` is given the plan from before the gesture, and does all that it has done so far.
pub fn continue_gesture(make_change: fn(edit Plan)) {
  var changed = @gesture?.before else return
  make_change(edit changed)
  @plan = changed
}

pub fn finish_gesture() {
  if @gesture.take() is some(finished) { record_change(finished.before) }
}

pub fn cancel_gesture() {
  if @gesture.take() is some(canceled) { @plan = canceled.before }
}
