// The fleet that's being built, and the level or tray that it's for.
import storage
import extra/undo
import ../rules/crew { Crew }
import ../rules/hull { Hull, Resize, bearing_of, full_turn, turn_between }
import ../rules/levels { Level, Stirring }
import ../rules/logbook { Logbook, Score }
import ../rules/plan { Copying, Plan }
import ../rules/puzzle { Puzzle }
import ../rules/recording { Recording }
import ../rules/shelf { LegalName, Shelf, Version }
import ../rules/vector { Vector }

pub type Tool = soap | scissors

// What a pointer has hold of. A notch keeps its offset from the pointer, so that it doesn't jump.
type Grip = notch(index: Int, offset: Int) | scissors(at: Vector)
data Gesture { pointer: Int, before: Plan, grip: Grip }

const widest_grip = full_turn / 30

// The keys work the scissors as a pointer with this id, which no real one has.
pub const keyboard = -1

live saved = storage.slot("logbook", Logbook(), on.outside_change: follow_other_tab())

// The trays are kept apart, so that a page from before there were any can't save over them.
live saved_trays =
  storage.slot("trays", Shelf(), from_text: Shelf.from_saved, on.outside_change: follow_other_tab())

live last_level = storage.slot("level", Text(""))

pub var fleet = saved_plan(@last_level.value) else @saved.value.plan_for(:lanes)
pub var selected = Crew.coral
pub var tool = Tool.soap
pub var stirring = Stirring.fresh
pub var is_folded = true
pub var notice: Text? = none
var gesture: Gesture? = none
var history = undo.History<Version>.new(max_steps: 200)

pub live my_trays = @saved_trays.value
pub live level: Level? = if @fleet.venue is :level(it) { it } else { none }
pub live own_id: Int? = if @fleet.venue is :own(id, _) { id } else { none }

pub live title: Text = match @fleet.venue {
  :level(it) => it.title
  :own(id, _) => @my_trays.trays.get(id)?.name else ""
}

pub live best: Score? = if @level is some(it) {
  best_score(it)
} else {
  @my_trays.best(@fleet.venue)
}

pub live on_mat = @fleet.design(@selected)
pub live can_undo = @history.can_undo()
pub live can_redo = @history.can_redo()
pub live scissors: Vector? = if @gesture?.grip is some(:scissors(at)) { at } else { none }

// `key` is a venue's. This is none if there's no such level or tray.
fn saved_plan(key: Str) -> Plan? {
  if Level.from_name(key) is some(named) { return @saved.value.plan_for(named) }
  @saved_trays.value.plan_for(try key.to_int())
}

pub fn open(key: Str) {
  finish_gesture()
  start_on(saved_plan(key) else return)
  @last_level.set(key)
}

fn start_on(take opened: Plan) {
  @fleet = opened
  @gesture = none
  @notice = none
  @selected = :coral
  @tool = :soap
  @stirring = :fresh
  @history.clear()
}

// Returns the new tray's id, unless there's no room for it.
pub fn copy_to_new_tray() -> Int? {
  set = @fleet.venue.puzzle()
  @saved_trays.change(it => it.add(it.unused_name(), set))
}

pub fn receive_tray(name: LegalName, set: Puzzle) -> Int? {
  @saved_trays.change(it => it.receive(name, set))
}

pub fn rename_tray(id: Int, name: LegalName) { @saved_trays.change(it => it.rename(id, name)) }

pub fn delete_tray(id: Int) {
  @saved_trays.change(it => it.delete(id))
  if @own_id == id { start_on(@saved.value.plan_for(:lanes)) }
}

pub fn set_notice(take news: Text?) { @notice = news }

pub fn select(boat: Crew) {
  finish_gesture()
  @selected = boat
}

pub fn pick_up(chosen: Tool) { @tool = chosen }
pub fn stir(chosen: Stirring) { @stirring = chosen }
pub fn set_folded(is_on: Bool) { @is_folded = is_on }

pub fn go_back() {
  finish_gesture()
  var version = @my_trays.version_of(@fleet)
  if @history.undo(edit version) { return_to(version) }
}

pub fn go_forward() {
  finish_gesture()
  var version = @my_trays.version_of(@fleet)
  if @history.redo(edit version) { return_to(version) }
}

fn return_to(version: Version) {
  @fleet = version.fleet
  if @own_id is none { save() } else { @saved_trays.change(it => it.restore(version)) }
}

// Every change to the fleet or its tray ends here, once it's complete.
fn record_change(take before: Plan) {
  if before == @fleet { return }
  @history.record(@my_trays.version_of(before))
  save()
}

fn save() {
  latest = @fleet
  match latest.venue {
    :level(_) => @saved.change(it => it.keep(latest))
    :own(_, _) => @saved_trays.change(it => it.keep(latest))
  }
}

// The history goes too, or Undo would erase what the other tab did.
fn follow_other_tab() {
  theirs = saved_plan(@fleet.venue.key()) else {
    start_on(@saved.value.plan_for(:lanes))
    @notice = "That tray was deleted in another tab."
    return
  }

  if theirs == (@gesture?.before else @fleet) { return }
  @fleet = theirs
  @gesture = none
  @history.clear()
}

pub fn best_score(of_level: Level) -> Score? { @saved.value.best(of_level) }

pub fn record_score(shown: Recording, step: Int) {
  match shown.fleet.venue {
    :level(_) => @saved.change(it => it.record(shown, step))
    :own(_, _) => @saved_trays.change(it => it.record(shown, step))
  }
}

// A key or a second finger can make a change in the middle of a gesture, which ends the gesture.
fn change(make_change: fn(edit Plan, Crew)) {
  finish_gesture()
  var changed = @fleet
  make_change(edit changed, @selected)
  record_change(replace(edit @fleet, changed))
}

pub fn set_puzzle(set: Puzzle) { change((it, _) => it.set_puzzle(set)) }
pub fn launch_at(boat: Crew, place: Int) { change((it, _) => it.launch_at(boat, place)) }
pub fn set_hull(paper: Hull) { change((it, boat) => it.set_hull(boat, paper)) }
pub fn resize(way: Resize) { change((it, boat) => it.resize(boat, way)) }
pub fn add_dab(notch: Int) { change((it, boat) => it.add_dab(boat, notch)) }
pub fn remove_dab(notch: Int) { change((it, boat) => it.remove_dab(boat, notch)) }

pub fn add_notch() {
  change((it, boat) => it.add_notch(boat, it.design(boat).free_bearing()))
}

pub fn remove_notch(notch: Int) { change((it, boat) => it.remove_notch(boat, notch)) }

pub fn copy_to(twin: Crew) -> Copying {
  var outcome = Copying.already_alike
  change((it, boat) => { outcome = it.copy_boat(boat, twin) })
  outcome
}

// Moves a notch to the next whole degree, or half degree if `is_fine`. It goes clockwise if
// `direction` is 1, or the other way if it's -1.
pub fn nudge_notch(notch: Int, direction: Int, is_fine: Bool) {
  bearing = @on_mat.notches[notch].bearing
  distance = if is_fine { 1 } else { 2 - bearing % 2 }
  nudged = (bearing + direction * distance).floor_mod(full_turn)
  change((it, boat) => it.move_notch(boat, notch, nudged))
}

pub fn press(pointer: Int, point: Vector) {
  finish_gesture()
  before = @fleet
  grip = match @tool {
    :soap => grip_notch(point)
    :scissors => Grip.scissors(point)
  }

  @gesture = Gesture { pointer, before, grip }
  drag(pointer, point)
}

// Takes hold of the nearest notch, or a new one if there's none. One that's far off is fetched.
fn grip_notch(point: Vector) -> Grip {
  pressed = bearing_of(point)
  notch = @on_mat.nearest_notch(pressed) else {
    @fleet.add_notch(@selected, pressed)
    return :notch(0, 0)
  }

  gap = turn_between(pressed, @on_mat.notches[notch].bearing)
  :notch(notch, if gap.abs() <= widest_grip { gap } else { 0 })
}

pub fn drag(pointer: Int, point: Vector) {
  held = gesture_of(pointer) else return
  match held.grip {
    :notch(index, offset) =>
      @fleet.move_notch(@selected, index, (bearing_of(point) + offset).floor_mod(full_turn))
    :scissors(from) => {
      var paper = @on_mat.hull
      paper.cut(from, point, @is_folded)

      // The stroke is judged as a whole, since it may give back all that it has cut.
      @fleet = held.before
      @fleet.cut_hull(@selected, paper)
      @gesture = Gesture { ..held, grip: :scissors(point) }
    }
  }
}

// The stroke goes on until `keyboard` is released.
pub fn drag_by_key(from: Vector, to: Vector) {
  if gesture_of(keyboard) is none { press(keyboard, from) }
  drag(keyboard, to)
}

pub fn release(pointer: Int) {
  if gesture_of(pointer) is not none { finish_gesture() }
}

// The browser has taken the pointer away, so what it was doing is put back.
pub fn cancel(pointer: Int) {
  held = gesture_of(pointer) else return
  @fleet = held.before
  @gesture = none
}

fn gesture_of(pointer: Int) -> Gesture? {
  if @gesture?.pointer == pointer { @gesture } else { none }
}

pub fn finish_gesture() {
  if @gesture.take() is some(held) { record_change(held.before) }
}
