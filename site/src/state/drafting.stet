// Laying out one of the players' own trays.
import ../rules/grip { Grip }
import ../rules/layout { Layout, Measure, Piece }
import ../rules/placing { Extra }
import ../rules/plan { Plan }
import ../rules/puzzle { Puzzle, flaw_in }
import ../rules/vector { Vector }
import ../rules/venue { Venue }
import ../words
import ./planning
import ./pointers { keyboard }
import ./venues
import ./workshop

pub type Field = allowance | measure(Piece, Measure)
pub data Remark { text: Text, is_refusal: Bool }

// A drag changes nothing until it's dropped. `moved` is none while it may still be only a tap.
data Drag { pointer: Int, begun_on: Venue, grip: Grip, from: Vector, moved: Vector? = none }

var drag: Drag? = none
var typing: (Field, Text)? = none
var tray_id_in_hand: Int? = none
var chosen = Piece.berth(:coral)

// A remark is about the fleet and the tray as they were just after it, and goes when they change.
var latest_remark: (Plan, Remark)? = none

pub live is_on = venues.tray_id is not none and @tray_id_in_hand == venues.tray_id

// A drag is void once Undo, a field or another tab has changed the tray under it.
live held: Drag? = if @drag?.begun_on == venues.current { @drag } else { none }
pub live settled = venues.current.layout()

// These are as they're shown, with a piece wherever it has been dragged to.
pub live pieces = if @held is some(it) and it.moved is some(moved) {
  it.grip.dragged(@settled, moved)
} else {
  @settled
}

pub live flaw = flaw_in(@pieces)
pub live is_typing = @typing is not none
pub live allowance = venues.current.allowance()

// Undo or another tab may have removed the piece that was chosen.
pub live picked = if @pieces.all().has(@chosen) { @chosen } else { Piece.berth(workshop.selected) }

pub live remark: Remark? = if @flaw is some(it) {
  Remark { text: words.refusal(it), is_refusal: true }
} else if @latest_remark is some((about, said)) and about == planning.plan {
  said
} else {
  none
}

pub fn start() {
  @tray_id_in_hand = venues.tray_id
  @latest_remark = none
  pick(:berth(workshop.selected))
}

pub fn stop() {
  finish_typing()
  @tray_id_in_hand = none
  @drag = none
}

pub fn pick(piece: Piece) {
  @chosen = piece
  if piece is :berth(boat) | :harbor(boat) { workshop.select(boat) }
}

fn number_in(field: Field, shown: Layout) -> Int {
  if field is :measure(piece, measure) { shown.get(piece, measure) } else { @allowance }
}

pub fn text_in(field: Field) -> Text {
  if @typing is some((it, typed)) and it == field { typed } else { "{number_in(field, @pieces)}" }
}

pub fn type_in(field: Field, typed: Str) { @typing = (field, Text(typed)) }

// What's typed counts only now, so the 3 of 30 takes nobody's soap. Returns the sentence that the
// number got, if it was refused or took dabs.
pub fn finish_typing() -> ignorable Text? {
  (field, typed) = try @typing.take()
  if not @is_on or (field is :measure(piece, _) and not @settled.all().has(piece)) { return none }
  if typed.trim().to_int() is some(number) {
    set_number(field, number)
  } else {
    refuse("That has to be a whole number.")
  }

  (_, said) = try @latest_remark
  said.text
}

pub fn step_by(field: Field, amount: Int) {
  finish_typing()
  set_number(field, number_in(field, @settled) + amount)
}

fn set_number(field: Field, number: Int) {
  :measure(piece, measure) = field else return propose(@settled, number)
  var changed = copy @settled
  changed.set(piece, measure, number)
  propose(changed, @allowance)
}

pub fn add(kind: Extra) {
  finish_typing()
  var changed = copy @settled
  added = placing.add(edit changed, kind) else return refuse(words.no_room_for(kind))
  propose(changed, @allowance)
  pick(added)
}

pub fn remove_picked() {
  finish_typing()
  var changed = copy @settled
  changed.remove(@picked)
  propose(changed, @allowance)
  pick(:berth(workshop.selected))
}

// `slack` is how many millimeters the press may miss by. A second finger is ignored.
pub fn press(pointer: Int, point: Vector, slack: F64) {
  if @held is some(it) and it.pointer != pointer { return }

  // A finger's press comes before the field hears that it has been left.
  finish_typing()
  grip = Grip.at(@settled, @picked, point, slack) else return
  pick(grip.piece)
  @drag = Drag { pointer, begun_on: venues.current, grip, from: point }
}

// A finger that only means to pick a piece wobbles a little, which mustn't cost the tray its stars.
pub fn drag_to(pointer: Int, point: Vector, wobble: F64) {
  it = @held else return
  if it.pointer != pointer or (it.moved is none and point.distance_to(it.from) < wobble) { return }
  @drag = Drag { ..it, moved: point - it.from }
  @latest_remark = none
}

// The drag goes on until `keyboard` is released, so an arrow that's held down is one step to undo.
pub fn drag_by_key(step: Vector) {
  it = @held else Drag {
    pointer: keyboard,
    begun_on: venues.current,
    grip: Grip { piece: @picked },
    from: Vector {},
  }

  if it.pointer == keyboard {
    @drag = Drag { ..it, moved: (it.moved else Vector {}) + step }
  }
}

pub fn release(pointer: Int) {
  if @drag?.pointer != pointer { return }
  dropped = copy @pieces
  @drag = none
  if dropped != @settled { propose(dropped, @allowance) }
}

pub fn cancel(pointer: Int) {
  if @drag?.pointer == pointer { @drag = none }
}

fn refuse(why: Str) {
  @latest_remark = (planning.plan, Remark { text: why, is_refusal: true })
}

fn propose(changed: Layout, dabs: Int) {
  set = Puzzle(changed, dabs) catch flaw { return refuse(words.refusal(flaw)) }
  before = copy planning.plan
  planning.change(it => it.set_puzzle(set))
  @latest_remark = words.dabs_taken(before, planning.plan)
    .map(text => (planning.plan, Remark { text, is_refusal: false }))
}
