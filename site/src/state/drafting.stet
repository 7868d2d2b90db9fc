// Laying out one of the players' own trays.
import ../rules/layout { Layout, Measure, Piece }
import ../rules/placing { Extra }
import ../rules/plan { Plan }
import ../rules/puzzle { Puzzle }
import ../words
import ./workshop

pub data Remark { text: Text, is_refusal: Bool }

var tray_in_hand: Int? = none
var chosen = Piece.berth(:coral)

// A remark is about the fleet and the tray as they were just after it, and goes when they change.
var latest_remark: (Plan, Remark)? = none

pub live is_on = workshop.own_id is not none and @tray_in_hand == workshop.own_id
pub live pieces = workshop.fleet.venue.layout()
pub live allowance = workshop.fleet.venue.allowance()

// Undo or another tab may have removed the piece that was chosen.
pub live picked = if @pieces.all().has(@chosen) { @chosen } else { Piece.berth(workshop.selected) }

pub live remark: Remark? = if @latest_remark is some((about, said)) and about == workshop.fleet {
  said
} else {
  none
}

pub fn start() {
  @tray_in_hand = workshop.own_id
  pick(:berth(workshop.selected))
}

pub fn stop() { @tray_in_hand = none }

pub fn pick(piece: Piece) {
  @chosen = piece
  @latest_remark = none
  if piece is :berth(boat) | :harbor(boat) { workshop.select(boat) }
}

pub fn set_measure(measure: Measure, value: Int) {
  var changed = copy @pieces
  changed.set(@picked, measure, value)
  propose(changed, @allowance)
}

pub fn set_allowance(dabs: Int) { propose(@pieces, dabs) }

pub fn add(kind: Extra) {
  var changed = copy @pieces
  added = placing.add(edit changed, kind) else return refuse(words.no_room_for(kind))
  propose(changed, @allowance)
  pick(added)
}

pub fn remove_picked() {
  var changed = copy @pieces
  changed.remove(@picked)
  propose(changed, @allowance)
  pick(:berth(workshop.selected))
}

pub fn refuse(why: Str) {
  @latest_remark = (workshop.fleet, Remark { text: why, is_refusal: true })
}

fn propose(changed: Layout, dabs: Int) {
  set = Puzzle(changed, dabs) catch flaw { return refuse(words.refusal(flaw)) }
  before = copy workshop.fleet
  workshop.set_puzzle(set)
  @latest_remark = words.dabs_taken(before, workshop.fleet)
    .map(text => (workshop.fleet, Remark { text, is_refusal: false }))
}
