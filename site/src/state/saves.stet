// What the browser keeps between visits. The levels and the trays are saved apart, and only this
// file knows which is where.
import storage
import ../rules/logbook { Logbook }
import ../rules/names { Name }
import ../rules/plan { Plan }
import ../rules/puzzle { Puzzle }
import ../rules/recording { Recording }
import ../rules/score { Score }
import ../rules/shelf { Shelf, Version }
import ../rules/venue { Venue, VenueId }
import ./venues { follow_other_tab }

// Another tab's change may come to light in the middle of a save, so it's followed at once and not
// by a task. That's why this file and venues.stet import each other.
live levels = storage.slot("logbook", Logbook(), on.outside_change: follow_other_tab())

// With a slot of their own, a page from before there were any trays can't save over them.
live trays =
  storage.slot("trays", Shelf(), from_text: Shelf.from_saved, on.outside_change: follow_other_tab())

live last_opened = storage.slot("level", Text(""))

pub live my_trays = @trays.value

// This is none for a tray that has been deleted.
pub fn plan_for(id: VenueId) -> Plan? {
  match id {
    :level(level) => @levels.value.plan_for(level)
    :own(tray_id) => @my_trays.plan_for(tray_id)
  }
}

pub fn first_level_plan() -> Plan { @levels.value.plan_for(:lanes) }

pub fn last_opened_plan() -> Plan? { plan_for(try VenueId.from_key(@last_opened.value)) }
pub fn note_opened(id: VenueId) { @last_opened.set(id.key()) }

pub fn best(place: Venue) -> Score? {
  if place is :level(level) { @levels.value.best(level) } else { @my_trays.best(place) }
}

// Only the slot that has this venue is written, so that it can't save over another tab's change to
// the other.
fn change(place: Venue, in_logbook: pure fn(edit Logbook), on_shelf: pure fn(edit Shelf)) {
  if place is :level(_) { @levels.change(in_logbook) } else { @trays.change(on_shelf) }
}

pub fn keep(take plan: Plan) { change(plan.venue, it => it.keep(plan), it => it.keep(plan)) }

// A level's stars aren't part of a version, since its puzzle never changes.
pub fn restore(earlier: Version) {
  change(earlier.plan.venue, it => it.keep(earlier.plan), it => it.restore(earlier))
}

pub fn record_score(shown: Recording, step: Int) {
  change(shown.plan.venue, it => it.record(shown, step), it => it.record(shown, step))
}

// These two return the tray's id, unless there's no room for it.
pub fn add_tray(set: Puzzle) -> Int? { @trays.change(it => it.add(it.unused_name(), set)) }

pub fn receive_tray(name: Name, set: Puzzle) -> Int? { @trays.change(it => it.receive(name, set)) }

pub fn rename_tray(id: Int, name: Name) { @trays.change(it => it.rename(id, name)) }
pub fn delete_tray(id: Int) { @trays.change(it => it.delete(id)) }
