// Tabs that add a tray at the same moment take turns, or one would save over the other.
//
// The storage that My trays is in has no lock, and a tab hears of another's save a little late. So
// a turn is a transaction in IndexedDB, which runs those one at a time, and it leaves a note there
// of what the next tab has to have heard.
import browser
import json { Json }
import ./saves

// A save that hasn't been heard of by now has failed, or has been cleared away.
const patience = 2s

data Note is Json { trays_added: Int, at: Moment }

fn Note.is_news(self) -> Bool {
  @trays_added > saves.my_trays.ever_added() and @at - patience < Clock.now() < @at + patience
}

// Calls `add_tray` once. A browser that refuses IndexedDB still gets its tray.
pub fn take_turn(add_tray: fn()) {
  notes = await wait_for_turn() catch _ { return add_tray() }
  add_tray()
  note = Note { trays_added: saves.my_trays.ever_added(), at: Clock.now() }
  _ = notes.put(json.encode(note), key: "latest") catch _ {}
}

// The turn lasts until this tab next waits.
fn wait_for_turn() -> IDBObjectStore {
  opening = window.indexed_db.open("turns")
  opening.on_upgradeneeded(_ => _ = database_from(opening).create_object_store("notes"))
  _ = await opening.finished()
  loop {
    notes = database_from(opening).transaction("notes", :readwrite).object_store("notes")
    found = await notes.get("latest").finished()
    latest = json.try_decode<Note>(found?.as_text() else "")
    if latest?.is_news() != true { return notes }
    await sleep(20ms)
  }
}

fn database_from(opening: IDBOpenDBRequest) -> IDBDatabase {
  opening.result?.as<IDBDatabase>() else panic("it has been opened")
}
