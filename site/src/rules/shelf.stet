// My trays: the ones that the players have laid out, or been sent. They're kept in the browser.
import json { Json }
import ./fleet { Fleet }
import ./names { Name, SavedName, has_oversized_character }
import ./plan { Plan }
import ./puzzle { Puzzle }
import ./recording { Recording }
import ./score { Score, better_of }
import ./venue { Venue }

pub const most_trays = 12

pub data OwnTray { name: SavedName, puzzle: Puzzle, fleet: Fleet, best: Score? = none }

pub type Shelf { pub readonly trays: Map<Int, OwnTray> = Map(), next_id: Int = 1 }
  claim @trays.size <= 12
  // An id is never used again, so a race in a tray that has been deleted can't count for another.
  claim every id, _ in @trays { id < @next_id }
  claim every method { @next_id >= old @next_id }
  // Only a race or an Undo gives a tray a score, and no score outlasts its puzzle.
  claim every method except [record, restore] {
    every id, tray in @trays {
      tray.best is none or tray.best == (old self).best(:own(id, tray.puzzle))
    }
  }

pub Shelf is Json

// A step of Undo: a plan, and the best score that its tray had for that very puzzle. Only the
// shelf can make one.
pub type Version { pub readonly plan: Plan, best: Score? = none }

pub fn Shelf.new() -> Shelf { Shelf {} }

// Every name in the result is a Name, however it was saved.
pub fn Shelf.from_saved(text: Str) -> Shelf? {
  var found = try json.try_decode<Shelf>(text)
  found.mend_names()
  found
}

fn Shelf.mend_names(edit self) {
  claim every _, tray in @trays { not has_oversized_character(tray.name) }

  // Every tray is kept, and only a name with an oversized character changes.
  claim every id, was in old @trays {
    @trays.get(id) is some(tray)
      and tray == OwnTray { ..was, name: tray.name }
      and (tray.name == was.name or has_oversized_character(was.name))
  }

  for _, edit tray in @trays { tray.name = names.mended(tray.name) }
}

// This counts the deleted ones too, so it never goes down.
pub fn Shelf.ever_added(self) -> Int { @next_id - 1 }

// This is none for a level, and for a puzzle that its tray no longer has.
pub fn Shelf.best(self, place: Venue) -> Score? {
  :own(id, set) = place else return none
  tray = try @trays.get(id)
  if tray.puzzle == set { tray.best } else { none }
}

pub fn Shelf.plan_for(self, id: Int) -> Plan? {
  claim result?.venue == @trays.get(id).map(tray => Venue.own(id, tray.puzzle))

  tray = try @trays.get(id)
  tray.fleet.plan_at(:own(id, tray.puzzle))
}

spec fn Shelf.differs_only_in(self, id: Int, before: Shelf) -> Bool {
  every other: Int { other == id or @trays.get(other) == before.trays.get(other) }
}

// Adds a tray with the starting fleet and no stars, and returns its id, unless the shelf is full.
pub fn Shelf.add(edit self, name: Name, set: Puzzle) -> Int? {
  claim (result is none) == (old @trays.size == 12)
  claim if result is some(id) {
    id >= old @next_id
      and @trays.get(id) == OwnTray { name, puzzle: set, fleet: Fleet.of(Plan(:own(id, set))) }
      and @differs_only_in(id, old self)
  } else {
    identical(self, old self)
  }

  if @trays.size == most_trays { return none }
  id = @next_id
  @next_id += 1
  @trays[id] = OwnTray { name, puzzle: set, fleet: Fleet.of(Plan(:own(id, set))) }
  id
}

// Returns the id of the tray that has this name and puzzle, which is added if there's none.
pub fn Shelf.receive(edit self, name: Name, set: Puzzle) -> Int? {
  spec is_known = any _, tray in old @trays { tray.name == name and tray.puzzle == set }
  claim (result is none) == (not is_known and old @trays.size == 12)
  claim if is_known or result is none { identical(self, old self) }
  claim if result is some(id) {
    @trays.get(id) is some(tray) and tray.name == name and tray.puzzle == set
  }

  claim every id, tray in old @trays { @trays.get(id) == tray }

  for id, tray in @trays {
    if tray.name == name and tray.puzzle == set { return id }
  }

  @add(name, set)
}

pub fn Shelf.unused_name(self) -> Name {
  var number = 1
  while @trays.any((_, tray) => tray.name == "My tray {number}") { number += 1 }
  Name("My tray {number}")
}

pub fn Shelf.rename(edit self, id: Int, name: Name) {
  claim @trays.get(id) == (old @trays).get(id).map(tray => OwnTray { ..tray, name })
  claim @differs_only_in(id, old self)

  if edit @trays.get(id) is some(tray) { tray.name = name }
}

pub fn Shelf.delete(edit self, id: Int) {
  claim not @trays.has(id) and @differs_only_in(id, old self)

  @trays.retain((other, _) => other != id)
}

// Saves a plan's fleet, along with the puzzle that it's for.
pub fn Shelf.keep(edit self, plan: Plan) {
  claim @has_restored(Version { plan }, old self)

  @restore(Version { plan })
}

pub fn Shelf.version_of(self, plan: Plan) -> Version {
  claim result.plan == plan and result.best == @best(plan.venue)

  Version { plan, best: @best(plan.venue) }
}

pub fn Shelf.restore(edit self, earlier: Version) {
  claim @has_restored(earlier, old self)

  :own(id, set) = earlier.plan.venue else return
  if edit @trays.get(id) is some(tray) {
    if tray.puzzle != set { tray.best = earlier.best }
    tray.puzzle = set
    tray.fleet = Fleet.of(earlier.plan)
  }
}

// The plan comes back just as it was. The tray keeps its score if the puzzle is the same, and
// otherwise has the version's. A tray that has been deleted doesn't come back.
spec fn Shelf.has_restored(self, earlier: Version, before: Shelf) -> Bool {
  :own(id, set) = earlier.plan.venue else return identical(self, before)
  was = before.trays.get(id) else return identical(self, before)
  @plan_for(id) == earlier.plan
    and @best(:own(id, set)) == (if was.puzzle == set { was.best } else { earlier.best })
    and @trays.get(id)?.name == was.name
    and @differs_only_in(id, before)
}

// This is the only way to earn a tray's stars: by a race in that tray, on the puzzle that it has
// now.
pub fn Shelf.record(edit self, shown: Recording, step: Int) {
  claim every id: Int {
    @trays.get(id) == (old @trays).get(id).map(was => {
      if shown.plan.venue == :own(id, was.puzzle) {
        OwnTray { ..was, best: better_of(was.best, Score.of(shown, step)) }
      } else {
        was
      }
    })
  }

  :own(id, set) = shown.plan.venue else return
  score = Score.of(shown, step)
  if edit @trays.get(id) is some(tray) and tray.puzzle == set and score.beats(tray.best) {
    tray.best = score
  }
}
