import unicode
import ./helpers { lanes_allowing }
import ./names { drawn_name, is_small }

fn add_lanes(edit trays: Shelf) -> Plan {
  id = trays.add(trays.unused_name(), lanes_allowing(8)) else panic("the shelf is full")
  trays.plan_for(id) else panic("it wasn't added")
}

fn stars(trays: Shelf) -> List<Int> { trays.trays.values().map(tray => tray.best?.docked else 0) }

test "the shelf holds twelve trays, in the order that they came" {
  var trays = Shelf()
  for _ in 0..12 { _ = add_lanes(edit trays) }
  expect trays.add("One more", lanes_allowing(8)) is none
  trays.delete(2)
  _ = add_lanes(edit trays)
  expect trays.trays.keys() == [1, 3, 4, 5, 6, 7, 8, 9, 10, 11, 12, 13]
  expect trays.trays.get(13)?.name == "My tray 2"
  expect json.decode<Shelf>(json.encode(trays)) == trays
}

test "a new puzzle clears the stars, and going back to the old one's version restores them" {
  var trays = Shelf()
  var plan = add_lanes(edit trays)
  unraced = trays.version_of(plan)
  shown = Recording(plan, :fresh)
  trays.record(shown, shown.race.steps)
  trays.rename(1, "Easy")
  trays.restore(unraced)
  expect stars(trays) == [1]

  raced = trays.version_of(plan)
  plan.set_puzzle(lanes_allowing(9))
  trays.keep(plan)
  expect stars(trays) == [0]
  trays.restore(raced)
  expect stars(trays) == [1] and trays.plan_for(1) == shown.plan
}

test "a race counts for nothing once its tray has been changed or deleted" {
  var trays = Shelf()
  var plan = add_lanes(edit trays)
  shown = Recording(plan, :fresh)
  plan.set_puzzle(lanes_allowing(9))
  trays.keep(plan)
  trays.record(shown, shown.race.steps)
  expect stars(trays) == [0]

  trays.delete(1)
  _ = add_lanes(edit trays)
  trays.keep(shown.plan)
  trays.record(shown, shown.race.steps)
  expect stars(trays) == [0]
}

test "whatever name a tray was saved with, it's read back with a small one, and nothing else changes" {
  name = drawn_name(each(0..600))
  if not 1 <= unicode.grapheme_count(name) <= 24 { return }
  var trays = Shelf()
  for _ in 0..2 { _ = add_lanes(edit trays) }
  var found = Shelf.from_saved(json.encode(trays).replace("My tray 2", name)) else panic("unread")
  kept = found.trays.get(2)?.name else panic("it was lost")
  expect is_small(kept) and (kept == name) == is_small(name)
  found.rename(2, "My tray 2")
  expect found == trays
}
