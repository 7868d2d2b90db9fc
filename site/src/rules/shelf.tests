import random
import ./helpers { lanes_allowing }

fn add_lanes(edit trays: Shelf) -> Plan {
  id = trays.add(trays.unused_name(), lanes_allowing(8)) else panic("the shelf is full")
  trays.plan_for(id) else panic("it wasn't added")
}

fn stars(trays: Shelf) -> List<Int> { trays.trays.values().map(tray => tray.best?.docked else 0) }

test "a name has 1 to 24 characters, once it's trimmed" {
  expect name_from(" \u{a0}Take Turns\u{3000}") == "Take Turns"
  expect name_from(each("", " \u{a0} ")) fails BadName.wrong_length
  letter = each("x", "e\u{308}", "🦆", "🇳🇴")
  expect name_from(" {letter.repeat(24)} ") == letter.repeat(24)
  expect name_from(letter.repeat(25)) fails BadName.wrong_length
}

test "the shelf holds twelve trays, in the order that they came" {
  var trays = Shelf()
  for _ in 0..12 { _ = add_lanes(edit trays) }
  expect trays.add("One more", lanes_allowing(8)) is none
  trays.delete(2)
  _ = add_lanes(edit trays)
  expect trays.trays.keys() == [1, 3, 4, 5, 6, 7, 8, 9, 10, 11, 12, 13]
  expect trays.trays.get(13)?.name == "My tray 2"
  expect json.decode<Shelf>(json.encode(trays)) == trays
}

test "a new puzzle clears the stars, and going back to the old one's version restores them" {
  var trays = Shelf()
  var fleet = add_lanes(edit trays)
  unraced = trays.version_of(fleet)
  shown = Recording(fleet, :fresh)
  trays.record(shown, shown.race.steps)
  trays.rename(1, "Easy")
  trays.restore(unraced)
  expect stars(trays) == [1]

  raced = trays.version_of(fleet)
  fleet.set_puzzle(lanes_allowing(9))
  trays.keep(fleet)
  expect stars(trays) == [0]
  trays.restore(raced)
  expect stars(trays) == [1] and trays.plan_for(1) == shown.fleet
}

test "a race counts for nothing once its tray has been changed or deleted" {
  var trays = Shelf()
  var fleet = add_lanes(edit trays)
  shown = Recording(fleet, :fresh)
  fleet.set_puzzle(lanes_allowing(9))
  trays.keep(fleet)
  trays.record(shown, shown.race.steps)
  expect stars(trays) == [0]

  trays.delete(1)
  _ = add_lanes(edit trays)
  trays.keep(shown.fleet)
  trays.record(shown, shown.race.steps)
  expect stars(trays) == [0]
}

// Each of these can join the character before or after it, and most do so without end: an accent, a
// joiner, an emoji, a skin tone, a tag, Hangul's three parts, a sign that goes before a number, a
// Devanagari letter with its virama, and half a flag.
const joiners: List<Text> = [
  "e",
  " ",
  "\u{301}",
  "\u{200d}",
  "👩\u{200d}",
  "👩",
  "\u{1f3fd}",
  "\u{e0067}",
  "\u{1100}",
  "\u{1161}",
  "\u{11a8}",
  "\u{600}",
  "\u{915}\u{94d}",
  "🇳",
]

fn drawn_name(seed: Int) -> Text {
  var chance = random.new(u64(seed))
  runs = List.filled_by(
    1 + chance.below(4),
    _ => joiners[chance.below(joiners.size)].repeat([1, 2, 8, 15, 16, 17, 500][chance.below(7)]),
  )
  Text(unicode.trim(runs.join("")))
}

fn is_small(name: Str) -> Bool {
  sizes = unicode.graphemes(name).list().map(it => it.char_count())
  1 <= sizes.size <= 24 and sizes.all(it => it <= 16)
}

test "a name is accepted just if it has up to 24 characters, of up to 16 code points each" {
  name = drawn_name(each(0..600))
  if is_small(name) { expect name_from(name) == name } else { expect name_from(name) fails BadName }
}

test "whatever name a tray was saved with, it's read back with a small one, and nothing else changes" {
  name = drawn_name(each(0..600))
  if not 1 <= unicode.grapheme_count(name) <= 24 { return }
  var trays = Shelf()
  for _ in 0..2 { _ = add_lanes(edit trays) }
  var found = Shelf.from_saved(json.encode(trays).replace("My tray 2", name)) else panic("unread")
  kept = found.trays.get(2)?.name else panic("it was lost")
  expect is_small(kept) and (kept == name) == is_small(name)
  found.rename(2, "My tray 2")
  expect found == trays
}
