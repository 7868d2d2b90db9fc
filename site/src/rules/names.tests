import random

test "a name has 1 to 24 characters, once it's trimmed" {
  expect name_from(" \u{a0}Take Turns\u{3000}") == "Take Turns"
  expect name_from(each("", " \u{a0} ")) fails BadName.wrong_length
  letter = each("x", "e\u{308}", "🦆", "🇳🇴")
  expect name_from(" {letter.repeat(24)} ") == letter.repeat(24)
  expect name_from(letter.repeat(25)) fails BadName.wrong_length
}

// Each of these can join the character before or after it, and most do so without end: an accent, a
// joiner, an emoji, a skin tone, a tag, Hangul's three parts, a sign that goes before a number, a
// Devanagari letter with its virama, and half a flag.
const joiners: List<Text> = [
  "e",
  " ",
  "\u{301}",
  "\u{200d}",
  "👩\u{200d}",
  "👩",
  "\u{1f3fd}",
  "\u{e0067}",
  "\u{1100}",
  "\u{1161}",
  "\u{11a8}",
  "\u{600}",
  "\u{915}\u{94d}",
  "🇳",
]

pub fn drawn_name(seed: Int) -> Text {
  var chance = random.new(u64(seed))
  runs = List.filled_by(
    1 + chance.below(4),
    _ => joiners[chance.below(joiners.size)].repeat([1, 2, 8, 15, 16, 17, 500][chance.below(7)]),
  )
  Text(unicode.trim(runs.join("")))
}

pub fn is_small(name: Str) -> Bool {
  sizes = unicode.graphemes(name).list().map(it => it.char_count())
  1 <= sizes.size <= 24 and sizes.all(it => it <= 16)
}

test "a name is accepted just if it has up to 24 characters, of up to 16 code points each" {
  name = drawn_name(each(0..600))
  if is_small(name) { expect name_from(name) == name } else { expect name_from(name) fails BadName }
}
