// What a tray may be called. A character is what a reader would count as one, even if it's a flag
// or has an accent.
import unicode

pub const longest_name = 24

// A browser takes minutes to draw a letter with enough accents.
pub const most_code_points = 16

// A save may be from before a character's size was limited, so it's read as this, and then
// `mended`.
pub type SavedName = Text where 1 <= unicode.grapheme_count(it) <= longest_name

// This is what a tray can be given, and what a link carries.
pub type Name = SavedName where not has_oversized_character(it)

pub fn has_oversized_character(text: Str) -> Bool {
  unicode.graphemes(text).list().any(it => it.char_count() > most_code_points)
}

pub type BadName = wrong_length | oversized_character

pub fn name_from(typed: Str) -> Name fails BadName {
  trimmed = Text(unicode.trim(typed))
  if has_oversized_character(trimmed) { fail BadName.oversized_character }
  Name.of(trimmed) else fail BadName.wrong_length
}

// Cuts each character down to the limit. What's left of one may join the next, and be too large
// again.
pub fn mended(saved: SavedName) -> Name {
  kept = unicode.graphemes(saved).list().map(it => it.first_chars(most_code_points)).join("")
  Name.of(saved) else Name.of(kept) else Name("My tray")
}
