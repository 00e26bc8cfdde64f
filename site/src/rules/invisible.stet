// A character can be invisible in three senses, each of which takes in the one before.
//
//   Sense                    Adds                             Use it to
//   is_zero_width            U+200B, soft hyphens and so on   ignore a character anywhere
//   is_zero_width_or_filler  fillers, such as U+3164          find a word's letters
//   has_no_ink               white space, controls, U+2800    see whether anything is written
//
// Only the first takes up no room. The others leave a gap, so they part two words, and a line that
// has one in place of a space is another text.
//
// There are three ways to clean text, each of which does more than the one before.
// - `without_zero_width` changes nothing else. It's for finding links, whose rule is about exact
//   characters.
// - `canonical` in reading.stet also gives each letter one encoding. It's for asking whether two
//   texts are the same, and `Line.canonical_text` is a line's, trimmed.
// - `decomposed` in reading.stet also drops fillers, and makes other typefaces plain. It's for
//   reading one word's letters, and `Word.plain_text` is those, composed again.
import unicode

// These come along with text that's copied from the web.
pub fn is_zero_width(c: Char) -> Bool { is_zero_width_or_filler(c) and not unicode.is_letter(c) }

// Unicode calls a filler a letter, though it draws only a gap.
pub fn is_zero_width_or_filler(c: Char) -> Bool { unicode.is_default_ignorable(c) }

// U+2800 is the empty Braille cell.
pub fn has_no_ink(c: Char) -> Bool {
  c.is_space()
    or is_zero_width_or_filler(c)
    or c is '\u{0}'..='\u{1f}' | '\u{7f}'..='\u{9f}' | '\u{2800}'
}

pub fn looks_blank(text: Str) -> Bool { unicode.trim_where(text, has_no_ink).is_empty() }

pub fn without_zero_width(text: Str) -> Text { unicode.split_where(text, is_zero_width).join("") }

expect without_zero_width("\u{200b}a\u{ad}\u{3164}b\u{a0}c\u{feff}") == "a\u{3164}b\u{a0}c"
expect is_zero_width_or_filler('\u{3164}') and not is_zero_width_or_filler('\u{a0}')
expect looks_blank("\u{200b}\u{3164}\u{a0}\u{2800}") and not looks_blank("\u{200b}.")
