// Reads a typed answer. It may come from any Vietnamese keyboard, or be raw Telex or VNI from an
// English one. The bare letters are known, so whatever isn't one of them has to be a mark.
import unicode
import ./cards { Card }
import ./keys { Stroke, stroke_of, struck }
import ./letters { Letter }
import ./reading { add_accent, decomposed, letter_of }
import ./syllable { Syllable, has_same_letters }
import ./words { Word, is_in_word, is_letter }

// `filled` counts the blanks that have been typed. Reading stops at a `stray`, which is a word that
// has other letters than the next blank. That's a typo, and not a mistake to hold against her.
pub data Typed { card: Card, filled: Size, stray: Text? }

// Punctuation, numbers and the words that aren't asked for may be typed or left out.
pub fn fill(take card: Card, text: Str) -> Typed {
  var filled = 0
  for typed in typed_words(text) {
    if card.blanks.get(filled) is some(blank)
        and read_typed(typed, blank.answer.given) is some(given) {
      card.write(filled, given)
      filled += 1
    } else if not is_on_show(card, typed) {
      return Typed { card, filled, stray: typed }
    }
  }

  Typed { card, filled, stray: none }
}

// A digit after a letter is a key of VNI, but one before is a quantity, as in 500g.
fn typed_words(text: Str) -> List<Text> {
  var words = List<Text>()
  for piece in unicode.split_where(text, c => not (is_in_word(c) or c.is_digit())) {
    (_, word) = unicode.split_prefix_where(piece, c => not is_letter(c))
    if not word.is_empty() { words.push(word) }
  }

  words
}

fn is_on_show(card: Card, typed: Str) -> Bool {
  card.passages.any(passage => passage.line.words.any(word => match word.syllable {
    some(syllable) => not card.topic.asks_for(syllable) and read_typed(typed, syllable) is not none
    none => unicode.name_key(typed) == unicode.name_key(word.text)
  }))
}

// Only the letters and capitals of `asked` are looked at. Returns none if `typed` has other
// letters.
pub fn read_typed(typed: Str, asked: Syllable) -> Syllable? {
  claim if result is some(given) { has_same_letters(given, asked) }

  var (given, strokes) = try separate(typed, asked.letters)
  for stroke in strokes { given = try struck(given, stroke) }

  if has_same_letters(given, asked) { given } else { none }
}

// Strokes are put off until the whole syllable is known, since where they go depends on its end.
fn separate(typed: Str, asked: [Letter]) -> (Syllable, List<Stroke>)? {
  var given = Syllable { letters: [] }, strokes = List<Stroke>()
  for c in decomposed(typed) {
    key = c.lower_ascii()
    if asked.get(given.letters.size) is some(next) and letter_for(c, next, given) is some(letter) {
      given.letters.push(letter)
    } else if stroke_of(key) is some(stroke) and struck(given, stroke) is not none {
      // Telex spells a real "oo", as in xoong, with a third o.
      if key != 'o' or not given.bare().ends_with("oo") { strokes.push(stroke) }
    } else if not add_accent(edit given, c) {
      return none
    }
  }

  (given, strokes)
}

// What `c` is if it's the letter that comes next. Telex has w for ư, where no vowel is before it.
fn letter_for(c: Char, next: Letter, before: Syllable) -> Letter? {
  letter = try letter_of(c)
  if letter.base == next.base { return Letter { ..letter, is_capital: next.is_capital } }
  is_short_u =
    letter.base == 'w' and next.base == 'u' and not before.letters.any(it => it.is_vowel())
  if is_short_u { Letter { ..next, sign: :horn } } else { none }
}
