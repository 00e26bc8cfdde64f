import ./helpers { collection_of, first_card }
import ./letters { Tone }
import ./typing { fill }

// The ways to write one accented letter. A font puts an accent on an i in place of its dot, so text
// from a PDF can have a dotless one.
data Encoding { is_decomposed: Bool, is_dotless: Bool, has_soft_hyphen: Bool }

// The letters take these encodings in turn.
fn encoded(text: Str, encodings: [Encoding]) -> Text {
  var all = ""
  for at, c in text.char_list() {
    parts = unicode.nfd("{c}").char_list()
    if parts.size == 1 or encodings.is_empty() {
      all.push_char(c)
      continue
    }

    encoding = encodings[at % encodings.size]
    base = if encoding.is_dotless and parts[0] == 'i' { 'ı' } else { parts[0] }
    gap = if encoding.has_soft_hyphen { "\u{ad}" } else { "" }
    letter = "{base}{gap}" + parts[1..].map(accent => "{accent}").join("")
    all.add(if encoding.is_decomposed { letter } else { unicode.nfc(letter) })
  }

  all
}

test "a line is the same line, with the same answer, however its letters are encoded" (
  tone: Tone,
  pasted: List<Encoding>,
  typed: List<Encoding>,
) {
  // Each vowel has the tone, and so have a link and a word that isn't asked.
  marked = "tá tắ tấ té tế tí tó tố tớ tú tứ tý tía títá a.com/tí"
  text = unicode.nfc(unicode.nfd(marked).replace("\u{301}", tone.accent))
  plain = first_card(collection_of([text]))
  card = first_card(collection_of([encoded(text, pasted)]))
  expect card.answers() == plain.answers()
  (one, other) = (plain.passages[0].line, card.passages[0].line)
  expect (other.bare, other.spelling, other.canonical_text()) == (one.bare, one.spelling, text)

  filled = fill(card, encoded(text, typed))
  expect filled.stray is none and filled.card.is_right()
}
