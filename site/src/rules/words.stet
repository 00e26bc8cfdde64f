// Splits text into words, and finds those that are Vietnamese syllables.
import unicode
import ./letters { Letter }
import ./reading { read_syllable }
import ./syllable { Syllable }

// `before` and `after` are the digits, punctuation and spaces that go with the word. A word that
// has no `syllable`, such as "ml" or "sauce", is always shown as it was pasted.
pub data Word { before: Text = "", text: Text = "", after: Text = "", syllable: Syllable? = none }

pub fn Word.whole(self) -> Text { "{@before}{@text}{@after}" }

pub fn Word.bare(self) -> Text { @syllable?.bare() else unicode.lower(@text) }

pub fn Word.spelling(self) -> Text { @syllable?.spelling() else unicode.lower(@text) }

// A word begins with a letter, since the mark that follows an emoji isn't one. Text that has no
// letters gives one word, whose `text` is empty.
pub fn split_words(text: Str) -> List<Word> {
  tested claim result.map(word => word.whole()).join("") == text

  var words = List<Word>()
  var (before, rest) = unicode.split_prefix_where(text, c => not unicode.is_letter(c))
  while words.is_empty() or not rest.is_empty() {
    (letters, tail) = unicode.split_prefix_where(rest, is_in_word)
    (gap, next) = unicode.split_prefix_where(tail, c => not unicode.is_letter(c))

    (after, leading) = if next.is_empty() { (gap, "") } else { split_gap(gap) }
    words.push(Word { before, text: letters, after, syllable: vietnamese_syllable(letters) })
    (before, rest) = (leading, next)
  }

  words
}

// What comes after the first spaces goes with the next word, as the 2 of "tỏi, 2 trái ớt" does.
fn split_gap(gap: Str) -> (Str, Str) {
  (_, spaced) = unicode.split_prefix_where(gap, c => not c.is_space())
  (_, leading) = unicode.split_prefix_where(spaced, c => c.is_space())
  (gap[..gap.size - leading.size], leading)
}

// Soft hyphens and zero-width characters come along with text that's copied from the web.
pub fn is_in_word(c: Char) -> Bool {
  unicode.is_letter(c)
    or unicode.mark_category(c) is not none
    or c is '\u{ad}' | '\u{200b}' | '\u{200d}' | '\u{2060}'
}

const onsets = Set.of("b c ch d g gh h k kh l m n ng ngh nh p ph q r s t th tr v x".words().list())
const codas = Set.of("c ch m n ng nh p t".words().list())

// A word that has marks is taken as it's spelled, even if no dictionary has it, as with "dzô". One
// that has none has to look Vietnamese.
fn vietnamese_syllable(word: Str) -> Syllable? {
  syllable = try read_syllable(word)
  bare = syllable.bare()
  (onset, rest) = unicode.split_prefix_where(bare, c => not is_vowel(c))
  (_, coda) = unicode.split_prefix_where(rest, is_vowel)
  looks_vietnamese =
    (onset.is_empty() or onsets.has(onset)) and (coda.is_empty() or codas.has(coda))
  if syllable.has_marks() or looks_vietnamese { syllable } else { none }
}

fn is_vowel(c: Char) -> Bool { Letter { base: c }.is_vowel() }
