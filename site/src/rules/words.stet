// Splits text into words, and finds those that are Vietnamese syllables.
import unicode
import ./invisible { is_zero_width }
import ./letters { Letter, is_letter }
import ./links { is_link }
import ./reading { decomposed, read_syllable }
import ./syllable { Syllable, Term, has_same_letters, nucleus }

// `before` and `after` are the digits, punctuation, links and spaces that go with the word. A word
// that has no `syllable`, such as "ml" or "sauce", is always shown as it was pasted.
pub data Word { before: Text = "", text: Text = "", after: Text = "", syllable: Syllable? = none }

pub fn Word.whole(self) -> Text {
  claim result == joined([self])

  "{@before}{@text}{@after}"
}

// Its text as she'd type it, without zero-width characters or other typefaces.
pub fn Word.plain_text(self) -> Text { unicode.nfc(decomposed(@text).map(c => "{c}").join("")) }

pub fn Word.bare(self) -> Text { @syllable?.bare() else unicode.lower(@plain_text()) }

pub fn Word.spelling(self) -> Text { @syllable?.spelling() else unicode.lower(@plain_text()) }

// So the search for a twin can't pass over a line that she'd be shown with the same words.
pub proof fn words_drawn_alike_are_compared_alike(a: Word, b: Word) {
  claim if a.syllable is some(one) and b.syllable is some(other) and has_same_letters(one, other) {
    a.bare() == b.bare()
  }

  claim if a.syllable is none and b.syllable is none and a.text == b.text { a.bare() == b.bare() }
}

// The digits that touch the end of the word, as in Bước2.
pub fn Word.number(self) -> Str { span(@after, c => c.is_digit()).0 }

// Whether only digits come between this word and any next one, as they do after the x of 2x3cm.
pub fn Word.runs_on(self) -> Bool { not @after.is_empty() and @number() == @after }

// It's none for a word that's no syllable, and so isn't in her vocabulary.
pub fn Word.term(self) -> Term? { @syllable?.term() }

// Whatever reads as a syllable with marks is one, and a word is never taken for another syllable.
pub spec fn Word.is_read_from_its_text(self) -> Bool {
  read = read_syllable(@text)
  @syllable == read or (@syllable is none and read is some(bare) and not bare.has_marks())
}

// All that's between one white space and the next, with the `spaces` that follow it.
pub data Run { text: Text, spaces: Text, is_link: Bool }

fn Run.whole(self) -> Text { "{@text}{@spaces}" }

pub fn split_runs(text: Str) -> List<Run> {
  claim text_of_runs(result) == text
  claim every run in result { run.is_link == is_link(run.text) }

  // A run is whole, so no link is judged by a part of it.
  claim every run in result { run.is_split_at_a_space() }
  claim every at in 1..result.size { not result[at - 1].spaces.is_empty() }

  var runs = List<Run>(), rest = text
  while not rest.is_empty() {
    invariant text_of_runs(runs) + rest == text
    invariant rest.is_empty() or runs.is_empty() or not runs[runs.size - 1].spaces.is_empty()

    (run, tail) = span(rest, c => not c.is_space())
    (spaces, next) = span(tail, c => c.is_space())
    runs.push(Run { text: run, spaces, is_link: is_link(run) })
    rest = next
  }

  runs
}

spec fn Run.is_split_at_a_space(self) -> Bool {
  (every c in @text.chars { not c.is_space() }) and (every c in @spaces.chars { c.is_space() })
}

spec fn text_of_runs(runs: [Run]) -> [u8] { runs.flat_map(run => run.text + run.spaces) }

pub fn split_words(text: Str) -> List<Word> {
  claim joined(result) == text
  claim texts_of(result) == texts_outside_links(split_runs(text))
  claim every word in result { word.is_read_from_its_text() }
  claim every word in result { word.text.is_empty() or starts_with_letter(word.text) }

  read_words(split_runs(text))
}

pub fn read_words(runs: [Run]) -> List<Word> {
  claim joined(result) == text_of_runs(runs)
  claim texts_of(result) == texts_outside_links(runs)
  claim every word in result { word.is_read_from_its_text() }
  claim every word in result { word.text.is_empty() or starts_with_letter(word.text) }

  var words = unread_words(runs)
  for edit word in words { word.syllable = vietnamese_syllable(word.text) }

  words
}

// The words without their syllables, which take longer to read. A link goes with the word before
// it, and a run that has no letters goes with the next, as the 2 of "tỏi, 2 trái ớt" does. Text
// that has no words gives one, whose `text` is empty.
pub fn unread_words(runs: [Run]) -> List<Word> {
  claim joined(result) == text_of_runs(runs)
  claim texts_of(result) == texts_outside_links(runs)
  claim not result.is_empty()
  claim every word in result { word.text.is_empty() or starts_with_letter(word.text) }

  var words = List<Word>(), gap = ""
  for at, run in runs {
    invariant joined(words) + gap == text_of_runs(runs[..at])
    invariant texts_of(words) == texts_outside_links(runs[..at])

    found = if run.is_link { List<Word>() } else { words_in_run(run.whole()) }
    if not found.is_empty() {
      words.append(with_opening(gap, found))
      gap = ""
    } else if run.is_link and not words.is_empty() {
      add_ending(edit words, "{gap}{run.whole()}")
      gap = ""
    } else {
      gap.add(run.whole())
    }
  }

  if words.is_empty() { return [Word { before: gap }] }
  add_ending(edit words, gap)
  words
}

fn with_opening(opening: Str, take words: List<Word>) -> List<Word> {
  require not words.is_empty()
  claim joined(result) == opening + joined(old words)
  claim result.map(word => word.text) == (old words).map(word => word.text)

  spec was = words
  words[0].before = opening + words[0].before
  prove words == [words[0]] + was[1..] and was == [was[0]] + was[1..]
  words
}

fn add_ending(edit words: List<Word>, ending: Str) {
  require not words.is_empty()
  claim joined(words) == joined(old words) + ending
  claim words.map(word => word.text) == (old words).map(word => word.text)

  words[words.size - 1].after.add(ending)
}

// A word begins with a letter, since the mark that follows an emoji isn't one.
fn words_in_run(text: Str) -> List<Word> {
  claim if result.is_empty() { has_no_letters(text) } else { joined(result) == text }

  // No letter is passed off as punctuation, and nothing else is passed off as a word.
  claim every word in result { has_no_letters(word.before) and has_no_letters(word.after) }
  claim every word in result { starts_with_letter(word.text) }
  claim every word in result {
    every c in word.text.chars { is_in_word(c) }
  }

  var words = List<Word>()
  var (before, rest) = span(text, c => not is_letter(c))
  while not rest.is_empty() {
    invariant joined(words) + before + rest == text
    invariant words.is_empty() or before.is_empty()
    invariant has_no_letters(before) and (rest.is_empty() or starts_with_letter(rest))

    (letters, tail) = span(rest, is_in_word)
    (after, next) = span(tail, c => not is_letter(c))
    words.push(Word { before, text: letters, after })
    (before, rest) = ("", next)
  }

  words
}

pub spec fn joined(words: [Word]) -> [u8] {
  words.flat_map(word => word.before + word.text + word.after)
}

pub spec fn texts_of(words: [Word]) -> [Text] {
  words.map(word => word.text).filter(text => not text.is_empty())
}

// The words of each run that isn't a link, and no others.
pub spec fn texts_outside_links(runs: [Run]) -> [Text] {
  runs.filter(run => not run.is_link).flat_map(run => texts_of(words_in_run(run.whole())))
}

spec fn has_no_letters(text: Str) -> Bool {
  every c in text.chars { not is_letter(c) }
}

pub spec fn starts_with_letter(text: Str) -> Bool {
  text.chars.remaining().first() is some(c) and is_letter(c)
}

// This is unicode.split_prefix_where, which doesn't tell a proof what's in the prefix.
fn span(text: Str, is_kept: fn(Char) -> Bool) -> (Str, Str) {
  claim result.0 + result.1 == text
  claim result.0.chars.remaining() + result.1.chars.remaining() == text.chars.remaining()
  claim every c in result.0.chars { is_kept(c) }
  claim if result.1.chars.remaining().first() is some(c) { not is_kept(c) }

  var size = 0
  spec var seen = List<Char>()
  for c in text.chars {
    invariant 0 <= size <= text.size and text.is_boundary(size) and _rest == text[size..]
    invariant every kept in seen { is_kept(kept) }
    invariant seen + _rest.chars.remaining() == text.chars.remaining()

    if not is_kept(c) { break }
    size += c.utf8_size()
    spec seen = seen + [c]
  }

  (text[..size], text[size..])
}

fn is_in_word(c: Char) -> Bool {
  is_letter(c) or unicode.mark_category(c) is not none or is_zero_width(c)
}

// The three parts of a syllable, as they look when bare.
const onsets = set_of("b c ch d g gh gi h k kh l m n ng ngh nh p ph q qu r s t th tr v x")
const nuclei = set_of("""
  a ai ao au ay e eo eu i ia ie ieu iu o oa oai oao oay oe oeo oi oo
  u ua uay ue ui uo uoi uou uu uy uya uye uyu y ye yeu
  """)
const codas = set_of("c ch m n ng nh p t")

fn set_of(words: Str) -> Set<Text> { Set.of(words.words().list().map(word => Text(word))) }

// A word that has marks is taken as it's spelled, even if no dictionary has it, as with "dzô". One
// that has none has to look Vietnamese.
fn vietnamese_syllable(word: Str) -> Syllable? {
  syllable = try read_syllable(word)
  if syllable.has_marks() or looks_vietnamese(syllable) { syllable } else { none }
}

fn looks_vietnamese(syllable: Syllable) -> Bool {
  letters = syllable.letters

  // A capital after a small letter makes it a unit, such as the oC of 180oC.
  for at in 1..letters.size {
    if letters[at].is_capital and not letters[at - 1].is_capital { return false }
  }

  (from, to) = nucleus(letters)
  (from == 0 or is_among(letters[..from], onsets))
    and is_among(letters[from..to], nuclei)
    and (to == letters.size or is_among(letters[to..], codas))
}

fn is_among(letters: [Letter], parts: Set<Text>) -> Bool { parts.has(Syllable { letters }.bare()) }
