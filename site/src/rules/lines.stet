// Cuts a recipe into lines that are short enough to restore in one go.
import unicode
import ./invisible { has_no_ink, looks_blank }
import ./reading { canonical, decomposed, less_marks }
import ./syllable { Term, text_of }
import ./words {
  Word, joined, split_runs, split_words, starts_with_letter, texts_of, texts_outside_links,
  unread_words,
}

pub const max_line_words = 16

// A shorter piece, such as "Bước 1.", isn't cut off to stand alone.
const min_piece_words = 3

// All of a line is worked out from its `text`. `bare` and `spelling` are for comparing lines, and
// leave out capitals, digits, punctuation and links.
pub type Line {
  pub readonly text: Text,
  pub readonly words: List<Word>,
  pub readonly bare: Text,
  pub readonly spelling: Text,
  pub readonly word_count: Size,
  pub readonly is_only_links: Bool,
}
  claim are_words_of(@words, @text)
  claim every word in @words { word.is_read_from_its_text() }
  claim @bare == bare_words(@words) and @spelling == spelled_words(@words)
  claim @word_count == @words.count(word => starts_with_letter(word.text))
  claim @is_only_links == (@word_count == 0 and are_all_links(@text))

pub spec fn are_words_of(words: [Word], text: Str) -> Bool {
  opaque

  words == split_words(text)
}

pub fn Line.of(text: Str) -> Line {
  claim result.text == text and joined(result.words) == text

  words = split_words(text)
  word_count = words.count(word => not word.text.is_empty())
  Line {
    text,
    bare: bare_words(words),
    spelling: spelled_words(words),
    word_count,
    is_only_links: word_count == 0 and are_all_links(text),
    words,
  }
}

fn are_all_links(text: Str) -> Bool {
  split_runs(text).all(run => run.is_link or looks_blank(run.text))
}

fn bare_words(words: [Word]) -> Text {
  claim result == words.map(word => word.bare()).join(" ")

  words.map(word => word.bare()).join(" ")
}

fn spelled_words(words: [Word]) -> Text {
  claim result == words.map(word => word.spelling()).join(" ")

  words.map(word => word.spelling()).join(" ")
}

// What a line that's left out is known by. Its capitals, digits and punctuation all count.
pub fn Line.canonical_text(self) -> Text { unicode.trim(canonical(@text)) }

pub fn Line.has_marks(self) -> Bool { @words.any(word => word.syllable?.has_marks() else false) }

pub fn Line.links(self) -> List<Text> {
  claim every run in split_runs(@text) { not run.is_link or result.has(run.text) }

  split_runs(@text).filter(run => run.is_link).map(run => run.text)
}

pub spec fn Line.has_word(self, term: Term) -> Bool {
  any word in @words { word.term() == term }
}

// Only a line's words are asked, listed, counted and compared, and none of them is from a link.
pub proof fn links_give_no_words(line: Line) {
  claim if split_words(line.text) returns _ {
    texts_of(line.words) == texts_outside_links(split_runs(line.text))
  }
}

// When a line is drawn bare, only its syllables change, and each is what was pasted there, less its
// marks.
pub proof fn bare_is_the_original_less_its_marks(line: Line) {
  claim every word in line.words {
    if word.syllable is some(syllable) {
      syllable.stripped().written() == text_of(less_marks(decomposed(word.text)))
    }
  }
}

pub fn split_lines(text: Str) -> List<Line> {
  split_paragraphs(text).flat_map(lines => lines.map(line => Line.of(unicode.trim(line))))
}

// The text of each paragraph's lines, with the white space that's between them.
pub fn split_paragraphs(text: Str) -> List<List<Text>> {
  var paragraphs = List<List<Text>>()
  for paragraph in unicode.split_where(text, c => c is '\n' | '\r' | '\u{2028}' | '\u{2029}') {
    if looks_blank(paragraph) { continue }
    pieces = cut(unread_words(split_runs(unicode.trim(paragraph))))
    paragraphs.push(pieces.map(piece => piece.map(word => word.whole()).join("")))
  }

  paragraphs
}

fn cut(words: [Word]) -> List<List<Word>> {
  claim result.flat_map(piece => piece) == words
  claim every piece in result { 1 <= piece.size <= max_line_words }

  var pieces = List<List<Word>>(), at = 0
  while at < words.size {
    size = first_piece_size(words[at..])
    pieces.push(words[at..at + size])
    at += size
  }

  pieces
}

// A piece is a sentence if that fits. A longer one is cut at a comma, or failing that, anywhere.
fn first_piece_size(words: [Word]) -> Int {
  require words.size > 0
  claim 1 <= result <= min(words.size, max_line_words)

  longest = min(words.size - min_piece_words, max_line_words)
  for size in min_piece_words..=longest {
    if ends_with(words[size - 1], sentence_ends) { return size }
  }

  if words.size <= max_line_words { return words.size }
  for size in reverse min_piece_words..=longest {
    if ends_with(words[size - 1], pauses) { return size }
  }

  min(words.size / 2, max_line_words)
}

pub const sentence_ends = ascii_set(".!?;")
const pauses = ascii_set(",:")

// Only punctuation that touches the word counts, so the point in "thêm 1.5 lít" ends nothing. If a
// link follows the word, its last character counts too.
fn ends_with(word: Word, punctuation: AsciiSet) -> Bool {
  (touching, spaced) = unicode.split_prefix_where(word.after, c => not c.is_space())
  link = unicode.trim_where(spaced, has_no_ink)
  if link.bytes.last() is some(last) and punctuation.has(last) { return true }
  not spaced.is_empty() and touching.bytes.find_in(punctuation) is not none
}
