// Follows left-out sentences through an edit. That can cut their paragraph in other places, so a
// sentence may come to share a line, or be spread over two.
import unicode
import ./letters { is_letter }
import ./lines { sentence_ends, split_paragraphs }
import ./reading { canonical }
import ./words { split_runs, unread_words }

// A shorter sentence, such as "Bước 1.", says too little about the line that it's in.
const min_sentence_words = 3

// One that `is_open` ended its paragraph with no stop, so words that are added can lengthen it.
data Sentence { text: Text, is_open: Bool }

// The canonical text of each line of `new_text` that has any of a sentence which was left out.
pub fn lines_keeping(old_text: Str, left_out: [Text], new_text: Str) -> List<Text> {
  sentences = paragraphs_of(old_text).flat_map(lines => left_out_sentences(lines, left_out))
  var keeping = List<Text>()
  for lines in paragraphs_of(new_text) {
    paragraph = lines.join("")
    spans = sentences.flat_map(sentence => sentence.spans_in(paragraph))
    var start = 0
    for line in lines {
      end = start + line.size
      if spans.any(((from, to)) => from < end and start < to) { keeping.push(unicode.trim(line)) }
      start = end
    }
  }

  keeping
}

fn paragraphs_of(text: Str) -> List<List<Text>> {
  split_paragraphs(unicode.nfc(text)).map(lines => lines.map(line => canonical(line)))
}

// If only part of a long sentence is left out, that part counts as one.
fn left_out_sentences(paragraph: [Text], left_out: [Text]) -> List<Sentence> {
  var found = List<Sentence>(), text = ""
  for line in paragraph {
    if not left_out.has(unicode.trim(line)) {
      finish(edit found, edit text)
      continue
    }

    for run in split_runs(line) {
      if text.is_empty() and is_bullet(run.text) { continue }
      text.add("{run.text}{run.spaces}")
      if has_stop(unicode.split_suffix_where(run.text, c => not is_alphanumeric(c)).1) {
        finish(edit found, edit text)
      }
    }
  }

  finish(edit found, edit text, is_open: true)
  found
}

// A dash, an emoji or a step's number, such as "2)", is no part of the sentence after it.
fn is_bullet(run: Str) -> Bool {
  chars = run.char_list()
  not chars.any(is_letter) and chars.last() is some(last) and unicode.is_punctuation_or_symbol(last)
}

fn finish(edit found: List<Sentence>, edit text: Text, is_open: Bool = false) {
  if unread_words(split_runs(text)).size >= min_sentence_words {
    found.push(Sentence { text: unicode.trim(text), is_open })
  }

  text.clear()
}

// Where the paragraph has this sentence unchanged, in bytes.
fn Sentence.spans_in(self, paragraph: Str) -> List<(Int, Int)> {
  var spans = List<(Int, Int)>(), searched = 0
  while paragraph.bytes[searched..].find_bytes(@text) is some(offset) {
    (from, to) = (searched + offset, searched + offset + @text.size)
    if not is_inside_word(paragraph, from)
        and not is_inside_word(paragraph, to)
        and not (@is_open and carries_on(paragraph[to..])) {
      spans.push((from, to))
    }

    searched = from + 1
  }

  spans
}

// Whether `rest` adds to the sentence before it. A capital or a stop begins another one instead.
fn carries_on(rest: Str) -> Bool {
  (gap, words) = unicode.split_prefix_where(rest, c => not is_letter(c))
  first = first_char(words) else return not unicode.trim(gap).is_empty()
  not unicode.is_upper(first) and not has_stop(gap)
}

fn is_inside_word(text: Str, at: Int) -> Bool {
  var before = text[..at]
  before.next_back() is some(last)
    and first_char(text[at..]) is some(next)
    and is_alphanumeric(last)
    and is_alphanumeric(next)
}

fn first_char(text: Str) -> Char? {
  var rest = text
  rest.next_char()
}

fn is_alphanumeric(c: Char) -> Bool { is_letter(c) or c.is_digit() }

fn has_stop(text: Str) -> Bool { text.bytes.find_in(sentence_ends) is not none }
