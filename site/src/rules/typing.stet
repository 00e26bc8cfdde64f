// Reads a typed answer. It may come from any Vietnamese keyboard, or be raw Telex or VNI from an
// English one. The bare letters are known, so whatever isn't one of them has to be a mark.
import unicode
import ./cards { Card, Topic, words_of }
import ./encodings { are_equivalent, equivalent_texts_compose_alike }
import ./keys { Stroke, stroke_of, struck }
import ./letters { Letter }
import ./links { link_key }
import ./marking { Answer }
import ./reading { add_accent, decomposed, letter_of, read_syllable }
import ./syllable { Syllable, has_same_letters }
import ./words { Run, Word, read_words, split_runs, split_words }

part proofs/typing

// `filled` counts the blanks that have been typed. Reading stops at a `stray`, which is a word that
// has other letters than the next blank. That's a typo, and not a mistake to hold against her.
pub data Typed { card: Card, filled: Size, stray: Text? }

// Punctuation, numbers, links and the words that aren't asked for may be typed or left out.
pub fn fill(take card: Card, text: Str) -> Typed {
  typed = read_words(typed_runs(card, unicode.nfc(text)))
  fill_from(card, typed)
}

// Only the card's own links are passed over, since ca1.com7 is how "cá.Cơm" is typed in VNI.
fn typed_runs(card: Card, text: Str) -> List<Run> {
  claim if card.passages.size == 1 and text == card.passages[0].line.text {
    result == split_runs(text)
  }

  keys = Set.of(card.passages.flat_map(passage => passage.line.links()).map(link => link_key(link)))
  split_runs(text).map(run => Run { ..run, is_link: run.is_link and keys.has(link_key(run.text)) })
}

fn fill_from(take card: Card, typed: [Word]) -> Typed {
  claim result.card.topic == old card.topic and result.card.passages == old card.passages
  claim result.card.blanks.size == old card.blanks.size
  claim every at in result.filled..old card.blanks.size {
    result.card.blanks[at] == (old card.blanks)[at]
  }

  // The original is the authority. The lines' own words fill every blank with it.
  claim if is_copy(typed, words_of(old card.passages)) { result.is_the_original() }

  // And it's her own answers that are marked, so a mistake isn't put right for her.
  claim if answers_in(typed, words_of(old card.passages), old card.topic) is some(hers) {
    result.stray is none
      and result.filled == hers.size
      and every at, given in hers { result.card.blanks[at].answer.given == given }
  }

  (answers, stray) = read_line(typed, card.words(), card.topic)
  spec originals = card.topic.asked_in(words_of(card.passages))
  for at, given in answers {
    invariant card.blanks.size == originals.size
    invariant every done in 0..at { card.blanks[done].answer.given == answers[done] }

    card.write(at, given)
  }

  Typed { card, filled: answers.size, stray }
}

spec fn Typed.is_the_original(self) -> Bool {
  @stray is none
    and @filled == @card.blanks.size
    and every blank in @card.blanks { blank.answer.given == blank.answer.original }
}

// Whether she typed just these words. The number after each may be left out, and so may
// punctuation.
spec fn is_copy(typed: [Word], shown: [Word]) -> Bool {
  typed.size == shown.size and every at, word in shown { is_copy_of_word(typed[at], word) }
}

spec fn is_copy_of_word(typed: Word, shown: Word) -> Bool {
  typed.text == shown.text
    and (typed.number() == shown.number() or typed.number().is_empty())
    and (shown.runs_on() or not typed.runs_on())
}

// Her answers, if she typed a word without VNI for each blank, and copied the other words.
spec fn answers_in(typed: [Word], shown: [Word], topic: Topic) -> List<Syllable>? {
  if typed.size != shown.size { return none }
  if shown.is_empty() { return [] }
  last = shown.size - 1
  earlier = try answers_in(typed[..last], shown[..last], topic)
  original = topic.asked_of(shown[last])
    else return if is_copy_of_word(typed[last], shown[last]) { earlier } else { none }
  hers = try read_typed(typed[last].text, original)
  if has_no_vni(typed[last], hers, shown[last]) { earlier + [hers] } else { none }
}

// Whether the word has no digits, or she marked it without any and then copied the recipe's number.
spec fn has_no_vni(typed: Word, hers: Syllable, shown: Word) -> Bool {
  typed.number().is_empty()
    or (hers.has_marks()
      and typed.number() == shown.number()
      and (shown.runs_on() or not typed.runs_on()))
}

// A line that's typed as it was pasted is right, whichever way it's encoded.
pub proof fn the_line_as_pasted_is_right(card: Card, text: Str) {
  require card.passages.size == 1 and unicode.nfc(text) == card.passages[0].line.text

  claim if fill(card, text) returns typed { typed.is_the_original() and typed.card.is_right() }

  // An answer is split into words by the same code as a line, so the same text has the same words.
  prove card.passages[0].line.words == split_words(unicode.nfc(text))
  prove split_words(unicode.nfc(text)) == read_words(split_runs(unicode.nfc(text))) by {
    unfold split_words
  }
}

pub proof fn equivalent_answers_are_read_alike(card: Card, a: Str, b: Str) {
  require are_equivalent(a, b)

  claim if fill(card, a) returns one and fill(card, b) returns other { one == other }

  equivalent_texts_compose_alike(a, b)
}

// Follows the `typed` words along those that are `shown`. Returns the answers, and any stray.
fn read_line(typed: [Word], shown: [Word], topic: Topic) -> (List<Syllable>, Text?) {
  proved require every word in shown { word.is_read_from_its_text() }
  claim have_letters_of(result.0, topic.asked_in(shown))
  claim if is_copy(typed, shown) { result.0 == topic.asked_in(shown) and result.1 is none }
  claim if answers_in(typed, shown, topic) is some(hers) { result.0 == hers and result.1 is none }

  var answers = List<Syllable>(), read = 0, passed = 0
  while read < typed.size {
    invariant 0 <= read <= typed.size and 0 <= passed <= shown.size
    invariant answers.size == topic.asked_in(shown[..passed]).size
    invariant have_letters_of(answers, topic.asked_in(shown))
    invariant if is_copy(typed, shown) {
      read == passed and answers == topic.asked_in(shown[..passed])
    }

    invariant if answers_in(typed, shown, topic) is not none {
      read == passed and answers_in(typed[..read], shown[..read], topic) == answers
    }

    proof answers_so_far(typed, shown, topic, read + 1)
    (rest, ahead) = (typed[read..], shown[passed..])
    blank = ahead.find_where(word => topic.asked_of(word) is not none) else ahead.size

    // A word that the line has before the blank is itself, though box is also Telex for bõ.
    if ahead[..blank].find_where(word => starts_with_word(rest, word)) is some(at) {
      proof skipping_asks_nothing(topic, shown, passed, passed + at + 1)
      (read, passed) = (read + 1, passed + at + 1)
    } else if blank < ahead.size and read_word(rest, ahead[blank]) is some((given, size)) {
      proof skipping_asks_nothing(topic, shown, passed, passed + blank)
      proof asking_goes_on(topic, shown, passed + blank)
      answers.push(given)
      (read, passed) = (read + size, passed + blank + 1)
    } else {
      read += size_on_show(rest, shown, topic) else return (answers, as_typed(rest))
    }
  }

  (answers, none)
}

spec fn have_letters_of(answers: [Syllable], asked: [Syllable]) -> Bool {
  answers.size <= asked.size and every at, given in answers { has_same_letters(asked[at], given) }
}

fn starts_with_word(typed: [Word], shown: Word) -> Bool {
  can_end_at(typed, 0, shown)
    and unicode.name_key(typed[0].plain_text()) == unicode.name_key(shown.plain_text())
}

// Digits between two letters are keys of VNI, unless the recipe has digits there too.
fn can_end_at(typed: [Word], at: Int, shown: Word) -> Bool {
  at == typed.size - 1 or not typed[at].runs_on() or shown.runs_on()
}

// How many of `typed` to pass over, if they begin with a word that's on show and isn't asked for.
fn size_on_show(typed: [Word], shown: [Word], topic: Topic) -> Size? {
  require not typed.is_empty()
  claim if result is some(size) { 1 <= size <= typed.size }

  if typed[0].text.is_empty() { return 1 }
  for word in shown {
    if topic.asked_of(word) is not none { continue }
    if starts_with_word(typed, word) { return 1 }
    if read_word(typed, word) is some((_, size)) { return size }
  }

  none
}

fn as_typed(typed: [Word]) -> Text {
  last = typed.find_where(word => not word.runs_on()) else (typed.size - 1)
  typed[..=last].map(word => "{word.text}{word.number()}").join("")
}

// Reads the start of `typed` as an answer to `shown`, and says how many of them that took. It's
// several if VNI's digits have cut a syllable up, as in d9u7o7ng2.
fn read_word(typed: [Word], shown: Word) -> (Syllable, Size)? {
  claim if result is some((given, size)) {
    1 <= size <= typed.size
      and shown.syllable is some(original)
      and has_same_letters(original, given)
  }

  claim if typed.first() is some(first)
      and is_copy_of_word(first, shown)
      and shown.is_read_from_its_text()
      and shown.syllable is some(original) {
    result == (original, 1)
  }

  claim if typed.first() is some(first)
      and shown.syllable is some(original)
      and read_typed(first.text, original) is some(given)
      and has_no_vni(first, given, shown) {
    result == (given, 1)
  }

  original = try shown.syllable
  if typed.first() is some(first)
      and can_end_at(typed, 0, shown)
      and read_typed(first.text, original) is some(hers)
      and is_only_a_number(first.number(), hers, shown) {
    return (hers, 1)
  }

  var keys = ""
  for at, piece in typed {
    keys.add(piece.text)
    if can_end_at(typed, at, shown)
        and read_with_digits(keys, piece.number(), original, shown.number()) is some(given) {
      return (given, at + 1)
    }

    if not piece.runs_on() { break }
    keys.add(piece.number())
  }

  none
}

// Whether the `digits` after a word that she has already marked are a number, and not keys of VNI.
// They are if the recipe has them there, or if one of them won't go with her marks.
fn is_only_a_number(digits: Str, hers: Syllable, shown: Word) -> Bool {
  if not hers.has_marks() { return false }
  digits == shown.number() or digits.char_list().any(digit => not goes_with(digit, hers))
}

// Whether the key has a letter to go on, and would leave all of the syllable's marks on it.
fn goes_with(key: Char, syllable: Syllable) -> Bool {
  stroke = stroke_of(key) else return false
  marked = struck(syllable, stroke) else return false
  for at, letter in syllable.letters {
    if letter.sign != :plain and marked.letters[at].sign != letter.sign { return false }
  }

  syllable.tone == :level or marked.tone == syllable.tone
}

// Other `digits` after a word are keys of VNI, apart from the `number` that the recipe has there,
// as in Bước2. But Buoc71 is also how Bước1 is typed without its number, so that counts.
fn read_with_digits(keys: Str, digits: Str, original: Syllable, number: Str) -> Syllable? {
  claim if result is some(given) { has_same_letters(original, given) }
  claim if read_syllable(keys) == original and (digits == number or digits.is_empty()) {
    result == original
  }

  claim if digits.is_empty() { result == read_typed(keys, original) }

  all_as_keys = read_typed("{keys}{digits}", original)
  struck_digits = digits.strip_suffix(number) else return all_as_keys
  given = read_typed("{keys}{struck_digits}", original) else return all_as_keys
  other = all_as_keys else return given
  keeps_her_tone = given.tone == :level or given.tone == other.tone
  if keeps_her_tone and is_right(original, other) and not is_right(original, given) {
    other
  } else {
    given
  }
}

fn is_right(original: Syllable, given: Syllable) -> Bool { Answer { original, given }.is_right() }

// Only the letters and capitals of `asked` are looked at. Returns none if `typed` has other
// letters.
pub fn read_typed(typed: Str, asked: Syllable) -> Syllable? {
  claim if result is some(given) { has_same_letters(given, asked) }

  // A word from a Vietnamese keyboard is read just as a pasted one is, with her marks and no
  // others.
  claim if read_syllable(typed) is some(read) and has_same_letters(read, asked) {
    result is some(given)
      and given.tone == read.tone
      and given.tone_at == read.tone_at
      and every at, letter in read.letters { given.letters[at].sign == letter.sign }
  }

  claim if read_syllable(typed) == asked { result == asked }

  if read_syllable(typed) is some(read) and has_same_letters(read, asked) {
    return read.with_capitals_of(asked)
  }

  var (given, strokes) = try separate(typed, asked.letters)
  for stroke in strokes { given = try struck(given, stroke) }

  if has_same_letters(given, asked) { given } else { none }
}

// The strokes have to be made again on the whole syllable, since where they go depends on its end.
fn separate(typed: Str, asked: [Letter]) -> (Syllable, List<Stroke>)? {
  var given = Syllable { letters: [] }, strokes = List<Stroke>()
  for c in decomposed(typed) {
    key = c.lower_ascii()
    if asked.get(given.letters.size) is some(next) and letter_for(c, next, given) is some(letter) {
      given.letters.push(letter)
    } else if stroke_of(key) is some(stroke) and struck(given, stroke) is some(marked) {
      // Telex spells a real "oo", as in xoong, with a third o.
      if key == 'o' and given.bare().ends_with("oo") { continue }
      given = marked
      strokes.push(stroke)
    } else if not add_accent(edit given, c) {
      return none
    }
  }

  (given, strokes)
}

// What `c` is if it's the letter that comes next. Telex has w for ư, where no vowel is before it.
// The i of gi doesn't count as one.
fn letter_for(c: Char, next: Letter, before: Syllable) -> Letter? {
  letter = try letter_of(c)
  if letter.base == next.base { return Letter { ..letter, is_capital: next.is_capital } }
  is_first_vowel = before.bare() == "gi" or not before.letters.any(it => it.is_vowel())
  is_short_u = letter.base == 'w' and next.base == 'u' and is_first_vowel
  if is_short_u { Letter { ..next, sign: :horn } } else { none }
}
