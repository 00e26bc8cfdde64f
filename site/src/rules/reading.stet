// Reads a word into its letters, signs and tone, so that nothing else has to care how it was
// encoded.
import unicode
import ./encodings { are_equivalent, equivalent_texts_decompose_alike }
import ./invisible { is_zero_width_or_filler, without_zero_width }
import ./letters { Letter, Sign, Tone, can_take }
import ./syllable { Syllable }

part proofs/reading

// Returns none for a word that can't be one Vietnamese syllable, such as "ml", "café" or
// "jalapeño".
pub fn read_syllable(word: Str) -> Syllable? { read_chars(decomposed(word)) }

fn read_chars(chars: [Char]) -> Syllable? {
  // It has the letters that were written, each with the marks that follow it and no others.
  claim if result is some(read) { has_letters_of(read, chars) and has_marks_of(read, chars) }

  // No way of spelling a syllable is turned down.
  claim every meant: Syllable {
    if spells(chars, meant) { result is not none }
  }

  var syllable = Syllable { letters: [] }
  for at, c in chars {
    invariant has_letters_of(syllable, chars[..at]) and has_marks_of(syllable, chars[..at])
    invariant syllable.tone == :level or 0 <= syllable.tone_at < syllable.letters.size

    spec so_far = syllable
    if letter_of(c) is some(letter) {
      syllable.letters.push(letter)
    } else if not add_accent(edit syllable, c) {
      prove every meant: Syllable { not spells(chars, meant) } by {
        accents_fit(chars, at, so_far, meant)
      }

      return none
    }
  }

  prove every meant: Syllable {
    if spells(chars, meant) { has_one_run_of_vowels(syllable.letters) }
  } by {
    bases_match(syllable.letters, meant.letters)
  }

  if has_one_run_of_vowels(syllable.letters) { syllable } else { none }
}

// The word with each accent as a character of its own, in a plain typeface, and without zero-width
// characters or fillers.
pub fn decomposed(word: Str) -> List<Char> {
  spec visible = unicode.nfd(word).char_list().filter(c => not unicode.is_default_ignorable(c))
  claim result.size == visible.size
  claim every at, c in visible {
    result[at] == c
      or is_styled(c, result[at])
      or (result[at] == 'i' and is_under_tone(result, at) and (c == 'ı' or is_styled(c, 'ı')))
  }

  claim every at, c in result { c != 'ı' or not is_under_tone(result, at) }

  dotted(unicode.nfd(word).char_list().filter(c => not is_zero_width_or_filler(c)).map(unstyled))
}

// The text in one encoding, without its zero-width characters. Whatever takes up room stays.
pub fn canonical(text: Str) -> Text {
  composed = unicode.nfc(without_zero_width(text))
  if not composed.contains("ı") { return composed }
  unicode.nfc(dotted(composed.char_list()).map(c => "{c}").join(""))
}

// A tone mark takes the place of an i's dot, so text from a PDF can have it on a dotless one.
fn dotted(take chars: List<Char>) -> List<Char> {
  claim result.size == old chars.size and every at, c in old chars {
    result[at] == if c == 'ı' and is_under_tone(old chars, at) { 'i' } else { c }
  }

  for at in 1..chars.size {
    if chars[at - 1] == 'ı' and tone_of(chars[at]) is not none { chars[at - 1] = 'i' }
  }

  chars
}

spec fn is_under_tone(chars: [Char], at: Int) -> Bool {
  chars.get(at + 1) is some(next) and tone_of(next) is not none
}

spec fn is_styled(c: Char, plain: Char) -> Bool {
  unicode.category(c) is :uppercase_letter | :lowercase_letter
    and unicode.nfkd("{c}").char_list() == [plain]
}

// A full-width ｃ or a bold 𝐜 is still a c. A raised letter isn't, since the º of 180ºC is no o.
fn unstyled(c: Char) -> Char {
  if c < 'ſ' or unicode.category(c) is not (:uppercase_letter | :lowercase_letter) { return c }
  if unicode.nfkd("{c}").char_list() is [plain] { plain } else { c }
}

// Icelandic's eth and the African D look like Đ, and turn up in its place in pasted text.
pub fn letter_of(c: Char) -> Letter? {
  match c {
    'a'..='z' => Letter { base: c }
    'A'..='Z' => Letter { base: c.lower_ascii(), is_capital: true }
    'đ' | 'ð' | 'ɖ' => Letter { base: 'd', sign: :bar }
    'Đ' | 'Ð' | 'Ɖ' => Letter { base: 'd', sign: :bar, is_capital: true }
    else => none
  }
}

// A caron stands in for the breve on keyboards that have no breve.
table sign_of(accent: Char) -> Sign? {
  '\u{302}'              => :hat
  '\u{306}' or '\u{30c}' => :breve
  '\u{31b}'              => :horn
  '\u{335}' or '\u{336}' => :bar
  else                   => none
}

table tone_of(accent: Char) -> Tone? {
  '\u{301}' => :rising
  '\u{300}' => :falling
  '\u{309}' => :dipping
  '\u{303}' => :broken
  '\u{323}' => :heavy
  else      => none
}

// Puts a combining accent on the last letter. Returns false if Vietnamese can't have it there.
pub fn add_accent(edit syllable: Syllable, accent: Char) -> Bool {
  claim result == fits(old syllable, accent)

  if syllable.letters.is_empty() { return false }
  at = syllable.letters.size - 1
  letter = syllable.letters[at]

  if sign_of(accent) is some(sign) {
    if not can_take(letter.base, sign) or (letter.sign != :plain and letter.sign != sign) {
      return false
    }

    syllable.letters[at].sign = sign
    return true
  }

  tone = tone_of(accent) else return false
  if not letter.is_vowel() or syllable.tone_on(at) != syllable.tone { return false }
  if syllable.tone != :level and syllable.tone != tone { return false }
  (syllable.tone, syllable.tone_at) = (tone, at)
  true
}

fn has_one_run_of_vowels(letters: [Letter]) -> Bool {
  first = letters.find_where(letter => letter.is_vowel()) else return false
  last = letters.find_last_where(letter => letter.is_vowel()) else return false
  letters[first..=last].all(letter => letter.is_vowel())
}

// Composed, decomposed or a mix of the two, it's one word.
pub proof fn equivalent_words_read_alike(a: Str, b: Str) {
  require are_equivalent(a, b)

  claim read_syllable(a) == read_syllable(b)

  equivalent_texts_decompose_alike(a, b)
}

// That goes beyond what Unicode calls the same, to a tone before its hat and to Ð for Đ.
pub proof fn every_spelling_is_read(word: Str, meant: Syllable) {
  require spells(decomposed(word), meant)

  claim read_syllable(word) is some(read)
    and read.letters.size == meant.letters.size
    and every at, letter in meant.letters {
      read.letters[at] == letter and read.tone_on(at) == meant.tone_on(at)
    }
}

// Whether these are the syllable's letters, each followed by its accents in any order.
spec fn spells(chars: [Char], syllable: Syllable) -> Bool {
  has_one_run_of_vowels(syllable.letters)
    and (every at, letter in syllable.letters {
      letter.is_vowel() or syllable.tone_on(at) == :level
    })
    and (every at, c in chars { letter_of(c) is not none or (at > 0 and is_accent(c)) })
    and has_letters_of(syllable, chars)
    and has_marks_of(syllable, chars)
}

spec fn is_accent(c: Char) -> Bool { sign_of(c) is not none or tone_of(c) is not none }

spec fn has_letters_of(syllable: Syllable, chars: [Char]) -> Bool {
  is_latin(syllable.letters) and syllable.letters.map(letter => letter.bare()) == less_marks(chars)
}

spec fn is_latin(letters: [Letter]) -> Bool {
  every letter in letters { letter.base is 'a'..='z' }
}

// What's left when the accents are taken off and each d is uncrossed.
pub spec fn less_marks(chars: [Char]) -> [Char] {
  chars.filter(c => c is not '\u{300}'..='\u{36f}').map(c => match c {
    'đ' | 'ð' | 'ɖ' => 'd'
    'Đ' | 'Ð' | 'Ɖ' => 'D'
    else => c
  })
}

spec fn has_marks_of(syllable: Syllable, chars: [Char]) -> Bool {
  every at, letter in syllable.letters {
    is_marked_by(letter.sign, syllable.tone_on(at), parts_of(chars, at))
  }
}

// The characters that write the letter at `at`: its own, and the accents that follow it.
spec fn parts_of(chars: [Char], at: Int) -> [Char] {
  claim if at >= less_marks(chars).size { result.is_empty() }

  last = chars.last() else return []
  parts_of(chars[..chars.size - 1], at) + if less_marks(chars).size == at + 1 { [last] } else { [] }
}

spec fn is_marked_by(sign: Sign, tone: Tone, parts: [Char]) -> Bool {
  (sign == :hat) == parts.has('\u{302}')
    and (sign == :breve) == parts.any(c => c is '\u{306}' | '\u{30c}')
    and (sign == :horn) == parts.has('\u{31b}')
    and (sign == :bar)
      == parts.any(c => c is 'đ' | 'ð' | 'ɖ' | 'Đ' | 'Ð' | 'Ɖ' | '\u{335}' | '\u{336}')
    and (tone == :rising) == parts.has('\u{301}')
    and (tone == :falling) == parts.has('\u{300}')
    and (tone == :dipping) == parts.has('\u{309}')
    and (tone == :broken) == parts.has('\u{303}')
    and (tone == :heavy) == parts.has('\u{323}')
}
