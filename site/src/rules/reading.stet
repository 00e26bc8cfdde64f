// Reads a word into its letters, signs and tone, so that nothing else has to care how it was
// encoded.
import unicode
import ./letters { Letter, Sign, Tone, can_take }
import ./syllable { Syllable }

// Returns none for a word that can't be one Vietnamese syllable, such as "ml", "café" or
// "jalapeño".
pub fn read_syllable(word: Str) -> Syllable? {
  var syllable = Syllable { letters: [] }
  for c in decomposed(word) {
    if letter_of(c) is some(letter) {
      syllable.letters.push(letter)
    } else if not add_accent(edit syllable, c) {
      return none
    }
  }

  if has_one_run_of_vowels(syllable.letters) { syllable } else { none }
}

// The word with each accent as a character of its own, and without any that are invisible.
pub fn decomposed(word: Str) -> List<Char> {
  unicode.nfkd(word).char_list().filter(c => not unicode.is_default_ignorable(c))
}

// Icelandic's eth and the African D look like Đ, and turn up in its place in pasted text.
pub fn letter_of(c: Char) -> Letter? {
  match c {
    'a'..='z' => Letter { base: c }
    'A'..='Z' => Letter { base: c.lower_ascii(), is_capital: true }
    'đ' | 'ð' | 'ɖ' => Letter { base: 'd', sign: :bar }
    'Đ' | 'Ð' | 'Ɖ' => Letter { base: 'd', sign: :bar, is_capital: true }
    else => none
  }
}

// A caron stands in for the breve on keyboards that have no breve.
table sign_of(accent: Char) -> Sign? {
  '\u{302}'              => :hat
  '\u{306}' or '\u{30c}' => :breve
  '\u{31b}'              => :horn
  '\u{335}' or '\u{336}' => :bar
  else                   => none
}

// Puts a combining accent on the last letter. Returns false if Vietnamese can't have it there.
pub fn add_accent(edit syllable: Syllable, accent: Char) -> Bool {
  if syllable.letters.is_empty() { return false }
  at = syllable.letters.size - 1
  letter = syllable.letters[at]

  if sign_of(accent) is some(sign) {
    if not can_take(letter.base, sign) or (letter.sign != :plain and letter.sign != sign) {
      return false
    }

    syllable.letters[at].sign = sign
    return true
  }

  tone = Tone.all.first_where(tone => tone.accent == "{accent}") else return false
  if not letter.is_vowel() or syllable.tone_on(at) != syllable.tone { return false }
  if syllable.tone != :level and syllable.tone != tone { return false }
  (syllable.tone, syllable.tone_at) = (tone, at)
  true
}

fn has_one_run_of_vowels(letters: [Letter]) -> Bool {
  first = letters.find_where(letter => letter.is_vowel()) else return false
  last = letters.find_last_where(letter => letter.is_vowel()) else return false
  letters[first..=last].all(letter => letter.is_vowel())
}
