// One written syllable, and where its tone mark belongs.
import ./letters { Letter, Sign, Tone, can_take }

// `tone_at` is the position of the letter that carries the tone. It means nothing if that's level.
pub data Syllable { letters: List<Letter>, tone: Tone = :level, tone_at: Int = 0 }

// The letters without any marks, in lowercase. Words that look alike when bare have this in common.
pub fn Syllable.bare(self) -> Text { @letters.map(letter => "{letter.base}").join("") }

pub fn Syllable.has_marks(self) -> Bool {
  @tone != :level or @letters.any(letter => letter.sign != :plain)
}

pub fn Syllable.stripped(self) -> Syllable {
  claim not result.has_marks()
  claim has_same_letters(result, self)
  claim result.letters.map(letter => letter.bare()) == @letters.map(letter => letter.bare())

  Syllable { letters: @letters.map(letter => Letter { ..letter, sign: :plain }) }
}

pub fn has_same_letters(a: Syllable, b: Syllable) -> Bool {
  a.letters.map(letter => letter.base) == b.letters.map(letter => letter.base)
}

pub fn Syllable.tone_on(self, at: Int) -> Tone {
  if at == @tone_at { @tone } else { :level }
}

pub fn Syllable.written(self) -> Text {
  spec bare = @letters.map(letter => letter.bare())
  claim if not @has_marks() { result == text_of(bare) }

  var text = ""
  for at, letter in @letters { text.add(letter.written(tone: @tone_on(at))) }

  text
}

pub spec fn text_of(chars: [Char]) -> [u8] {
  last = chars.last() else return []
  text_of(chars[..chars.size - 1]) + "{last}"
}

// The one way that this word is written wherever words are compared. Capitals and the position of
// the tone mark don't make another word, so Hoà and hòa have the same spelling.
pub fn Syllable.spelling(self) -> Text {
  letters = @letters.map(letter => Letter { ..letter, is_capital: false })
  Syllable { letters }.with_tone(@tone).written()
}

// A word of her vocabulary, wherever it's written. Lookalikes have the same `bare` letters.
pub data Term { bare: Text, spelling: Text }

pub fn Syllable.term(self) -> Term { Term { bare: @bare(), spelling: @spelling() } }

pub fn Syllable.with_capitals_of(self, other: Syllable) -> Syllable {
  require @letters.size == other.letters.size

  letters = List.filled_by(@letters.size, at => Letter {
    ..@letters[at],
    is_capital: other.letters[at].is_capital,
  })

  Syllable { letters, tone: @tone, tone_at: @tone_at }
}

// Puts the tone in its usual place.
pub fn Syllable.with_tone(self, tone: Tone) -> Syllable {
  Syllable { letters: copy @letters, tone, tone_at: usual_seat(@letters) }
}

// A sign can draw the tone mark to its vowel, as when thủo becomes thuở.
pub fn Syllable.with_sign(self, at: Int, sign: Sign) -> Syllable {
  require 0 <= at < @letters.size and can_take(@letters[at].base, sign)

  var letters = copy @letters
  letters[at].sign = sign
  Syllable { letters }.with_tone(@tone)
}

// Whether custom puts the tone mark on this letter.
pub fn is_customary_seat(letters: [Letter], at: Int) -> Bool {
  at == usual_seat(letters) or (has_two_seats(letters) and at == letters.size - 1)
}

// A syllable that ends in oa, oe or uy is written both ways, as hòa and as hoà.
fn has_two_seats(letters: [Letter]) -> Bool {
  (from, to) = nucleus(letters)
  if to - from != 2 or to != letters.size { return false }
  (first, second) = (letters[from], letters[from + 1])
  if first.sign != :plain or second.sign != :plain { return false }
  (first.base, second.base) is ('o', 'a') | ('o', 'e') | ('u', 'y')
}

// The tone goes on the last vowel that has a shape. With no shapes, it goes on the last vowel
// before a consonant, and otherwise on the last vowel but one.
fn usual_seat(letters: [Letter]) -> Int {
  (from, to) = nucleus(letters)
  if letters[from..to].find_last_where(vowel => vowel.sign != :plain) is some(at) {
    return from + at
  }

  if to < letters.size { to - 1 } else { max(from, to - 2) }
}

// Where the vowels begin and end. The u of qu and the i of gi count as part of the consonant, if
// another vowel follows.
pub fn nucleus(letters: [Letter]) -> (Int, Int) {
  claim 0 <= result.0 <= result.1 <= letters.size

  from = letters.find_where(letter => letter.is_vowel()) else return (0, 0)
  to = from
    + (letters[from..].find_where(letter => not letter.is_vowel()) else (letters.size - from))
  is_glide = from == 1 and to > 2 and (letters[0].base, letters[1].base) is ('q', 'u') | ('g', 'i')
  (if is_glide { 2 } else { from }, to)
}
