// The keys of Telex and VNI, the two ways that Vietnamese is typed. They don't clash, so both work.
import ./letters { Letter, Sign, Tone }
import ./syllable { Syllable, has_same_letters, nucleus }

// Telex has a key for each vowel's hat, and VNI has one for all. A hook is Telex's w, which is a
// horn or else a breve.
pub type Stroke = tone(Tone) | a_hat | e_hat | o_hat | hat | horn | breve | hook | bar

pub table stroke_of(key: Char) -> Stroke? {
  's' or '1' => :tone(:rising)
  'f' or '2' => :tone(:falling)
  'r' or '3' => :tone(:dipping)
  'x' or '4' => :tone(:broken)
  'j' or '5' => :tone(:heavy)
  'z' or '0' => :tone(:level)
  'a'        => :a_hat
  'e'        => :e_hat
  'o'        => :o_hat
  '6'        => :hat
  '7'        => :horn
  '8'        => :breve
  'w'        => :hook
  'd' or '9' => :bar
  else       => none
}

// Returns none if the syllable has no letter for this stroke.
pub fn struck(syllable: Syllable, stroke: Stroke) -> Syllable? {
  claim if result is some(marked) { has_same_letters(marked, syllable) }

  letters = syllable.letters
  match stroke {
    :tone(tone) => if letters.any(letter => letter.is_vowel()) {
      syllable.with_tone(tone)
    } else {
      none
    }
    :a_hat => with_shape(syllable, "a", :hat)
    :e_hat => with_shape(syllable, "e", :hat)
    :o_hat => with_shape(syllable, "o", :hat)
    :hat => with_shape(syllable, "aeo", :hat)
    :horn => with_horn(syllable)
    :breve => with_shape(syllable, "a", :breve)
    :hook if syllable.bare().contains("oa") => with_shape(syllable, "a", :breve)
    :hook => with_horn(syllable) else with_shape(syllable, "a", :breve)
    :bar => syllable.with_sign(try letters.find_where(letter => letter.can_be_crossed()), :bar)
  }
}

// The same, but a stroke that's made again takes its mark off.
pub fn toggled(syllable: Syllable, stroke: Stroke) -> Syllable {
  marked = struck(syllable, stroke) else return syllable
  if marked.written() != syllable.written() { return marked }
  match stroke {
    :tone(_) => syllable.with_tone(:level)
    :bar => without_signs(syllable, letter => letter.can_be_crossed())
    else => without_signs(syllable, letter => letter.is_vowel())
  }
}

fn with_shape(syllable: Syllable, vowels: Str, sign: Sign) -> Syllable? {
  reshaped(syllable, [try find_vowel(syllable.letters, vowels)], sign)
}

// The u of "qu" is passed over, since it never has a shape.
fn find_vowel(letters: [Letter], among: Str) -> Int? {
  (from, to) = nucleus(letters)
  from + (try letters[from..to].find_where(letter => among.contains("{letter.base}")))
}

// Both vowels of "uo" take a horn, as in nước, unless they end the word, as in thuở. There the
// u only keeps one that she has given it.
fn with_horn(syllable: Syllable) -> Syllable? {
  letters = syllable.letters
  at = try find_vowel(letters, "uo")
  is_pair = letters[at].base == 'u' and letters.get(at + 1)?.base == 'o'
  if not is_pair { return reshaped(syllable, [at], :horn) }
  if at + 2 == letters.size and letters[at].sign == :plain {
    return reshaped(syllable, [at + 1], :horn)
  }

  reshaped(syllable, [at, at + 1], :horn)
}

// A new shape takes the place of the old, so that ươ becomes uô and not ưô.
fn reshaped(syllable: Syllable, seats: [Int], sign: Sign) -> Syllable {
  var marked = without_signs(syllable, letter => letter.is_vowel())
  for at in seats {
    invariant has_same_letters(marked, syllable)

    marked = marked.with_sign(at, sign)
  }

  marked
}

fn without_signs(syllable: Syllable, is_cleared: fn(Letter) -> Bool) -> Syllable {
  letters = syllable.letters.map(letter => if is_cleared(letter) {
    Letter { ..letter, sign: :plain }
  } else {
    letter
  })

  Syllable { letters }.with_tone(syllable.tone)
}
