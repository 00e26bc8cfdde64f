// Marks an answer against the original, separately for vowel shape, tone and the crossed d.
import ./letters { Letter, Tone }
import ./syllable { Syllable, has_same_letters, is_customary_seat }

pub table Skill | label: Str {
  shape         | "Vowel shape"
  tone          | "Tone"
  crossing      | "Crossed d"
}

// Whether this letter's sign comes under the skill. The tone isn't any one letter's.
pub fn Skill.is_about(self, letter: Letter) -> Bool {
  match self {
    :shape => letter.can_be_shaped()
    :tone => false
    :crossing => letter.can_be_crossed()
  }
}

// A skill is unasked if the syllable gives no chance to use it, as when it has no d.
pub type Outcome = right | wrong | unasked

// What the recipe has, and what she made of its bare letters.
pub data Answer { original: Syllable, given: Syllable } where has_same_letters(original, given)

pub fn Answer.outcome(self, skill: Skill) -> Outcome {
  if skill != :tone { return @compare_signs(skill) }
  if @given.tone == @original.tone and @is_tone_in_place() { :right } else { :wrong }
}

pub fn Answer.is_right(self) -> Bool {
  @outcome(:shape) != :wrong and @outcome(:tone) != :wrong and @outcome(:crossing) != :wrong
}

// The original's own position always counts, even if it's an unusual one. Custom is judged by the
// letters that she wrote, so that a missed shape doesn't cost her the tone as well.
fn Answer.is_tone_in_place(self) -> Bool {
  @given.tone == :level
    or @given.tone_at == @original.tone_at
    or is_customary_seat(@given.letters, @given.tone_at)
}

fn Answer.compare_signs(self, skill: Skill) -> Outcome {
  if not @original.letters.any(letter => skill.is_about(letter)) { return :unasked }
  for at, letter in @original.letters {
    if skill.is_about(letter) and @given.letters[at].sign != letter.sign { return :wrong }
  }

  :right
}

// The original is the authority. However it's spelled, copying it is right.
pub proof fn the_original_is_right(original: Syllable) {
  claim Answer { original, given: original }.is_right()
}

// No answer is accepted that a reader would take for another word.
pub proof fn a_right_answer_is_the_same_word(answer: Answer) {
  claim if answer.is_right() {
    answer.given.tone == answer.original.tone and every at, letter in answer.original.letters {
      answer.given.letters[at].base == letter.base and answer.given.letters[at].sign == letter.sign
    }
  }
}

pub proof fn a_right_answer_is_spelled_the_same(answer: Answer) {
  claim if answer.is_right() { answer.given.spelling() == answer.original.spelling() }

  a_right_answer_is_the_same_word(answer)
}

// Each skill is marked by its own marks, whatever she did with the others.
pub proof fn skills_are_marked_separately(answer: Answer) {
  spec (original, given) = (answer.original, answer.given)
  claim (answer.outcome(:shape) == :wrong) == any at, letter in original.letters {
    letter.is_vowel() and given.letters[at].sign != letter.sign
  }

  claim (answer.outcome(:crossing) == :wrong) == any at, letter in original.letters {
    letter.base == 'd' and given.letters[at].sign != letter.sign
  }

  claim every tone: Tone {
    (Answer { original, given: given.with_tone(tone) }.outcome(:tone) == :right)
      == (tone == original.tone)
  }
}

// After any consonants, the tone counts on either vowel of a final oa, oe or uy, as in hòa and hoà.
// Only quý and its like are left out, since their u belongs to the q.
pub proof fn both_positions_count(original: Syllable, tone_at: Int) {
  spec letters = original.letters
  spec last = letters.size - 1

  require letters.size >= 2 and (tone_at == last or tone_at == last - 1)
  require (letters[last - 1].base, letters[last].base) is ('o', 'a') | ('o', 'e') | ('u', 'y')
  require letters[last - 1].sign == :plain and letters[last].sign == :plain
  require every at in 0..last - 1 { not letters[at].is_vowel() and letters[at].base != 'q' }

  claim Answer { original, given: Syllable { ..original, tone_at } }.is_right()
}
