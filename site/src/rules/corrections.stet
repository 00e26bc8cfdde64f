// Says in words what was wrong with an answer.
import ./letters { Letter, Tone }
import ./marking { Answer, Skill }

// Returns none unless the answer is wrong in this skill.
pub fn correction(answer: Answer, skill: Skill) -> Text? {
  if answer.outcome(skill) != :wrong { return none }
  if skill == :tone { tone_correction(answer) } else { sign_correction(answer, skill) }
}

fn tone_correction(answer: Answer) -> Text {
  (original, given) = (answer.original, answer.given)
  if original.tone != given.tone { return "{named(original.tone)}, not {named(given.tone)}" }
  "{original.tone.title} is right, but it goes on the {lower(original.letters[original.tone_at])}"
}

fn sign_correction(answer: Answer, skill: Skill) -> Text {
  var needed = List<Text>(), written = List<Text>()
  for at, letter in answer.original.letters {
    given = answer.given.letters[at]
    if skill.is_about(letter) and given.sign != letter.sign {
      needed.push(lower(letter))
      written.push(lower(given))
    }
  }

  "{needed.join(" and ")}, not {written.join(" and ")}"
}

// Whether the answer is right, though its tone mark isn't where the original has it.
pub fn has_other_position(answer: Answer) -> Bool {
  answer.is_right()
    and answer.given.tone != :level
    and answer.given.tone_at != answer.original.tone_at
}

fn named(tone: Tone) -> Text { "{tone.title} ({tone.label})" }

fn lower(letter: Letter) -> Text { Letter { ..letter, is_capital: false }.written() }
