// What her recent answers say about each tone, each letter and each word.
import ./collection { Collection }
import ./letters { Letter, Tone }
import ./marking { Answer, Skill }
import ./scores { Score }

// Of the words that have a lookalike, how many she wrote exactly.
pub fn lookalike_score(answers: [Answer], collection: Collection) -> Score {
  asked = answers.filter(answer => collection.is_lookalike(answer.original))
  Score { right: asked.count(answer => answer.is_right()), asked: asked.size }
}

// `instead` is what she most often wrote in its place.
pub data ToneReport { score: Score, instead: Tone? }
pub data LetterReport { score: Score, instead: Letter? }

pub fn tone_report(answers: [Answer], tone: Tone) -> ToneReport {
  asked = answers.filter(answer => answer.original.tone == tone)
  ToneReport {
    score: Score {
      right: asked.count(answer => answer.outcome(:tone) == :right),
      asked: asked.size,
    },
    instead: commonest(asked.map(answer => answer.given.tone).filter(given => given != tone)),
  }
}

pub fn letter_report(answers: [Answer], letter: Letter) -> LetterReport {
  var written = List<Letter>()
  for answer in answers {
    for at, original in answer.original.letters {
      if original.base != letter.base or original.sign != letter.sign { continue }
      written.push(Letter { ..answer.given.letters[at], is_capital: false })
    }
  }

  LetterReport {
    score: Score { right: written.count(given => given == letter), asked: written.size },
    instead: commonest(written.filter(given => given != letter)),
  }
}

// Every form of the letters that a skill is about, in the alphabet's order.
pub fn letters_of(skill: Skill) -> List<Letter> {
  bare = "adeou".char_list().map(base => Letter { base }).filter(letter => skill.is_about(letter))
  bare.flat_map(letter => letter.signs().map(sign => Letter { base: letter.base, sign }))
}

// A word that she got wrong at least once. `last` is the latest such answer.
pub data WordToWatch { spelling: Text, last: Answer, missed: Size, asked: Size }

pub fn words_to_watch(answers: [Answer]) -> List<WordToWatch> {
  var by_spelling = Map<Text, List<Answer>>()
  for answer in answers {
    by_spelling.get_or_insert(answer.original.spelling(), []).push(answer)
  }

  var words = List<WordToWatch>()
  for spelling, asked in by_spelling {
    wrong = asked.filter(answer => not answer.is_right())
    last = wrong.last() else continue
    words.push(WordToWatch { spelling, last, missed: wrong.size, asked: asked.size })
  }

  words
}

fn commonest<T: Equal + Copy + Owned>(items: [T]) -> T? {
  items.max_by(item => items.count(other => other == item))
}
