// A card is one question: some passages, and the syllables in them that she has to restore.
import ./marking { Answer }
import ./passages { Passage }
import ./syllable { Syllable, has_same_letters }

// A card asks for a whole line, or for just the words that have these bare letters.
pub type Topic = line | lookalikes(bare: Text)

pub fn Topic.asks_for(self, syllable: Syllable) -> Bool {
  match self {
    :line => true
    :lookalikes(bare) => syllable.bare() == bare
  }
}

// `passage` and `word` are the syllable's position on the card.
pub data Blank { passage: Size, word: Size, answer: Answer }

pub type Card {
  pub readonly topic: Topic,
  pub readonly passages: List<Passage>,
  pub readonly blanks: List<Blank>,
}
  // Each answer is marked against the syllable that the recipe has in that place.
  claim every blank in @blanks { is_from(@passages, blank) }

spec fn is_from(passages: [Passage], blank: Blank) -> Bool {
  blank.passage < passages.size
    and blank.word < passages[blank.passage].line.words.size
    and passages[blank.passage].line.words[blank.word].syllable == blank.answer.original
}

pub fn Card.new(topic: Topic, passages: [Passage]) -> Card {
  claim every blank in result.blanks { not blank.answer.given.has_marks() }

  var blanks = List<Blank>()
  for passage, shown in passages {
    for at, word in shown.line.words {
      original = word.syllable else continue
      if not topic.asks_for(original) { continue }
      blanks.push(Blank {
        passage,
        word: at,
        answer: Answer { original, given: original.stripped() },
      })
    }
  }

  Card { topic, passages, blanks }
}

pub fn Card.write(edit self, at: Int, given: Syllable) {
  require 0 <= at < @blanks.size and has_same_letters(@blanks[at].answer.original, given)

  @blanks[at].answer.given = given
}

pub fn Card.blank_at(self, passage: Int, word: Int) -> Size? {
  @blanks.find_where(blank => blank.passage == passage and blank.word == word)
}

pub fn Card.answers(self) -> List<Answer> { @blanks.map(blank => blank.answer) }

pub fn Card.is_begun(self) -> Bool { @blanks.any(blank => blank.answer.given.has_marks()) }

pub fn Card.is_right(self) -> Bool { @blanks.all(blank => blank.answer.is_right()) }
