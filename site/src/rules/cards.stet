// A card is one question: some passages, and the syllables in them that she has to restore.
import ./marking { Answer }
import ./passages { Passage }
import ./syllable { Syllable, Term, has_same_letters }
import ./words { Word }

// A card asks for a whole line, or for just the words that have the bare letters of a pair or of a
// word that she missed.
pub type Topic = line | lookalikes(bare: Text) | review(term: Term)

pub fn Topic.asks_for(self, syllable: Syllable) -> Bool {
  match self {
    :line => true
    :lookalikes(bare) => syllable.bare() == bare
    :review(term) => syllable.bare() == term.bare
  }
}

// The word's syllable, if the topic asks for it.
pub fn Topic.asked_of(self, word: Word) -> Syllable? {
  syllable = try word.syllable
  if @asks_for(syllable) { syllable } else { none }
}

pub spec fn Topic.asked_in(self, words: [Word]) -> [Syllable] {
  words.filter_map(word => @asked_of(word))
}

pub spec fn words_of(passages: [Passage]) -> [Word] {
  passages.flat_map(passage => passage.line.words)
}

// `passage` and `word` are the syllable's position on the card.
pub data Blank { passage: Size, word: Size, answer: Answer }

pub type Card {
  pub readonly topic: Topic,
  pub readonly passages: List<Passage>,
  pub readonly blanks: List<Blank>,
}
  // Each answer is marked against the syllable that the recipe has in that place.
  claim every blank in @blanks { is_from(@passages, blank) }

  // Each syllable of the topic has one blank, in the order that they're read, and nothing else has.
  claim every number, passage in @passages {
    every at, word in passage.line.words {
      if @topic.asked_of(word) is not none { has_blank(@blanks, number, at) }
    }
  }
  claim every blank in @blanks { @topic.asks_for(blank.answer.original) }
  claim every later in 0..@blanks.size {
    every earlier in 0..later {
      comes_before(@blanks[earlier], @blanks[later].passage, @blanks[later].word)
    }
  }
  claim @blanks.map(blank => blank.answer.original) == @topic.asked_in(words_of(@passages))

  // A card with no blanks would count as right.
  claim not @blanks.is_empty()

spec fn has_blank(blanks: [Blank], passage: Int, word: Int) -> Bool {
  any blank in blanks { blank.passage == passage and blank.word == word }
}

spec fn comes_before(blank: Blank, passage: Int, word: Int) -> Bool {
  blank.passage < passage or (blank.passage == passage and blank.word < word)
}

spec fn is_from(passages: [Passage], blank: Blank) -> Bool {
  blank.passage < passages.size
    and blank.word < passages[blank.passage].line.words.size
    and passages[blank.passage].line.words[blank.word].syllable == blank.answer.original
}

pub fn Card.new(topic: Topic, passages: [Passage]) -> Card {
  proved require any passage in passages {
    any word in passage.line.words { topic.asked_of(word) is not none }
  }

  claim result.topic == topic and result.passages == passages
  claim every blank in result.blanks { blank.answer.given == blank.answer.original.stripped() }
  claim every blank in result.blanks { not blank.answer.given.has_marks() }

  var blanks = List<Blank>()
  for passage, shown in passages {
    for at, word in shown.line.words {
      invariant blanks.map(blank => blank.answer.original)
        == topic.asked_in(words_of(passages[..passage])) + topic.asked_in(shown.line.words[..at])

      original = topic.asked_of(word) else continue
      blanks.push(Blank {
        passage,
        word: at,
        answer: Answer { original, given: original.stripped() },
      })
    }
  }

  Card { topic, passages, blanks }
}

pub fn Card.write(edit self, at: Int, given: Syllable) {
  require 0 <= at < @blanks.size and has_same_letters(@blanks[at].answer.original, given)
  spec was = old @blanks
  claim @topic == old @topic and @passages == old @passages and @blanks.size == was.size
  claim @blanks[at]
    == Blank { ..was[at], answer: Answer { original: was[at].answer.original, given } }
  claim every other in 0..was.size { other == at or @blanks[other] == was[other] }

  @blanks[at].answer.given = given
}

pub fn Card.blank_at(self, passage: Int, word: Int) -> Size? {
  claim every at, blank in @blanks {
    (result == at) == (blank.passage == passage and blank.word == word)
  }

  @blanks.find_where(blank => blank.passage == passage and blank.word == word)
}

// The words of the lines that are asked, whether or not they have blanks.
pub fn Card.words(self) -> List<Word> {
  claim result == words_of(@passages)
  claim every word in result { word.is_read_from_its_text() }

  @passages.flat_map(passage => passage.line.words)
}

pub fn Card.answers(self) -> List<Answer> { @blanks.map(blank => blank.answer) }

pub fn Card.is_begun(self) -> Bool { @blanks.any(blank => blank.answer.given.has_marks()) }

// A line or a pair always has a mark to restore, but a word such as cho has none.
pub fn Card.can_be_checked(self) -> Bool { @is_begun() or @topic is :review(_) }

pub fn Card.is_right(self) -> Bool { @blanks.all(blank => blank.answer.is_right()) }

// A card isn't right while any syllable that it should ask for is wrong, or was never asked.
pub proof fn a_right_card_has_every_syllable(
  card: Card,
  passage: Size,
  word: Size,
  original: Syllable,
) {
  require passage < card.passages.size and word < card.passages[passage].line.words.size
  require card.passages[passage].line.words[word].syllable == original
  require card.topic == :line
    or card.topic == :lookalikes(original.bare())
    or (card.topic is :review(term) and term.bare == original.bare())

  claim if card.is_right() {
    any blank in card.blanks {
      blank.passage == passage
        and blank.word == word
        and blank.answer.original == original
        and blank.answer.is_right()
    }
  }
}

// A card about lookalikes asks for each of them that its lines have.
pub proof fn word_is_asked(card: Card, passage: Size, term: Term) {
  require card.topic == :lookalikes(term.bare) and passage < card.passages.size
  require card.passages[passage].line.has_word(term)

  claim card.answers().map(answer => answer.original.spelling()).has(term.spelling)
}
