// Decides which syllables are drawn without their marks. The views draw just what this gives them.
import ./cards { Card, Topic }
import ./lines { Line }
import ./syllable { Syllable, Term, has_same_letters }
import ./words { Word }

// `summary` is the list at the end of a round, which has just the lines that were asked.
pub type Stage = unchecked | checked | summary

// `lines` are the asked ones and those around them, and `title` is the dish's name. A blank isn't a
// part: it shows what she has written, and once it's checked, the original.
type Part = lines | title | hint

// `own` is each syllable that has the bare letters of one of the card's blanks, and `due` is each
// that has those of a word which is due for review.
type Hidden = nothing | own | due | own_and_due | everything

table hidden_on(topic: Topic, stage: Stage, part: Part) -> Hidden {
  :line          | :unchecked or :checked | :lines => :everything
  :line          | :unchecked             | _      => :own
  :line          | :checked or :summary   | _      => :nothing
  :lookalikes(_) | :unchecked or :checked | _      => :own
  :lookalikes(_) | :summary               | _      => :nothing
  :review(_)     | :unchecked             | _      => :own_and_due
  :review(_)     | :checked or :summary   | _      => :due
}

// One of the card's lines, as it's drawn apart from its blanks.
pub fn shown_line(card: Card, line: Line, stage: Stage, due: [Term]) -> List<Word> {
  // Until the card is checked, it gives away no answer.
  claim stage != :unchecked or gives_no_answer(result, card)

  // A review card has just these syllables bare: its own until it's checked, and any that's due.
  claim result.size == line.words.size
  claim if card.topic is :review(term) {
    every at, word in line.words {
      if word.syllable is some(syllable)
          and (syllable.bare() == term.bare and stage == :unchecked
            or any other in due { other.bare == syllable.bare() }) {
        is_drawn_bare(result[at], word)
      } else {
        result[at] == word
      }
    }
  }

  shown(line.words, hidden_on(card.topic, stage, :lines), card, due)
}

// The dish's name, as it's drawn above one of the card's passages.
pub fn shown_title(card: Card, passage: Size, stage: Stage, due: [Term]) -> List<Word> {
  require passage < card.passages.size
  spec title = card.passages[passage].title.words

  // Until the card is checked, it gives away no answer.
  claim stage != :unchecked or gives_no_answer(result, card)

  // A review card never gives away a word that's due.
  claim card.topic is not :review(_) or every word in result {
    every term in due {
      if word.syllable is some(drawn) and drawn.bare() == term.bare { not drawn.has_marks() }
    }
  }

  // It loses nothing but the marks of those words. Only a pair's card keeps its own bare once it's
  // checked, so a line's card then has the whole name.
  claim result.size == title.size and every at, word in title {
    result[at] == word
      or (word.syllable is some(syllable)
        and is_drawn_bare(result[at], word)
        and ((stage == :unchecked or card.topic is :lookalikes(_))
            and (any blank in card.blanks { blank.answer.original.bare() == syllable.bare() })
          or card.topic is :review(_) and any term in due { term.bare == syllable.bare() }))
  }

  shown(card.passages[passage].title.words, hidden_on(card.topic, stage, :title), card, due)
}

// The typing hint is only there until the card is checked.
pub fn can_show_in_hint(syllable: Syllable, card: Card, due: [Term]) -> Bool {
  not hidden_on(card.topic, :unchecked, :hint).covers(syllable, card, due)
}

// Away from a card, a line that she hasn't yet restored has no marks at all.
pub fn unrestored_text(line: Line) -> Text {
  line.words.map(word => stripped(word).whole()).join("")
}

fn shown(words: [Word], hidden: Hidden, card: Card, due: [Term]) -> List<Word> {
  words.map(word => if word.syllable is some(syllable) and hidden.covers(syllable, card, due) {
    stripped(word)
  } else {
    word
  })
}

fn Hidden.covers(self, syllable: Syllable, card: Card, due: [Term]) -> Bool {
  match self {
    :nothing => false
    :own => is_own(syllable, card)
    :due => is_due(syllable, due)
    :own_and_due => is_own(syllable, card) or is_due(syllable, due)
    :everything => true
  }
}

fn is_own(syllable: Syllable, card: Card) -> Bool {
  bare = syllable.bare()
  card.blanks.any(blank => blank.answer.original.bare() == bare)
}

fn is_due(syllable: Syllable, due: [Term]) -> Bool {
  bare = syllable.bare()
  due.any(term => term.bare == bare)
}

// Some views draw a word's text and some its syllable, so both lose their marks.
fn stripped(word: Word) -> Word {
  syllable = word.syllable?.stripped() else return word
  Word { before: word.before, text: syllable.written(), after: word.after, syllable }
}

// The rest is the spec.

spec fn gives_no_answer(words: [Word], card: Card) -> Bool {
  every word in words {
    every blank in card.blanks {
      if word.syllable is some(drawn) and has_same_letters(drawn, blank.answer.original) {
        not drawn.has_marks() and word.text == drawn.written()
      }
    }
  }
}

spec fn is_drawn_bare(drawn: Word, word: Word) -> Bool {
  word.syllable is some(syllable)
    and drawn == Word { ..word, text: syllable.stripped().written(), syllable: syllable.stripped() }
}
