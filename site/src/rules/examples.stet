// The word by which the typing hint shows Telex and VNI.
import ./cards { Card }
import ./hiding { can_show_in_hint }
import ./reading { read_syllable }
import ./syllable { Syllable, Term, has_same_letters }

pub data Example { word: Syllable, telex: Text, vni: Text }

// It means a school, so few recipes have it.
fn school() -> Example {
  word = read_syllable("trường") else panic("not a syllable")
  Example { word, telex: "truowngf", vni: "truong72" }
}

// `due` has the words that are due for review. Any number can be, so however many examples there
// were, a card could be left with none.
pub fn example_for(card: Card, due: [Term]) -> Example? {
  // It gives away no answer, and on a review card, no word that's due.
  claim if result is some(shown) {
    every blank in card.blanks { not has_same_letters(shown.word, blank.answer.original) }
  }

  claim if result is some(shown) and card.topic is :review(_) {
    every term in due { term.bare != shown.word.bare() }
  }

  example = school()
  if can_show_in_hint(example.word, card, due) { example } else { none }
}
