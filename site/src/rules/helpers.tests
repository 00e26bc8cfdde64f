import ./cards { Card }
import ./collection { Collection }
import ./marking { Answer }
import ./reading { read_syllable }
import ./recipes { Recipe }
import ./syllable { Syllable }

pub fn word(text: Str) -> Syllable { read_syllable(text) else panic("not a syllable") }

// A collection of recipes with these texts, whose ids and titles are "1", "2" and so on.
pub fn collection_of(texts: [Str]) -> Collection {
  Collection.of(List.filled_by(texts.size, at => Recipe {
    id: "{at + 1}",
    title: "{at + 1}",
    text: texts[at],
  }))
}

// The card with every blank right, except that each pair's first word is written as its second.
pub fn answered(take card: Card, slips: [(Str, Str)] = []) -> Card {
  for at, dealt in card.answers() {
    slip = slips.first_where(((original, _)) => original == dealt.original.spelling())
    card.write(at, if slip is some((_, given)) { word(given) } else { dealt.original })
  }

  card
}

pub fn answer(original: Str, given: Str) -> Answer {
  Answer { original: word(original), given: word(given) }
}
