// Pairs of lookalikes: noticing that she has confused one, and dealing it as a card.
import random
import ./cards { Card }
import ./collection { Collection }
import ./families { Family }
import ./marking { Answer }

// Two spellings of the same bare letters. They're in order, so a pair is the same whichever of them
// she wrote for the other.
pub data Pair { bare: Text, first: Text, second: Text } where first < second

pub fn Pair.of(bare: Str, one: Str, other: Str) -> Pair? {
  claim (result is none) == (one == other)

  if one < other { return Pair { bare, first: one, second: other } }
  if other < one { Pair { bare, first: other, second: one } } else { none }
}

pub fn pairs_in(family: Family) -> List<Pair> {
  var pairs = List<Pair>()
  for at, one in family.entries {
    for other in family.entries[at + 1..] {
      if Pair.of(family.bare, one.spelling, other.spelling) is some(pair) { pairs.push(pair) }
    }
  }

  pairs
}

// A slip is a confusion if what she wrote is another word of her collection.
pub fn confusion(answer: Answer, collection: Collection) -> Pair? {
  pair = try Pair.of(answer.original.bare(), answer.original.spelling(), answer.given.spelling())
  if pair.is_in(collection) { pair } else { none }
}

pub fn confusions(card: Card, collection: Collection) -> List<Pair> {
  Set.of(card.answers().filter_map(answer => confusion(answer, collection))).keys()
}

// A word goes when the recipes that have it are deleted.
pub fn Pair.is_in(self, collection: Collection) -> Bool {
  not collection.places_of(@bare, @first).is_empty()
    and not collection.places_of(@bare, @second).is_empty()
}

// Whether the card asks for both words side by side.
pub fn Pair.is_on(self, card: Card) -> Bool {
  spellings = card.answers().map(answer => answer.original.spelling())
  card.topic is :lookalikes(_) and spellings.has(@first) and spellings.has(@second)
}

// Each word comes in a sentence of its own, unless the only one that has either has both. The seed
// varies the sentences and their order, so that she can't learn the answer by its position.
pub fn Pair.card(self, collection: Collection, seed: Int) -> Card {
  require @is_in(collection)

  var rng = random.new(seed)
  var firsts = collection.places_of(@bare, @first), seconds = collection.places_of(@bare, @second)
  rng.shuffle(edit firsts)
  rng.shuffle(edit seconds)

  first = firsts.first_where(place => not seconds.has(place)) else firsts[0]
  var places = [first][..] + seconds.filter(place => place != first)
  places.truncate(2)
  rng.shuffle(edit places)
  Card(:lookalikes(@bare), places.map(place => collection.passage(place)))
}
