// Pairs of lookalikes: noticing that she has confused one, and dealing it as a card.
import random
import ./cards { Card, word_is_asked }
import ./collection { Collection, is_asked_in }
import ./families { Family }
import ./marking { Answer }
import ./passages { Dish, Passage, Place }

// Two spellings of the same bare letters. They're in order, so a pair is the same whichever of them
// she wrote for the other.
pub data Pair { bare: Text, first: Text, second: Text } where first < second

pub fn Pair.of(bare: Str, one: Str, other: Str) -> Pair? {
  claim (result is none) == (one == other)

  if one < other { return Pair { bare, first: one, second: other } }
  if other < one { Pair { bare, first: other, second: one } } else { none }
}

pub fn pairs_in(family: Family) -> List<Pair> {
  var pairs = List<Pair>()
  for at, one in family.entries {
    for other in family.entries[at + 1..] {
      if Pair.of(family.bare, one.spelling, other.spelling) is some(pair) { pairs.push(pair) }
    }
  }

  pairs
}

// A slip is a confusion if what she wrote is another word of her collection.
pub fn confusion(answer: Answer, collection: Collection) -> Pair? {
  pair = try Pair.of(answer.original.bare(), answer.original.spelling(), answer.given.spelling())
  if pair.is_in(collection) { pair } else { none }
}

pub fn confusions(card: Card, collection: Collection) -> List<Pair> {
  Set.of(card.answers().filter_map(answer => confusion(answer, collection))).keys()
}

// A word goes when the recipes that have it are deleted.
pub fn Pair.is_in(self, collection: Collection) -> Bool {
  not collection.places_of(@bare, @first).is_empty()
    and not collection.places_of(@bare, @second).is_empty()
}

// Whether the card asks for both words side by side.
pub fn Pair.is_on(self, card: Card) -> Bool {
  spellings = card.answers().map(answer => answer.original.spelling())
  card.topic is :lookalikes(_) and spellings.has(@first) and spellings.has(@second)
}

// The seed varies the sentences and their order, so that she can't learn the answer by its
// position.
pub fn Pair.card(self, collection: Collection, seed: Int) -> Card {
  require @is_in(collection)
  claim result.topic == :lookalikes(@bare) and @is_on(result)
  claim any here: Place, there: Place { @is_dealt_from(result, collection, here, there) }

  var rng = random.new(seed)
  (here, there) = @places(collection, edit rng)
  (top, bottom) = if rng.below(2) == 0 { (here, there) } else { (there, here) }
  var passages: List<Passage> = [collection.passage(top)]
  if bottom != top { passages.push(collection.passage(bottom)) }

  spec last = passages.size - 1
  prove passages[0].line == collection.line_at(top)
    and passages[last].line == collection.line_at(bottom)
  prove collection.line_at(here).has_word(@bare, @first)
    and collection.line_at(there).has_word(@bare, @second)
  spec (first_at, second_at) = if top == here { (0, last) } else { (last, 0) }
  prove passages[first_at].line.has_word(@bare, @first)
  prove passages[second_at].line.has_word(@bare, @second)
  prove any word in passages[first_at].line.words { word.is_spelled(@bare, @first) }
  card = Card(:lookalikes(@bare), passages)
  proof word_is_asked(card, first_at, @bare, @first)
  proof word_is_asked(card, second_at, @bare, @second)
  prove card.passages[first_at].line == collection.line_at(here)
    and card.passages[second_at].line == collection.line_at(there)
  prove here != there or @has_one_line(collection.dishes)
  prove @is_dealt_from(card, collection, here, there) by { unfold Pair.is_dealt_from }
  card
}

// The card has a line with the first word and a line with the second, in either order. They're
// different lines, unless the only one that has either word has both.
spec fn Pair.is_dealt_from(
  self,
  card: Card,
  collection: Collection,
  here: Place,
  there: Place,
) -> Bool {
  opaque

  if not @are_in(collection.dishes, here, there) { return false }
  (one, other) = (collection.line_at(here), collection.line_at(there))
  if card.passages.size != if here == there { 1 } else { 2 } { return false }
  (top, bottom) = (card.passages[0].line, card.passages[card.passages.size - 1].line)
  (top == one and bottom == other or top == other and bottom == one)
    and (here != there or @has_one_line(collection.dishes))
}

spec fn Pair.has_one_line(self, dishes: [Dish]) -> Bool {
  opaque

  every here: Place, there: Place {
    if @are_in(dishes, here, there) { here == there }
  }
}

// A line for each word.
fn Pair.places(self, collection: Collection, edit rng: random.Rng) -> (Place, Place) {
  require @is_in(collection)
  claim @are_in(collection.dishes, result.0, result.1)
  claim result.0 != result.1 or @has_one_line(collection.dishes)

  var firsts = collection.places_of(@bare, @first), seconds = collection.places_of(@bare, @second)
  rng.shuffle(edit firsts)
  rng.shuffle(edit seconds)
  prove every place in firsts { is_asked_in(collection.dishes, place, @bare, @first) }
  prove every place in seconds { is_asked_in(collection.dishes, place, @bare, @second) }
  prove every here: Place, there: Place {
    if @are_in(collection.dishes, here, there) { firsts.has(here) and seconds.has(there) }
  }

  one_of_each(firsts, seconds)
}

fn one_of_each(firsts: [Place], seconds: [Place]) -> (Place, Place) {
  require not firsts.is_empty() and not seconds.is_empty()
  claim firsts.has(result.0) and seconds.has(result.1)
  claim result.0 != result.1 or every here in firsts {
    every there in seconds { here == there }
  }

  first = firsts.first_where(place => not seconds.has(place)) else firsts[0]
  (first, seconds.first_where(place => place != first) else first)
}

// Whether the first word can be asked `here`, and the second `there`.
spec fn Pair.are_in(self, dishes: [Dish], here: Place, there: Place) -> Bool {
  is_asked_in(dishes, here, @bare, @first) and is_asked_in(dishes, there, @bare, @second)
}
