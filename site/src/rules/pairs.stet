// Pairs of lookalikes: noticing that she has confused one, and dealing it as a card.
import random
import ./cards { Card, word_is_asked }
import ./collection { Collection, is_asked_in }
import ./dishes { Dish, Place }
import ./families { Family }
import ./marking { Answer, a_right_answer_is_spelled_the_same }
import ./passages { Passage }
import ./syllable { Term }

// Two spellings of the same bare letters, as they're saved. They're in order, so a pair is the same
// whichever of them she wrote for the other.
pub data Pair { bare: Text, first: Text, second: Text } where first < second

pub fn Pair.first_term(self) -> Term { Term { bare: @bare, spelling: @first } }

pub fn Pair.second_term(self) -> Term { Term { bare: @bare, spelling: @second } }

// It's none if they're the same word.
pub fn Pair.of(one: Term, other: Term) -> Pair? {
  proved require one.bare == other.bare
  claim (result is none) == (one == other)
  claim if result is some(pair) { pair.is_of(one, other) }

  if one == other { return none }
  (first, second) = if one.spelling < other.spelling { (one, other) } else { (other, one) }
  Pair { bare: first.bare, first: first.spelling, second: second.spelling }
}

spec fn Pair.is_of(self, one: Term, other: Term) -> Bool {
  @first_term() == one and @second_term() == other
    or @first_term() == other and @second_term() == one
}

pub fn pairs_in(family: Family) -> List<Pair> {
  terms = family.terms()
  var pairs = List<Pair>()
  for at, one in terms {
    for other in terms[at + 1..] {
      if Pair.of(one, other) is some(pair) { pairs.push(pair) }
    }
  }

  pairs
}

// A slip is a confusion if what she wrote is another word of her collection.
pub fn confusion(answer: Answer, collection: Collection) -> Pair? {
  spec meant = answer.original.term()
  spec written = answer.given.term()

  // It's noticed wherever the two words are, so long as their lines can be asked.
  claim every here: Place, there: Place {
    if meant != written
        and is_asked_in(collection.dishes, here, meant)
        and is_asked_in(collection.dishes, there, written) {
      result is not none
    }
  }

  claim if result is some(pair) { pair.is_of(meant, written) and pair.is_in(collection) }

  // She's never told that she mixed up a word that she got right.
  claim if answer.is_right() { result is none }

  proof a_right_answer_is_spelled_the_same(answer)
  pair = try Pair.of(answer.original.term(), answer.given.term())
  if pair.is_in(collection) { pair } else { none }
}

pub fn confusions(card: Card, collection: Collection) -> List<Pair> {
  claim every blank in card.blanks {
    if confusion(blank.answer, collection) is some(pair) { result.has(pair) }
  }

  claim every pair in result {
    any blank in card.blanks { confusion(blank.answer, collection) == pair }
  }

  claim every pair in result { pair.is_in(collection) }
  claim if card.is_right() { result.is_empty() }

  Set.of(card.answers().filter_map(answer => confusion(answer, collection))).keys()
}

// A word goes when the recipes that have it are deleted.
pub fn Pair.is_in(self, collection: Collection) -> Bool {
  claim every here: Place, there: Place {
    if @are_in(collection.dishes, here, there) { result }
  }

  claim if result {
    @are_in(
      collection.dishes,
      collection.places_of(@first_term())[0],
      collection.places_of(@second_term())[0],
    )
  }

  collection.has(@first_term()) and collection.has(@second_term())
}

// Whether the card asks for both words side by side.
pub fn Pair.is_on(self, card: Card) -> Bool {
  claim result == @is_asked_on(card)

  card.topic == :lookalikes(@bare)
    and has_word(card, @first_term())
    and has_word(card, @second_term())
}

pub spec fn Pair.is_asked_on(self, card: Card) -> Bool {
  opaque

  card.topic == :lookalikes(@bare)
    and (any passage in card.passages { passage.line.has_word(@first_term()) })
    and (any passage in card.passages { passage.line.has_word(@second_term()) })
}

fn has_word(card: Card, term: Term) -> Bool {
  claim result == any passage in card.passages { passage.line.has_word(term) }

  card.passages.any(passage => passage.line.words.any(word => word.term() == term))
}

pub proof fn both_words_have_blanks(pair: Pair, card: Card) {
  require pair.is_asked_on(card)

  spec spellings = card.answers().map(answer => answer.original.spelling())

  claim spellings.has(pair.first) and spellings.has(pair.second)

  if card.passages.find_where(passage => passage.line.has_word(pair.first_term())) is some(at) {
    word_is_asked(card, at, pair.first_term())
  }

  if card.passages.find_where(passage => passage.line.has_word(pair.second_term())) is some(at) {
    word_is_asked(card, at, pair.second_term())
  }
}

// The seed varies the sentences and their order, so that she can't learn the answer by its
// position.
pub fn Pair.card(self, collection: Collection, seed: Int) -> Card {
  require @is_in(collection)
  claim @is_asked_on(result)
  claim any here: Place, there: Place { @is_dealt_from(result, collection, here, there) }

  var rng = random.new(seed)
  (here, there) = @places(collection, edit rng)
  (top, bottom) = if rng.below(2) == 0 { (here, there) } else { (there, here) }
  var passages: List<Passage> = [collection.passage(top)]
  if bottom != top { passages.push(collection.passage(bottom)) }

  spec last = passages.size - 1
  prove passages[0].line == collection.line_at(top)
    and passages[last].line == collection.line_at(bottom)
  prove collection.line_at(here).has_word(@first_term())
    and collection.line_at(there).has_word(@second_term())
  spec (first_at, second_at) = if top == here { (0, last) } else { (last, 0) }
  prove passages[first_at].line.has_word(@first_term())
  prove passages[second_at].line.has_word(@second_term())
  prove any word in passages[first_at].line.words { word.term() == @first_term() }
  card = Card(:lookalikes(@bare), passages)
  prove card.passages[first_at].line == collection.line_at(here)
    and card.passages[second_at].line == collection.line_at(there)
  prove here != there or @has_one_line(collection.dishes)
  prove @is_dealt_from(card, collection, here, there) by { unfold Pair.is_dealt_from }
  card
}

// The card has a line with the first word and a line with the second, in either order. They're
// different lines, unless the only one that has either word has both.
spec fn Pair.is_dealt_from(
  self,
  card: Card,
  collection: Collection,
  here: Place,
  there: Place,
) -> Bool {
  opaque

  if not @are_in(collection.dishes, here, there) { return false }
  (one, other) = (collection.line_at(here), collection.line_at(there))
  if card.passages.size != if here == there { 1 } else { 2 } { return false }
  (top, bottom) = (card.passages[0].line, card.passages[card.passages.size - 1].line)
  (top == one and bottom == other or top == other and bottom == one)
    and (here != there or @has_one_line(collection.dishes))
}

spec fn Pair.has_one_line(self, dishes: [Dish]) -> Bool {
  opaque

  every here: Place, there: Place {
    if @are_in(dishes, here, there) { here == there }
  }
}

// A line for each word.
fn Pair.places(self, collection: Collection, edit rng: random.Rng) -> (Place, Place) {
  require @is_in(collection)
  claim @are_in(collection.dishes, result.0, result.1)
  claim result.0 != result.1 or @has_one_line(collection.dishes)

  var firsts: List<Place> = copy collection.places_of(@first_term())
  var seconds: List<Place> = copy collection.places_of(@second_term())
  rng.shuffle(edit firsts)
  rng.shuffle(edit seconds)
  prove every place in firsts { is_asked_in(collection.dishes, place, @first_term()) }
  prove every place in seconds { is_asked_in(collection.dishes, place, @second_term()) }
  prove every here: Place, there: Place {
    if @are_in(collection.dishes, here, there) { firsts.has(here) and seconds.has(there) }
  }

  (first, second) = one_of_each(firsts, seconds)
  proof if first == second { only_line(self, collection.dishes, firsts, seconds) }
  (first, second)
}

proof fn only_line(pair: Pair, dishes: [Dish], firsts: [Place], seconds: [Place]) {
  require every here: Place, there: Place {
    if pair.are_in(dishes, here, there) { firsts.has(here) and seconds.has(there) }
  }

  require every here in firsts {
    every there in seconds { here == there }
  }

  claim pair.has_one_line(dishes)
}

fn one_of_each(firsts: [Place], seconds: [Place]) -> (Place, Place) {
  require not firsts.is_empty() and not seconds.is_empty()
  claim firsts.has(result.0) and seconds.has(result.1)
  claim result.0 != result.1 or every here in firsts {
    every there in seconds { here == there }
  }

  first = firsts.first_where(place => not seconds.has(place)) else firsts[0]
  (first, seconds.first_where(place => place != first) else first)
}

// Whether the first word can be asked `here`, and the second `there`.
spec fn Pair.are_in(self, dishes: [Dish], here: Place, there: Place) -> Bool {
  is_asked_in(dishes, here, @first_term()) and is_asked_in(dishes, there, @second_term())
}
