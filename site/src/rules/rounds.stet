// A round is a few minutes' worth of cards.
import random
import ./cards { Card }
import ./collection { Collection }
import ./pairs { Pair, confusion, confusions, pairs_in }
import ./progress { Progress }
import ./review { Day, Review }

const lines_per_round = 5
const pairs_per_round = 5
const words_per_round = 8

// A round of a recipe ends with at most this many pairs from earlier rounds.
const pairs_after_lines = 2

// Mistakes make a round longer, up to here. Pairs that don't fit wait for another round.
pub const max_cards = 10

// A round is about a recipe, a family of lookalikes, the lookalikes that need it most, or the words
// that she has missed.
pub type Subject = dish(id: Text) | family(bare: Text) | lookalikes | review

// `done` has the cards that were checked, with her answers.
pub type Round { pub readonly done: List<Card>, pub readonly waiting: List<Card> }
  claim @done.size + @waiting.size <= max_cards

// It's empty if the collection has nothing on the subject.
pub fn Round.new(
  subject: Subject,
  collection: Collection,
  progress: Progress,
  today: Day,
) -> Round {
  // While a pair is due, each round of a recipe or of lookalikes brings back the one that has
  // waited longest.
  spec is_any_pair_wanted =
    subject is :lookalikes or (subject is :dish(id) and collection.position_of(id) is not none)
  claim if is_any_pair_wanted and progress.due_pairs(collection).first() is some(oldest) {
    result.has_waiting(oldest)
  }

  // A review takes the first eight of the due words, and nothing else while there are any.
  spec due = progress.review.due_words(collection, today)
  claim if subject is :review and not due.is_empty() {
    result.waiting.size == min(8, due.size)
      and every at, card in result.waiting { card.topic == :review(due[at]) }
  }

  var cards = match subject {
    :dish(id) => line_cards(id, collection, progress)
    :review => review_cards(progress.review, collection, today)
    else => List<Card>()
  }

  spec lines = cards.size
  pairs = pairs_for(subject, collection, progress)
  for at, pair in pairs {
    invariant cards.size == lines + at and (at == 0 or pairs[0].is_asked_on(cards[lines]))

    cards.push(pair.card(collection, progress.turn + at))
  }

  cards.truncate(max_cards)
  Round { done: [], waiting: cards }
}

// Takes the lines that have waited longest, beginning with those that aren't restored. They're
// asked in the recipe's order.
fn line_cards(id: Str, collection: Collection, progress: Progress) -> List<Card> {
  claim result.size <= lines_per_round

  dish = collection.position_of(id) else return []
  var places = collection.asked[dish].sorted_by(place => {
    line = collection.line_at(place)
    (progress.standing(line) == :restored, progress.last_turn(line))
  })

  places.truncate(lines_per_round)
  places.sort_by(place => place.line)
  places.map(place => Card(:line, [collection.passage(place)]))
}

// With none due, she practices the waiting words early.
fn review_cards(review: Review, collection: Collection, today: Day) -> List<Card> {
  var terms = review.due_words(collection, today)
  if terms.is_empty() {
    terms = review.waiting_words(collection, today).map(word => word.term)
  }

  terms.truncate(words_per_round)
  terms.map(term => review.card(term, collection) else panic("a listed word has a line"))
}

fn pairs_for(subject: Subject, collection: Collection, progress: Progress) -> List<Pair> {
  due = progress.due_pairs(collection)
  var pairs = match subject {
    :dish(id) => if collection.position_of(id) is none { List<Pair>() } else { due }
    :family(bare) => {
      family = collection.families.get(bare) else return []
      shuffled(pairs_in(family), progress.turn).sorted_by(pair => not progress.is_due(pair))
    }
    :lookalikes if due.is_empty() =>
      shuffled(one_of_each_family(collection, progress.turn), progress.turn)
    :lookalikes => due
    :review => return []
  }

  pairs.truncate(if subject is :dish(_) { pairs_after_lines } else { pairs_per_round })
  pairs
}

fn one_of_each_family(collection: Collection, seed: Int) -> List<Pair> {
  collection.families.values().filter_map(family => shuffled(pairs_in(family), seed).first())
}

fn shuffled(take pairs: List<Pair>, seed: Int) -> List<Pair> {
  var rng = random.new(seed)
  rng.shuffle(edit pairs)
  pairs
}

// Takes the first waiting card, as she answered it. `progress` has that answer already.
pub fn Round.check(edit self, card: Card, collection: Collection, progress: Progress) {
  require not @waiting.is_empty()
  claim @done == old @done + [card]

  // Each pair that she confused on it is still to come, unless the round is as long as it can be.
  claim every blank in card.blanks {
    if confusion(blank.answer, collection) is some(pair) { @is_full() or @has_waiting(pair) }
  }

  @waiting.remove(0)
  @done.push(card)

  // She may just have missed a word in the very line that was dealt for it.
  for edit next in @waiting {
    if next.topic is :review(term) and progress.review.card(term, collection) is some(fresh) {
      next = fresh
    }
  }

  confused = confusions(card, collection)
  for at, pair in confused {
    invariant every earlier in confused[..at] { @is_full() or @has_waiting(earlier) }

    @bring_back(pair, collection, progress.turn)
  }
}

pub fn Round.skip(edit self) {
  require not @waiting.is_empty()

  @waiting.remove(0)
}

// The pair comes after one other card, by when the answer is no longer in front of her.
fn Round.bring_back(edit self, pair: Pair, collection: Collection, seed: Int) {
  require pair.is_in(collection)
  claim @done == old @done and (@is_full() or @has_waiting(pair))
  claim if old @is_full() { @is_full() }
  claim every other: Pair {
    if old @has_waiting(other) { @has_waiting(other) }
  }

  if @is_full() or @waiting.any(card => pair.is_on(card)) { return }
  @waiting.insert(min(1, @waiting.size), pair.card(collection, seed))
}

fn Round.is_full(self) -> Bool { @done.size + @waiting.size == max_cards }

spec fn Round.has_waiting(self, pair: Pair) -> Bool {
  any card in @waiting { pair.is_asked_on(card) }
}

// The unfinished dish that she practiced last, or else the first that's unfinished. If they're all
// finished, it's the one that she has left the longest.
pub fn suggested_dish(collection: Collection, progress: Progress) -> Size? {
  var best: (Size, (Bool, Int))? = none
  for dish, places in collection.asked {
    lines = places.map(place => collection.line_at(place))
    last_turn = lines.map(line => progress.last_turn(line)).max() else continue
    is_finished = lines.all(line => progress.standing(line) == :restored)
    rank = (is_finished, if is_finished { last_turn } else { -last_turn })
    if best.map(((_, best_rank)) => rank < best_rank) else true { best = (dish, rank) }
  }

  best?.0
}
