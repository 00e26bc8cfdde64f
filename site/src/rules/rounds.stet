// A round is a few minutes' worth of cards.
import ./cards { Card }
import ./collection { Collection }
import ./progress { Progress }

pub const lines_per_round = 5

// `done` has the cards that were checked, with her answers.
pub type Round { pub readonly done: List<Card> = [], pub readonly waiting: List<Card> }

pub fn Round.empty() -> Round { Round { waiting: [] } }

// Takes the lines that she hasn't seen, then those that she missed, and then those that she
// restored longest ago. They're asked in the recipe's order.
pub fn Round.of_dish(collection: Collection, progress: Progress, dish: Size) -> Round {
  var places = collection.asked[dish].sorted_by(place => {
    line = collection.line_at(place)
    (Int(progress.standing(line)), progress.last_turn(line))
  })

  places.truncate(lines_per_round)
  places.sort_by(place => place.line)
  Round { waiting: places.map(place => Card(:line, [collection.passage(place)])) }
}

// Takes the first waiting card, as she answered it.
pub fn Round.check(edit self, card: Card) {
  require not @waiting.is_empty()

  @waiting.remove(0)
  @done.push(card)
}

pub fn Round.skip(edit self) {
  require not @waiting.is_empty()

  @waiting.remove(0)
}

// The unfinished dish that she practiced last, or else the first that's unfinished. If they're all
// finished, it's the one that she has left the longest.
pub fn suggested_dish(collection: Collection, progress: Progress) -> Size? {
  var best: (Size, (Bool, Int))? = none
  for dish, places in collection.asked {
    lines = places.map(place => collection.line_at(place))
    last_turn = lines.map(line => progress.last_turn(line)).max() else continue
    is_finished = lines.all(line => progress.standing(line) == :restored)
    rank = (is_finished, if is_finished { last_turn } else { -last_turn })
    if best.map(((_, best_rank)) => rank < best_rank) else true { best = (dish, rank) }
  }

  best?.0
}
