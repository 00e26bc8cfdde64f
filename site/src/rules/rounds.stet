// A round is a few minutes' worth of cards.
import ./cards { Card }
import ./collection { Collection }
import ./progress { Progress }

pub const lines_per_round = 5

// `done` has the cards that were checked, with her answers.
pub type Round { pub readonly done: List<Card> = [], pub readonly waiting: List<Card> }

pub fn Round.empty() -> Round { Round { waiting: [] } }

// Takes the lines that she hasn't seen, then those that she missed, and then those that she
// restored longest ago. They're asked in the recipe's order.
pub fn Round.of_dish(collection: Collection, progress: Progress, dish: Size) -> Round {
  var places = collection.asked[dish].sorted_by(place => {
    line = collection.line_at(place)
    (Int(progress.standing(line)), progress.lines.get(line.spelling)?.turn else 0)
  })

  places.truncate(lines_per_round)
  places.sort_by(place => place.line)
  Round { waiting: places.map(place => Card(:line, [collection.passage(place)])) }
}

// Takes the first waiting card, as she answered it.
pub fn Round.check(edit self, card: Card) {
  require not @waiting.is_empty()

  @waiting.remove(0)
  @done.push(card)
}

pub fn Round.skip(edit self) {
  require not @waiting.is_empty()

  @waiting.remove(0)
}
