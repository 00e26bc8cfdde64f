// What she has done so far. Lines and words are known by their spelling and not by their place, so
// editing a recipe keeps the progress of all that didn't change.
import json { Json }
import ./cards { Card }
import ./collection { Collection }
import ./families { Family }
import ./lines { Line }
import ./marking { Answer }
import ./pairs { Pair, confusion, confusions, pairs_in }
import ./reading { read_syllable }
import ./review { Day, Review }
import ./syllable { has_same_letters }

pub type Standing = untried | missed | restored

// How a line stands, and when it last came up. A turn is a card that's checked or skipped.
pub data Attempt { standing: Standing, turn: Int }

// A pair that she has confused keeps coming back until she has told it apart this often in a row.
pub const passes_needed = 2

// `times` counts the cards on which she confused the pair, and `turn` is when it last came up.
pub data Mixup { times: Int, passes: Int, turn: Int }

// The scores are of this many syllables, so that they follow her as she improves.
pub const answers_kept = 500

// `recent` has the latest syllables, each as the recipe has it and as she wrote it.
pub data Progress {
  turn: Int = 0,
  lines: Map<Text, Attempt> = Map(),
  mixups: Map<Pair, Mixup> = Map(),
  recent: List<(Text, Text)> = [],
  review: Review = Review(),
}

pub Progress is Json

// A line may have been saved before the page read a dotless i, and so under another spelling. If
// it's there under both, the later attempt stands.
pub fn Progress.brought_up_to_date(take self) -> Progress {
  for saved in @lines.keys().filter(spelling => spelling.contains("ı")) {
    attempt = @lines.swap_remove(saved) else continue
    line = Line.of(saved)
    if attempt.turn >= @last_turn(line) { @lines[line.spelling] = attempt }
  }

  self
}

pub fn Progress.record(edit self, card: Card, collection: Collection, today: Day) {
  // Each pair that she confused on the card is due, and has no passes to its name.
  claim every blank in card.blanks {
    if confusion(blank.answer, collection) is some(pair) { @is_due(pair) and @passes(pair) == 0 }
  }

  // No other pair becomes due, unless she got a card wrong that has its words side by side.
  claim every pair: Pair {
    if @is_due(pair) and not old @is_due(pair) {
      not card.is_right()
        and (pair.is_on(card)
          or any blank in card.blanks { confusion(blank.answer, collection) == pair })
    }
  }

  // A pair is only let go by a right answer to a card that has its words side by side.
  claim every pair: Pair {
    if old @is_due(pair) and not @is_due(pair) { card.is_right() and pair.is_on(card) }
  }

  // That takes two such answers in a row, and two are enough.
  claim every pair: Pair {
    if old @passes(pair) == 0 { @is_due(pair) }
  }

  claim every pair, mixup in old @mixups {
    if pair.is_on(card) {
      @passes(pair) == if card.is_right() { mixup.passes + 1 } else { 0 }
    }
  }

  claim every pair, mixup in old @mixups {
    pair.is_on(card) or @passes(pair) == mixup.passes or @passes(pair) == 0 and not card.is_right()
  }

  claim every pair, mixup in old @mixups {
    if mixup.passes == 1 and card.is_right() and pair.is_on(card) { not @is_due(pair) }
  }

  claim @review == reviewed(old @review, card, today)

  // A review card restores no line and unmakes none, and is no pass for any pair.
  claim if card.topic is :review(_) {
    @lines == old @lines
      and every pair: Pair { @passes(pair) == old @passes(pair) or @passes(pair) == 0 }
  }

  @turn += 1
  @review.record(card, today)
  @recent.append(card.answers().map(answer => (answer.original.written(), answer.given.written())))
  @recent.remove_range(0, max(0, @recent.size - answers_kept))

  is_right = card.is_right()
  if card.topic is :line and card.passages.first() is some(passage) {
    standing = if is_right { Standing.restored } else { :missed }
    @lines[passage.line.spelling] = Attempt { standing, turn: @turn }
  }

  for pair, edit mixup in @mixups {
    if not pair.is_on(card) { continue }
    mixup = Mixup { ..mixup, passes: if is_right { mixup.passes + 1 } else { 0 }, turn: @turn }
  }

  confused = confusions(card, collection)
  for at, pair in confused {
    invariant every earlier in confused[..at] { @passes(earlier) == 0 }

    times = @mixups.get(pair)?.times else 0
    @mixups[pair] = Mixup { times: times + 1, passes: 0, turn: @turn }
  }
}

spec fn reviewed(review: Review, card: Card, today: Day) -> Review {
  var after = copy review
  after.record(card, today)
  after
}

// A card that's skipped goes to the back of the queue, so that it can't keep the others waiting.
pub fn Progress.skip(edit self, card: Card, today: Day) {
  claim @recent == old @recent
  claim every line: Line { @standing(line) == old @standing(line) }
  claim every pair: Pair { @is_due(pair) == old @is_due(pair) }
  claim every pair: Pair { @passes(pair) == old @passes(pair) }

  @turn += 1
  if card.topic is :review(term) { @review.skip(term, today) }
  if card.topic is :line and card.passages.first() is some(passage) {
    @lines[passage.line.spelling] = Attempt { standing: @standing(passage.line), turn: @turn }
  }

  for pair, edit mixup in @mixups {
    if pair.is_on(card) { mixup.turn = @turn }
  }
}

// An entry that can't be read was changed by hand, and is left out.
pub fn Progress.recent_answers(self) -> List<Answer> {
  @recent.filter_map(((written, typed)) => {
    (original, given) = (try read_syllable(written), try read_syllable(typed))
    if has_same_letters(original, given) { Answer { original, given } } else { none }
  })
}

pub fn Progress.is_due(self, pair: Pair) -> Bool {
  @mixups.get(pair) is some(mixup) and mixup.passes < passes_needed
}

// It's none for a pair that she has never confused.
spec fn Progress.passes(self, pair: Pair) -> Int? { @mixups.get(pair)?.passes }

// Those that have waited longest come first.
pub fn Progress.due_pairs(self, collection: Collection) -> List<Pair> {
  claim every pair: Pair {
    result.has(pair) == (@is_due(pair) and pair.is_in(collection))
  }

  claim every pair in result { @waited_since(result[0]) <= @waited_since(pair) }

  due = @mixups.keys().filter(pair => @is_due(pair) and pair.is_in(collection))
  due.sorted_by(pair => @waited_since(pair))
}

fn Progress.waited_since(self, pair: Pair) -> Int { @mixups.get(pair)?.turn else 0 }

pub fn Progress.standing(self, line: Line) -> Standing {
  @lines.get(line.spelling)?.standing else :untried
}

// It's 0 for a line that she hasn't seen.
pub fn Progress.last_turn(self, line: Line) -> Int { @lines.get(line.spelling)?.turn else 0 }

// In the order that families are listed.
pub type FamilyStanding = mixed_up | told_apart | never_confused

pub fn Progress.family_standing(self, family: Family) -> FamilyStanding {
  pairs = pairs_in(family)
  if pairs.any(pair => @is_due(pair)) { return :mixed_up }
  if pairs.any(pair => @mixups.has(pair)) { :told_apart } else { :never_confused }
}

// Larger families come first among those that stand alike.
pub fn Progress.ranked_families(self, collection: Collection) -> List<Family> {
  collection.families.values()
    .sorted_by(family => (Int(@family_standing(family)), -family.entries.size))
}
