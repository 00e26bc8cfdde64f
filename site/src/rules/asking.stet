// Decides how many lines to show around one that's asked, or why none would be enough. Bare letters
// can stand for many words, so a line can only be restored by someone who knows which line it is.
import ./dishes { Dish, Place, has_place }
import ./lines { Line }
import ./twins { find_twin, has_rival, has_rival_in }

pub const min_words_shown = 8

// The furthest that a line which is shown can be from the one that's asked.
const max_reach = 7

// `looks_like` has the position of a dish, which may be the line's own.
pub type Reason = left_out | unmarked | too_few_words | looks_like(dish: Size)

// What stops the line being shown with `reach` lines on each side, or none if that's enough.
fn obstacle(dishes: [Dish], place: Place, reach: Size) -> Reason? {
  require has_place(dishes, place)

  dish = dishes[place.dish]
  if dish.leaves_out(dish.lines[place.line]) { return :left_out }
  excerpt = dish.excerpt(place.line, reach)
  words = count_words(excerpt.before) + excerpt.asked.word_count + count_words(excerpt.after)
  if words < min_words_shown { return :too_few_words }
  :looks_like(try find_twin(dishes, place, excerpt))
}

pub fn count_words(lines: [Line]) -> Int { lines.sum(line => line.word_count) }

// How many lines to go on each side. It's the fewest that are enough, and never less than one.
pub fn reach_for(dishes: [Dish], place: Place) -> Int? {
  require has_place(dishes, place)
  claim if result is some(reach) {
    1 <= reach <= max_reach and obstacle(dishes, place, reach) is none
  }

  claim if result is none {
    every reach in 1..=max_reach { obstacle(dishes, place, reach) is not none }
  }

  // A line isn't held back if it and the two beside it have eight words, and it has no rival. That
  // goes for the lines that aren't left out.
  spec dish = dishes[place.dish]
  spec asked = dish.lines[place.line]
  spec beside = dish.lines[max(0, place.line - 1)..min(dish.lines.size, place.line + 2)]
  claim if not dish.leaves_out(asked)
      and count_words(dish.less_left_out(beside)) >= 8
      and not has_rival(dishes, asked) {
    result == 1
  }

  claim if dish.leaves_out(asked) { result is none }

  // The words beside it are those that a reach of 1 counts.
  prove beside
    == dish.lines[max(0, place.line - 1)..place.line]
      + [asked]
      + dish.lines[place.line + 1..min(dish.lines.size, place.line + 2)]

  for reach in 1..=max_reach {
    if obstacle(dishes, place, reach) is none { return reach }
  }

  none
}

pub fn reason_for(dishes: [Dish], place: Place) -> Reason {
  require has_place(dishes, place)
  spec dish = dishes[place.dish]
  spec line = dish.lines[place.line]
  proved require not line.has_marks() or reach_for(dishes, place) is none

  // The reason is true, and a likeness is given only if nothing else holds the line back.
  claim match result {
    :left_out => dish.leaves_out(line)
    :unmarked => not line.has_marks()
    :too_few_words => words_in_reach(dish, place.line) < 8
    :looks_like(other) => other < dishes.size
      and has_rival_in(dishes[other].lines, line)
      and not dish.leaves_out(line)
      and line.has_marks()
      and words_in_reach(dish, place.line) >= 8
  }

  // The words in reach are the line's own, and those on each side of it.
  spec (from, to) = (max(0, place.line - 7), min(dish.lines.size, place.line + 8))
  prove dish.lines[from..to]
    == dish.lines[from..place.line] + [line] + dish.lines[place.line + 1..to]

  own = dishes[place.dish]
  asked = own.lines[place.line]
  if not asked.has_marks() and not own.leaves_out(asked) { return :unmarked }
  obstacle(dishes, place, max_reach) else panic("nothing holds this line back")
}

// Whether the line `at` has enough words, with as many lines around it as could be shown.
pub fn has_words_for(dish: Dish, at: Size) -> Bool {
  require at < dish.lines.size
  claim result == (words_in_reach(dish, at) >= 8)

  (from, to) = (max(0, at - max_reach), min(dish.lines.size, at + 1 + max_reach))
  count_words(dish.less_left_out(dish.lines[from..to])) >= min_words_shown
}

// The words of the line `at`, and of all that could be shown with it.
pub spec fn words_in_reach(dish: Dish, at: Int) -> Int {
  dish.lines[max(0, at - 7)..min(dish.lines.size, at + 8)]
    .filter(line => not dish.leaves_out(line))
    .sum(line => line.word_count)
}
