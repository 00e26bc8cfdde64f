// Chooses the lines to show around one that's asked. Bare letters can stand for many words, so a
// line can only be restored by someone who knows which line it is.
import ./dishes { Dish, Excerpt, Place, has_place }
import ./lines { Line }
import ./twins { find_twin, has_one_answer, has_one_scattered_answer, has_rival, has_rival_in }
import ./words { starts_with_letter }

pub const min_words_shown = 8

// The furthest that a line which is shown can be from the one that's asked.
pub const max_reach = 7

// A line with its surroundings. Only a Passage can be asked, and only this file can make one.
pub type Passage {
  pub readonly title: Line,
  pub readonly before: List<Line>,
  pub readonly line: Line,
  pub readonly after: List<Line>,
}
  claim count_words(@before) + @line.word_count + count_words(@after) >= min_words_shown

fn count_words(lines: [Line]) -> Int { lines.sum(line => line.word_count) }

// The eight are words of the lines themselves. Numbers, punctuation, emoji and links aren't among
// them.
pub proof fn eight_words_are_shown(passage: Passage) {
  claim passage.before.sum(words_in) + words_in(passage.line) + passage.after.sum(words_in) >= 8
}

spec fn words_in(line: Line) -> Int { line.words.count(word => starts_with_letter(word.text)) }

// Returns none if the line is left out, or its surroundings are too few to recognize it by.
pub fn passage_at(dishes: [Dish], place: Place) -> Passage? {
  require has_place(dishes, place)
  spec own = dishes[place.dish].lines
  spec left_out = dishes[place.dish].left_out
  claim (result is none) == (reach_for(dishes, place) is none)

  // What's shown is the line that was asked for, with the lines that really are around it, less
  // those that are left out.
  claim if result is some(passage) and reach_for(dishes, place) is some(far) {
    passage.line == own[place.line]
      and passage.before
        == dishes[place.dish].less_left_out(own[max(0, place.line - far)..place.line])
      and passage.after == dishes[place.dish].less_left_out(
        own[place.line + 1..min(own.size, place.line + 1 + far)]
      )
  }

  // A line that's left out is neither asked nor shown.
  claim if result is some(passage) {
    not left_out.has(passage.line.visible_text())
      and (every line in passage.before { not left_out.has(line.visible_text()) })
      and (every line in passage.after { not left_out.has(line.visible_text()) })
  }

  // Wherever else the collection has this passage's bare letters, the answer is the same. A line
  // with no marks has no answer.
  claim if result is some(passage) {
    every dish in dishes { has_one_answer(passage.excerpt(), dish.lines, :counted) }
  }

  // That's still so when the lines that are only links are taken out of both.
  claim if result is some(passage) {
    every dish in dishes { has_one_answer(passage.excerpt(), dish.lines, :ignored) }
  }

  // If the passage skips a line, the answer is the same however far apart its lines are found.
  claim if result is some(passage) {
    passage.excerpt().is_unbroken_in(own, place.line)
      or every dish in dishes { has_one_scattered_answer(passage.excerpt(), dish.lines) }
  }

  reach = try reach_for(dishes, place)
  dish = dishes[place.dish]
  Excerpt { before, asked, after } = take dish.excerpt(place.line, reach)
  Passage { title: dish.title, before, line: asked, after }
}

spec fn Passage.excerpt(self) -> Excerpt {
  Excerpt { before: @before, asked: @line, after: @after }
}

// How many lines to go on each side. It's the fewest that are enough, and never less than one.
pub fn reach_for(dishes: [Dish], place: Place) -> Int? {
  require has_place(dishes, place)
  claim if result is some(reach) { 1 <= reach <= max_reach and is_enough(dishes, place, reach) }
  claim if result is none {
    every reach in 1..=max_reach { not is_enough(dishes, place, reach) }
  }

  // A line isn't held back if it and the two beside it have eight words, and it has no rival. That
  // goes for the lines that aren't left out.
  spec dish = dishes[place.dish]
  spec asked = dish.lines[place.line]
  spec beside = dish.lines[max(0, place.line - 1)..min(dish.lines.size, place.line + 2)]
  claim if not dish.leaves_out(asked)
      and count_words(dish.less_left_out(beside)) >= 8
      and not has_rival(dishes, asked) {
    result == 1
  }

  claim if dish.leaves_out(asked) { result is none }

  prove beside
    == dish.lines[max(0, place.line - 1)..place.line]
      + [asked]
      + dish.lines[place.line + 1..min(dish.lines.size, place.line + 2)]

  for reach in 1..=max_reach {
    if is_enough(dishes, place, reach) { return reach }
  }

  none
}

// The words of the line `at`, and of all that could be shown with it.
pub spec fn words_in_reach(dish: Dish, at: Int) -> Int {
  dish.less_left_out(dish.lines[max(0, at - 7)..min(dish.lines.size, at + 8)])
    .sum(line => line.word_count)
}

fn is_enough(dishes: [Dish], place: Place, reach: Int) -> Bool {
  require has_place(dishes, place) and 1 <= reach <= max_reach

  own = dishes[place.dish]
  asked = own.lines[place.line]
  if own.leaves_out(asked) { return false }
  excerpt = own.excerpt(place.line, reach)
  words = count_words(excerpt.before) + asked.word_count + count_words(excerpt.after)
  words >= min_words_shown and find_twin(dishes, place, excerpt) is none
}

// Whether the line `at` has enough words, with as many lines around it as could be shown.
pub fn has_words_for(dish: Dish, at: Size) -> Bool {
  require at < dish.lines.size
  claim result == (words_in_reach(dish, at) >= 8)

  (from, to) = (max(0, at - max_reach), min(dish.lines.size, at + 1 + max_reach))
  count_words(dish.less_left_out(dish.lines[from..to])) >= min_words_shown
}

// Why a line isn't asked. `looks_like` has the position of a dish, which may be the line's own.
pub type Reason = left_out | unmarked | too_few_words | looks_like(dish: Size)

pub fn reason_for(dishes: [Dish], place: Place) -> Reason {
  require has_place(dishes, place)
  spec dish = dishes[place.dish]
  spec line = dish.lines[place.line]
  proved require not line.has_marks() or reach_for(dishes, place) is none

  // The reason is true, and a likeness is given only if nothing else holds the line back.
  claim match result {
    :left_out => dish.leaves_out(line)
    :unmarked => not line.has_marks()
    :too_few_words => words_in_reach(dish, place.line) < 8
    :looks_like(other) => other < dishes.size
      and has_rival_in(dishes[other].lines, line)
      and not dish.leaves_out(line)
      and line.has_marks()
      and words_in_reach(dish, place.line) >= 8
  }

  own = dishes[place.dish]
  asked = own.lines[place.line]
  if own.leaves_out(asked) { return :left_out }
  if not asked.has_marks() { return :unmarked }
  if not has_words_for(own, place.line) { return :too_few_words }
  found = find_twin(dishes, place, own.excerpt(place.line, max_reach))
  :looks_like(found else panic("nothing holds this line back"))
}
