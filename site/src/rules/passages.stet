// Chooses the lines to show around one that's asked. Bare letters can stand for many words, so a
// line can only be restored by someone who knows which line it is.
import ./dishes { Dish, Place, has_place }
import ./lines { Line }
import ./words { starts_with_letter }

part proofs/passages

pub const min_words_shown = 8

// The furthest that a line which is shown can be from the one that's asked.
pub const max_reach = 7

// A line with its surroundings. Only a Passage can be asked, and only this file can make one.
pub type Passage {
  pub readonly title: Line,
  pub readonly before: List<Line>,
  pub readonly line: Line,
  pub readonly after: List<Line>,
}
  claim count_words(@before) + @line.word_count + count_words(@after) >= min_words_shown

fn count_words(lines: [Line]) -> Int { lines.sum(line => line.word_count) }

// The eight are words of the lines themselves. Numbers, punctuation, emoji and links aren't among
// them.
pub proof fn eight_words_are_shown(passage: Passage) {
  claim passage.before.sum(words_in) + words_in(passage.line) + passage.after.sum(words_in) >= 8
}

spec fn words_in(line: Line) -> Int { line.words.count(word => starts_with_letter(word.text)) }

// Returns none if the line is left out, or its surroundings are too few to recognize it by.
pub fn passage_at(dishes: [Dish], place: Place) -> Passage? {
  require has_place(dishes, place)
  spec own = dishes[place.dish].lines
  spec left_out = dishes[place.dish].left_out
  claim (result is none) == (reach_for(dishes, place) is none)

  // What's shown is the line that was asked for, with the lines that really are around it, less
  // those that are left out.
  claim if result is some(passage) and reach_for(dishes, place) is some(far) {
    passage.line == own[place.line]
      and passage.before
        == dishes[place.dish].less_left_out(own[max(0, place.line - far)..place.line])
      and passage.after == dishes[place.dish].less_left_out(
        own[place.line + 1..min(own.size, place.line + 1 + far)]
      )
  }

  // A line that's left out is neither asked nor shown.
  claim if result is some(passage) {
    not left_out.has(passage.line.visible_text())
      and (every line in passage.before { not left_out.has(line.visible_text()) })
      and (every line in passage.after { not left_out.has(line.visible_text()) })
  }

  // Wherever else the collection has this passage's bare letters, the answer is the same. A line
  // with no marks has no answer.
  claim if result is some(passage) {
    every dish in dishes {
      has_one_answer(passage.before, passage.line, passage.after, dish.lines)
    }
  }

  // That's still so when the lines that are only links are taken out of both.
  claim if result is some(passage) {
    every dish in dishes {
      has_one_answer(
        less_links(passage.before),
        passage.line,
        less_links(passage.after),
        less_links(dish.lines),
      )
    }
  }

  // If the passage skips a line, the answer is the same however far apart its lines are found.
  claim if result is some(passage) {
    are_unbroken(passage.before, passage.after, own, place.line) or every dish in dishes {
      has_one_scattered_answer(passage.before, passage.line, passage.after, dish.lines)
    }
  }

  reach = try reach_for(dishes, place)
  dish = dishes[place.dish]
  (before, after) = around(dish, place.line, reach)
  Passage { title: dish.title, before, line: dish.lines[place.line], after }
}

spec fn has_one_answer(before: [Line], asked: Line, after: [Line], lines: [Line]) -> Bool {
  opaque

  every at, line in lines {
    if line.has_marks() and reads_as(before, asked, after, lines, at) {
      line.spelling == asked.spelling
    }
  }
}

spec fn has_one_scattered_answer(
  before: [Line],
  asked: Line,
  after: [Line],
  lines: [Line],
) -> Bool {
  every at, line in lines {
    if line.has_marks()
        and line.bare == asked.bare
        and occur_in(before, lines[..at])
        and occur_in(after, lines[at + 1..]) {
      line.spelling == asked.spelling
    }
  }
}

spec fn occur_in(shown: [Line], lines: [Line]) -> Bool {
  every line in shown {
    line.is_only_links or any other in lines { other.bare == line.bare }
  }
}

spec fn less_links(lines: [Line]) -> [Line] { lines.filter(line => not line.is_only_links) }

// Whether someone who sees a passage bare could take it for the lines around `at`.
spec fn reads_as(before: [Line], asked: Line, after: [Line], lines: [Line], at: Int) -> Bool {
  start = at - before.size
  start >= 0
    and at + after.size < lines.size
    and lines[at].bare == asked.bare
    and (every i, line in before { lines[start + i].bare == line.bare })
    and (every i, line in after { lines[at + 1 + i].bare == line.bare })
}

// How many lines to go on each side. It's the fewest that are enough, and never less than one.
pub fn reach_for(dishes: [Dish], place: Place) -> Int? {
  require has_place(dishes, place)
  claim if result is some(reach) { 1 <= reach <= max_reach and is_enough(dishes, place, reach) }
  claim if result is none {
    every reach in 1..=max_reach { not is_enough(dishes, place, reach) }
  }

  // A line isn't held back if it and the two beside it have eight words, and it has no rival. That
  // goes for the lines that aren't left out.
  spec dish = dishes[place.dish]
  spec asked = dish.lines[place.line]
  spec beside = dish.lines[max(0, place.line - 1)..min(dish.lines.size, place.line + 2)]
  claim if not dish.leaves_out(asked)
      and count_words(dish.less_left_out(beside)) >= 8
      and not has_rival(dishes, asked) {
    result == 1
  }

  claim if dish.leaves_out(asked) { result is none }

  prove beside
    == dish.lines[max(0, place.line - 1)..place.line]
      + [asked]
      + dish.lines[place.line + 1..min(dish.lines.size, place.line + 2)]

  for reach in 1..=max_reach {
    if is_enough(dishes, place, reach) { return reach }
  }

  none
}

spec fn has_rival(dishes: [Dish], line: Line) -> Bool {
  any dish in dishes { has_rival_in(dish.lines, line) }
}

// Only a line that has marks is ever an answer, so only such a line can be a rival.
spec fn has_rival_in(lines: [Line], line: Line) -> Bool {
  any other in lines {
    other.has_marks() and other.bare == line.bare and other.spelling != line.spelling
  }
}

// The words of the line `at`, and of all that could be shown with it.
pub spec fn words_in_reach(dish: Dish, at: Int) -> Int {
  dish.less_left_out(dish.lines[max(0, at - 7)..min(dish.lines.size, at + 8)])
    .sum(line => line.word_count)
}

fn is_enough(dishes: [Dish], place: Place, reach: Int) -> Bool {
  require has_place(dishes, place) and 1 <= reach <= max_reach

  own = dishes[place.dish]
  asked = own.lines[place.line]
  if own.leaves_out(asked) { return false }
  (before, after) = around(own, place.line, reach)
  if count_words(before) + asked.word_count + count_words(after) < min_words_shown { return false }
  skips = not are_unbroken(before, after, own.lines, place.line)
  not dishes.any(dish => holds_back(before, asked, after, skips, dish.lines))
}

// Whether the line `at` has enough words, with as many lines around it as could be shown.
pub fn has_words_for(dish: Dish, at: Size) -> Bool {
  require at < dish.lines.size
  claim result == (words_in_reach(dish, at) >= 8)

  (from, to) = (max(0, at - max_reach), min(dish.lines.size, at + 1 + max_reach))
  count_words(dish.less_left_out(dish.lines[from..to])) >= min_words_shown
}

// Why a line isn't asked. `looks_like` has the position of a dish, which may be the line's own.
pub type Reason = left_out | unmarked | too_few_words | looks_like(dish: Size)

pub fn reason_for(dishes: [Dish], place: Place) -> Reason {
  require has_place(dishes, place)
  spec dish = dishes[place.dish]
  spec line = dish.lines[place.line]
  proved require not line.has_marks() or reach_for(dishes, place) is none

  // The reason is true, and a likeness is given only if nothing else holds the line back.
  claim match result {
    :left_out => dish.leaves_out(line)
    :unmarked => not line.has_marks()
    :too_few_words => words_in_reach(dish, place.line) < 8
    :looks_like(other) => other < dishes.size
      and has_rival_in(dishes[other].lines, line)
      and not dish.leaves_out(line)
      and line.has_marks()
      and words_in_reach(dish, place.line) >= 8
  }

  own = dishes[place.dish]
  asked = own.lines[place.line]
  if own.leaves_out(asked) { return :left_out }
  if not asked.has_marks() { return :unmarked }
  if not has_words_for(own, place.line) { return :too_few_words }
  (before, after) = around(own, place.line, max_reach)
  skips = not are_unbroken(before, after, own.lines, place.line)
  found = dishes.find_where(other => holds_back(before, asked, after, skips, other.lines))
  :looks_like(found else panic("nothing holds this line back"))
}

// Whether `lines` has a twin of this passage, which `skips` a left-out line or doesn't.
fn holds_back(before: [Line], asked: Line, after: [Line], skips: Bool, lines: [Line]) -> Bool {
  // Few dishes have a rival, and the others needn't be looked at again.
  lines.any(line => is_rival(line, asked))
    and (could_be_taken_for(before, asked, after, lines)
      or skips and has_scattered_twin(before, asked, after, lines))
}

fn is_rival(line: Line, asked: Line) -> Bool {
  line.bare == asked.bare and line.spelling != asked.spelling and line.has_marks()
}

// Whether these come straight before and after the line `at`, with none skipped.
fn are_unbroken(before: [Line], after: [Line], lines: [Line], at: Size) -> Bool {
  at < lines.size
    and before.size <= at
    and after.size < lines.size - at
    and before == lines[at - before.size..at]
    and after == lines[at + 1..at + 1 + after.size]
}

// A card doesn't say where it skips a line. So one that does could be taken for any rival that has
// the card's other lines somewhere before and after it, whatever its own recipe leaves out.
fn has_scattered_twin(before: [Line], asked: Line, after: [Line], lines: [Line]) -> Bool {
  claim result or has_one_scattered_answer(before, asked, after, lines)

  for at, line in lines {
    if not is_rival(line, asked) { continue }
    if are_among(before, lines[..at]) and are_among(after, lines[at + 1..]) { return true }
  }

  false
}

fn are_among(shown: [Line], lines: [Line]) -> Bool {
  shown.all(line => line.is_only_links or lines.any(other => other.bare == line.bare))
}

// The lines to show before and after the one `at`.
fn around(dish: Dish, at: Size, reach: Int) -> (List<Line>, List<Line>) {
  require at < dish.lines.size and 1 <= reach <= max_reach

  (from, to) = (max(0, at - reach), min(dish.lines.size, at + 1 + reach))
  (dish.less_left_out(dish.lines[from..at]), dish.less_left_out(dish.lines[at + 1..to]))
}

// She can't tell two passages apart by a link, so nor can she by a line of links that one lacks.
fn could_be_taken_for(before: [Line], asked: Line, after: [Line], lines: [Line]) -> Bool {
  claim result or has_one_answer(before, asked, after, lines)
  claim result or has_one_answer(less_links(before), asked, less_links(after), less_links(lines))

  (above, below, all) = (outlines(before), outlines(after), outlines(lines))
  if has_twin(above, asked, below, all) { return true }
  proof no_twin_means_one_answer(before, asked, after, lines, above, below, all)

  (over, under, rest) =
    (outlines_less_links(before), outlines_less_links(after), outlines_less_links(lines))
  if has_twin(over, asked, under, rest) { return true }
  proof no_twin_means_one_answer(
    less_links(before),
    asked,
    less_links(after),
    less_links(lines),
    over,
    under,
    rest,
  )
  false
}

// What a line is compared by. A list of these is much cheaper to make than one of lines.
data Outline { bare: Str, spelling: Str, has_marks: Bool }

fn outline(line: Line) -> Outline {
  Outline { bare: line.bare, spelling: line.spelling, has_marks: line.has_marks() }
}

fn outlines(lines: [Line]) -> List<Outline> { lines.map(outline) }

fn outlines_less_links(lines: [Line]) -> List<Outline> {
  claim result == less_links(lines).map(outline)

  lines.filter_map(line => if line.is_only_links { none } else { outline(line) })
}

// Whether `lines` has a run that looks like these when bare, but is marked differently at `asked`.
fn has_twin(before: [Outline], asked: Line, after: [Outline], lines: [Outline]) -> Bool {
  for at in before.size..lines.size - after.size {
    if lines[at].bare != asked.bare or lines[at].spelling == asked.spelling { continue }
    if not lines[at].has_marks { continue }
    if looks_the_same(lines[at - before.size..at], before)
        and looks_the_same(lines[at + 1..at + 1 + after.size], after) {
      return true
    }
  }

  false
}

fn looks_the_same(a: [Outline], b: [Outline]) -> Bool {
  a.map(line => line.bare) == b.map(line => line.bare)
}
