// The lines that a card shows: one that's asked, and enough around it to recognize it by.
import ./asking { count_words, min_words_shown, reach_for }
import ./dishes { Dish, Excerpt, Place, has_place }
import ./lines { Line }
import ./twins { has_one_answer, has_one_scattered_answer }
import ./words { starts_with_letter }

// A line with its surroundings. Only a Passage can be asked, and only this file can make one.
pub type Passage {
  pub readonly title: Line,
  pub readonly before: List<Line>,
  pub readonly line: Line,
  pub readonly after: List<Line>,
}
  claim count_words(@before) + @line.word_count + count_words(@after) >= min_words_shown

// The eight are words of the lines themselves. Numbers, punctuation, emoji and links aren't among
// them.
pub proof fn eight_words_are_shown(passage: Passage) {
  claim passage.before.sum(words_in) + words_in(passage.line) + passage.after.sum(words_in) >= 8
}

spec fn words_in(line: Line) -> Int { line.words.count(word => starts_with_letter(word.text)) }

// Returns none if the line is left out, or its surroundings are too few to recognize it by.
pub fn passage_at(dishes: [Dish], place: Place) -> Passage? {
  require has_place(dishes, place)
  spec own = dishes[place.dish].lines
  spec left_out = dishes[place.dish].left_out
  claim (result is none) == (reach_for(dishes, place) is none)

  // What's shown is the line that was asked for, with the lines that really are around it, less
  // those that are left out.
  claim if result is some(passage) and reach_for(dishes, place) is some(far) {
    passage.line == own[place.line]
      and passage.before
        == dishes[place.dish].less_left_out(own[max(0, place.line - far)..place.line])
      and passage.after == dishes[place.dish].less_left_out(
        own[place.line + 1..min(own.size, place.line + 1 + far)]
      )
  }

  // A line that's left out is neither asked nor shown.
  claim if result is some(passage) {
    not left_out.has(passage.line.canonical_text())
      and (every line in passage.before { not left_out.has(line.canonical_text()) })
      and (every line in passage.after { not left_out.has(line.canonical_text()) })
  }

  // Wherever else the collection has this passage's bare letters, the answer is the same. A line
  // with no marks has no answer.
  claim if result is some(passage) {
    every dish in dishes { has_one_answer(passage.excerpt(), dish.lines, :counted) }
  }

  // That's still so when the lines that are only links are taken out of both.
  claim if result is some(passage) {
    every dish in dishes { has_one_answer(passage.excerpt(), dish.lines, :ignored) }
  }

  // If the passage skips a line, the answer is the same however far apart its lines are found.
  claim if result is some(passage) {
    passage.excerpt().is_unbroken_in(own, place.line)
      or every dish in dishes { has_one_scattered_answer(passage.excerpt(), dish.lines) }
  }

  reach = try reach_for(dishes, place)
  dish = dishes[place.dish]
  Excerpt { before, asked, after } = take dish.excerpt(place.line, reach)
  Passage { title: dish.title, before, line: asked, after }
}

spec fn Passage.excerpt(self) -> Excerpt {
  Excerpt { before: @before, asked: @line, after: @after }
}
