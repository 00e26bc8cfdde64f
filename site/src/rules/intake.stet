// Says whether a pasted text can be practiced.
import unicode
import ./collection { dish_of, places_to_ask }
import ./passages { Dish, min_words_shown }
import ./recipes { Recipe }

pub type Intake = blank | unmarked | too_short | ready(asked: Size, unasked: Size)

// `others` are the rest of her recipes, since a line isn't asked if it could be taken for one of
// theirs. Lines that are `left_out` lower the count, but never stop a save.
pub fn intake_of(text: Str, others: [Dish] = [], left_out: [Text] = []) -> Intake {
  // "Too little" is only for too few words, whatever her other recipes have.
  spec whole = dish_of(Recipe { id: "", title: "", text })
  claim if result == :too_short {
    every at, line in whole.lines { not line.has_marks() or whole.words_in_reach(at) < 8 }
  }

  if unicode.trim(text).is_empty() { return :blank }
  var dishes = others + [dish_of(Recipe { id: "", title: "", text, left_out })]
  (lines, asked) = (dishes[others.size].lines, places_to_ask(dishes, others.size).size)
  if not lines.any(line => line.has_marks()) { return :unmarked }
  if asked == 0 {
    dishes[others.size].left_out.clear()
    if places_to_ask(dishes, others.size).is_empty() { return :too_short }
  }

  :ready(asked, lines.size - asked)
}

pub fn Intake.message(self) -> Text {
  match self {
    :blank => "Paste the recipe, with its marks."
    :unmarked => "There are no Vietnamese marks here, so there’s nothing to put back."
    :too_short => "That’s too little to recognize once it’s bare. A line needs {min_words_shown} words, counting those around it."
    :ready(asked, 0) => "{asked.with_noun("line", "lines")} to restore."
    :ready(asked, unasked) =>
      "{asked.with_noun("line", "lines")} to restore, and {unasked} that won’t be asked."
  }
}

expect intake_of(" \n\u{a0}") == :blank
expect intake_of("Phi toi cho thom roi do nuoc vao noi") == :unmarked
expect intake_of("Phở bò") == :too_short
expect intake_of("Phi tỏi cho thơm\n***\nĐổ nước vào nồi") == :ready(2, 1)
expect intake_of("Phi tỏi cho thơm\nĐổ nước vào nồi", left_out: ["Đổ nước vào nồi"]) == :ready(0, 2)
expect intake_of("Phở bò", left_out: ["Phở bò"]) == :too_short
