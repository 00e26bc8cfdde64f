// Says whether a pasted text can be practiced.
import unicode
import ./collection { dish_of, places_to_ask }
import ./passages { Dish, min_words_shown }
import ./recipes { Recipe }

// `left_out` counts the lines that won't be asked.
pub type Intake = blank | unmarked | too_short | ready(asked: Size, left_out: Size)

// `others` are the rest of her recipes, since a line isn't asked if it could be taken for one of
// theirs.
pub fn intake_of(text: Str, others: [Dish] = []) -> Intake {
  if unicode.trim(text).is_empty() { return :blank }
  dishes = others + [dish_of(Recipe { id: "", title: "", text })]
  (lines, asked) = (dishes[others.size].lines, places_to_ask(dishes, others.size).size)
  if not lines.any(line => line.has_marks()) { return :unmarked }
  if asked == 0 { :too_short } else { :ready(asked, lines.size - asked) }
}

pub fn Intake.message(self) -> Text {
  match self {
    :blank => "Paste the recipe, with its marks."
    :unmarked => "There are no Vietnamese marks here, so there’s nothing to put back."
    :too_short => "That’s too little to recognize once it’s bare. A line needs {min_words_shown} words, counting those around it."
    :ready(asked, 0) => "{asked.with_noun("line", "lines")} to restore."
    :ready(asked, left_out) =>
      "{asked.with_noun("line", "lines")} to restore, and {left_out} that won’t be asked."
  }
}

expect intake_of(" \n\u{a0}") == :blank
expect intake_of("Phi toi cho thom roi do nuoc vao noi") == :unmarked
expect intake_of("Phở bò") == :too_short
expect intake_of("Phi tỏi cho thơm\n***\nĐổ nước vào nồi") == :ready(2, 1)
