// Says whether a pasted text can be practiced.
import ./asking { has_words_for, min_words_shown, reason_for, words_in_reach }
import ./collection { places_to_ask }
import ./dishes { Dish, Place }
import ./invisible { looks_blank }
import ./recipes { Recipe, dish_of }

pub type Intake =
  | blank
  | unmarked
  | too_short
  | ready(asked: Size, unasked: Size, alike: List<Likeness>)

// The lines that aren't asked because they look like lines of one `recipe`.
pub data Likeness { recipe: Text, lines: List<Text> }

// `others` are the rest of her recipes, since a line isn't asked if it could be taken for one of
// theirs. Such lines, and those that are `left_out`, lower the count but never stop a save.
pub fn intake_of(text: Str, others: [Dish] = [], left_out: [Text] = []) -> Intake {
  // "Too little" is only for too few words, whatever her other recipes have.
  spec whole = dish_of(Recipe { id: "", title: "", text })
  claim if result == :too_short { has_too_few_words(whole) }
  claim if result is :ready(..) { not has_too_few_words(whole) }

  if looks_blank(text) { return :blank }
  draft = dish_of(Recipe { id: "", title: "", text })
  if not draft.lines.any(line => line.has_marks()) { return :unmarked }
  if is_too_short(draft) { return :too_short }
  dishes = others + [Dish { ..draft, left_out }]
  asked = places_to_ask(dishes, others.size)

  var alike = Map<Size, Likeness>()
  for at, line in dishes[others.size].lines {
    place = Place { dish: others.size, line: at }
    if not asked.has(place) and reason_for(dishes, place) is :looks_like(dish) {
      recipe = others.get(dish)?.title.text else "this recipe"
      alike.get_or_insert(dish, Likeness { recipe, lines: [] }).lines.push(line.text)
    }
  }

  :ready(asked.size, dishes[others.size].lines.size - asked.size, alike.values())
}

spec fn has_too_few_words(dish: Dish) -> Bool {
  every at, line in dish.lines { not line.has_marks() or words_in_reach(dish, at) < 8 }
}

fn is_too_short(dish: Dish) -> Bool {
  claim result == has_too_few_words(dish)

  for at, line in dish.lines {
    if line.has_marks() and has_words_for(dish, at) { return false }
  }

  true
}

pub fn Intake.message(self) -> Text {
  match self {
    :blank => "Paste the recipe, with its marks."
    :unmarked => "There are no Vietnamese marks here, so there’s nothing to put back."
    :too_short => "That’s too little to recognize once it’s bare. A line needs {min_words_shown} words, counting those around it."
    :ready(asked, 0, _) => "{asked.with_noun("line", "lines")} to restore."
    :ready(asked, unasked, alike) =>
      "{asked.with_noun("line", "lines")} to restore, and {unasked} that won’t be asked."
        + alike.map(likeness => " {likeness.message()}").join("")
  }
}

fn Likeness.message(self) -> Text {
  first = "“{@lines[0]}” looks like a line in {@recipe}."
  match @lines.size {
    1 => first
    2 => "{first} So does 1 more."
    else => "{first} So do {@lines.size - 1} more."
  }
}

expect intake_of(" \n\u{a0}") == :blank and intake_of("\u{200b}\n\u{3164}") == :blank
expect intake_of("Phi toi cho thom roi do nuoc vao noi") == :unmarked
expect intake_of("Phở bò") == :too_short
expect intake_of("Phi tỏi cho thơm\n***\nĐổ nước vào nồi") == :ready(2, 1, [])

expect intake_of("Phi tỏi cho thơm\nĐổ nước vào nồi", left_out: ["Đổ nước vào nồi"])
  == :ready(0, 2, [])

expect intake_of("Phở bò", left_out: ["Phở bò"]) == :too_short
