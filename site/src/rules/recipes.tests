import unicode

// A sentence is one word many times over, so its words are known wherever it's cut. One of more
// than 16 is always cut, and one of less than 3 never stands alone.
data Shape { size: u8, comma_at: u8, starts_paragraph: Bool }

fn sentence(word: Str, shape: Shape, least: Int = 1) -> Text {
  size = least + Int(shape.size) % 20
  words = List.filled_by(size, at => {
    cased = if at == 0 { unicode.upper(word) } else { Text(word) }
    if at == size - 1 { "{cased}." } else if at == shape.comma_at % 20 { "{cased}," } else { cased }
  })

  (if shape.starts_paragraph { "\n" } else { " " }) + words.join(" ")
}

// The sentences on each side of the one that she leaves out.
data Others { before: List<Shape>, after: List<Shape> }

fn text_with(middle: Str, others: Others, word: Str) -> Text {
  side = [others.before, others.after].map(
    shapes => shapes[..min(shapes.size, 3)].map(shape => sentence(word, shape)).join("")
  )
  "{side[0]}{middle}{side[1]}"
}

fn has_fish(text: Str) -> Bool { unicode.lower(text).contains("cá") }

fn without_fish(text: Str) -> Recipe {
  recipe = Recipe { id: "1", title: "1", text }
  Recipe {
    ..recipe,
    left_out: dish_of(recipe).lines.map(line => line.visible_text()).filter(line => has_fish(line)),
  }
}

fn edited(recipe: Recipe, text: Str) -> Recipe {
  var all = [recipe].map(it => it)
  _ = save_in(edit all, recipe, Recipe { ..recipe, text }, "2")
  all[0]
}

test "whatever she does to the other sentences, just the lines of hers are left out" (
  own: Shape,
  first: Others,
  second: Others,
  third: Others,
) {
  fish = sentence("cá", own, least: 3)
  var recipe = without_fish(text_with(fish, first, "gà"))
  for (others, word) in [(second, "bò"), (third, "dê")] {
    recipe = edited(recipe, text_with(fish, others, word))
    dish = dish_of(recipe)
    for line in dish.lines {
      expect (line.text, dish.leaves_out(line)) == (line.text, has_fish(line.text))
    }
  }
}
