// A sentence is one word many times over, so its words are known wherever it's cut. One of more
// than 16 is always cut, and one of less than 3 never stands alone.
data Shape { size: u8, comma_at: u8, starts_paragraph: Bool }

fn sentence(word: Str, shape: Shape, least: Int = 1) -> Text {
  size = least + Int(shape.size) % 20
  words = List.filled_by(size, at => {
    cased = if at == 0 { unicode.upper(word) } else { Text(word) }
    if at == size - 1 { "{cased}." } else if at == shape.comma_at % 20 { "{cased}," } else { cased }
  })

  (if shape.starts_paragraph { "\n" } else { " " }) + words.join(" ")
}

// The sentences on each side of the one that she leaves out.
data Others { before: List<Shape>, after: List<Shape> }

fn text_with(middle: Str, others: Others, word: Str) -> Text {
  side = [others.before, others.after].map(
    shapes => shapes[..min(shapes.size, 3)].map(shape => sentence(word, shape)).join("")
  )
  "{side[0]}{middle}{side[1]}"
}

fn has_fish(text: Str) -> Bool { unicode.lower(text).contains("cá") }

fn without_fish(text: Str) -> Recipe {
  recipe = Recipe { id: "1", title: "1", text }
  Recipe {
    ..recipe,
    left_out: dish_of(recipe).lines
      .map(line => line.canonical_text())
      .filter(line => has_fish(line)),
  }
}

fn edited(recipe: Recipe, text: Str) -> Recipe {
  var all = [recipe].map(it => it)
  _ = save_in(edit all, recipe, Recipe { ..recipe, text }, "2")
  all[0]
}

test "whatever she does to the sentences around a left-out one, just its own lines stay out" (
  own: Shape,
  first: Others,
  second: Others,
  third: Others,
) {
  fish = sentence("cá", own, least: 3)
  var recipe = without_fish(text_with(fish, first, "gà"))
  for (others, word) in [(second, "bò"), (third, "dê")] {
    recipe = edited(recipe, text_with(fish, others, word))
    dish = dish_of(recipe)
    for line in dish.lines {
      expect (line.text, dish.leaves_out(line)) == (line.text, has_fish(line.text))
    }
  }
}

// The lines that are left out once the text `was` has become `now`.
fn out_after(was: Str, now: Str) -> List<Text> { edited(without_fish(was), now).left_out }

test "a left-out sentence with no stop stays out if another follows it, but not if it's lengthened" {
  for added in [" Ăn nóng.", ". ăn nóng"] {
    expect out_after("Cho cá vao", "Cho cá vao{added}") == ["Cho cá vao{added}"]
  }

  for added in [" nồi", ", ăn nóng", "o", "!", " 2"] {
    expect out_after("Cho cá vao", "Cho cá vao{added}") == []
  }
}

test "a left-out sentence stays out whatever happens to the stop, bullet or line break before it" {
  for (was, now) in [
    ("Đun cho sôi. Cho cá vao.", "Đun cho sôi Cho cá vao."),
    ("Đun cho sôi.\nCho cá vao.", "Đun cho sôi.Cho cá vao."),
    ("Bước 1. Cho cá vao.", "Bước 2. Cho cá vao."),
    ("1) Cho cá vao.", "2) Cho cá vao."),
    ("- Cho cá vao.", "- Xong. Cho cá vao."),
  ] {
    expect out_after(was, now) == [now]
  }
}

test "a left-out sentence is known by its letters, capitals, digits and punctuation, in any encoding" {
  was = "2 con cá, 1.5 lít nuoc."
  for (part, other) in [("nuoc", "nước"), ("con", "Con"), ("2", "12"), (",", ""), ("c.", "c!")] {
    expect out_after(was, "{was.replace(part, other)} Xong.") == []
  }

  expect out_after(was, unicode.nfd("{was.replace("con", "c\u{ad}on")} Xong.")) == ["{was} Xong."]
}

test "a sentence of three words keeps its line out, and neither numbers nor links are among them" {
  expect out_after("Kho cá tộ. Xong.", "Kho cá tộ. Hết.") == ["Kho cá tộ. Hết."]
  expect out_after("Kho 2 cá a.com. Xong.", "Kho 2 cá a.com. Hết.") == []
}

test "an unchanged line stands as it did, though it has a left-out sentence" {
  text = "Cho cá vao.\nCho cá vao. Xong."
  recipe = Recipe { id: "1", title: "1", text, left_out: ["Cho cá vao."] }
  expect edited(recipe, "{text}\nCho cá vao. Hết.").left_out == ["Cho cá vao.", "Cho cá vao. Hết."]
}

test "of a long sentence, just the part that she left out is kept out" {
  (start, end) =
    ("Phi tỏi cho thơm, đổ nước vào nồi, chờ cho sôi,", "tha cá vao nau them nam phut.")
  expect out_after("{start} {end}", "Xong. {start} {end} Hết.") == ["{end} Hết."]
}
