// The recipes as they're saved. Their text is kept exactly as it was pasted.
import json { Json }
import unicode
import ./dishes { Dish }
import ./encodings { are_equivalent, equivalent_texts_compose_alike }
import ./lines { Line, split_lines }
import ./sentences { lines_keeping }

// `left_out` has the canonical text of each line that she doesn't want to be drilled on.
pub data Recipe { key id: Text, title: Text, text: Text, left_out: List<Text> = [] }
pub Recipe is Json

// A choice may have been saved when the page read or cut its line differently, as with a dotless i.
// So it's read afresh, as its line is.
pub fn Recipe.brought_up_to_date(self) -> Recipe {
  lines = @left_out.flat_map(text => split_lines(text))
  Recipe { ..self, left_out: lines.map(line => line.canonical_text()) }
}

// Many fonts draw combining accents badly, so the text is composed, which changes no letter.
pub fn dish_of(recipe: Recipe) -> Dish {
  Dish {
    id: recipe.id,
    title: Line.of(unicode.nfc(recipe.title)),
    lines: split_lines(unicode.nfc(recipe.text)),
    left_out: recipe.left_out,
  }
}

// However a recipe is encoded, it has the same lines, and so the same cards and lookalikes.
pub proof fn equivalent_recipes_make_one_dish(a: Recipe, b: Recipe) {
  require a.id == b.id and are_equivalent(a.title, b.title) and are_equivalent(a.text, b.text)
  require a.left_out == b.left_out

  claim dish_of(a) == dish_of(b)

  // Both the title and the text are composed before anything is read from them.
  equivalent_texts_compose_alike(a.title, b.title)
  equivalent_texts_compose_alike(a.text, b.text)
}

// Which lines are left out makes no version of its own.
fn Recipe.is_same_version(self, other: Recipe) -> Bool {
  @id == other.id and @title == other.title and @text == other.text
}

// Leaves out the lines of one recipe that have this canonical text, or brings them back.
pub fn set_left_out_in(edit all: List<Recipe>, id: Str, line: Text, is_left_out: Bool) {
  // No recipe's name or text changes, and the other recipes don't change at all.
  claim all.size == old all.size and every at, was in old all {
    all[at].is_same_version(was) and (was.id == id or all[at] == was)
  }

  // That line stands as she chose, and every other line as it did.
  claim every at, was in old all {
    every text: Text {
      all[at].left_out.has(text)
        == if was.id == id and text == line { is_left_out } else { was.left_out.has(text) }
    }
  }

  for edit recipe in all {
    if recipe.id != id { continue }
    recipe.left_out.retain(text => text != line)
    if is_left_out { recipe.left_out.push(line) }
  }
}

// Saves what she made of the recipe that she `opened`, and returns its id. If it's new, or the
// saved one has been edited since, it goes first as a recipe of its own.
pub fn save_in(edit all: List<Recipe>, opened: Recipe, edited: Recipe, spare_id: Str) -> Text {
  claim any recipe in all { recipe.is_same_version(Recipe { ..edited, id: result }) }

  // Nothing is written over but the very text that she was editing.
  claim every recipe in old all { recipe.is_same_version(opened) or all.has(recipe) }

  // The choices that last are the saved ones, since another tab may have made them.
  claim if (old all).find_where(recipe => recipe.is_same_version(opened)) is some(at) {
    every text: Text {
      all[at].left_out.has(text) == (old all)[at].keeps_out(text, edited)
    }
  }

  saved = Recipe { ..edited, left_out: left_out_once_saved(all, opened, edited) }
  at = all.find_where(recipe => recipe.is_same_version(opened))
    else return add_to(edit all, 0, saved, spare_id)

  all[at] = saved
  edited.id
}

// The lines of `edited` that a save would leave out. The editor counts by these too.
pub fn left_out_once_saved(all: [Recipe], opened: Recipe, edited: Recipe) -> List<Text> {
  at = all.find_where(recipe => recipe.is_same_version(opened))
    else return opened.left_out_in(edited)

  all[at].left_out_in(edited)
}

// A line that's gone is forgotten, so it isn't left out if she types it again.
fn Recipe.left_out_in(self, edited: Recipe) -> List<Text> {
  claim every text: Text { result.has(text) == @keeps_out(text, edited) }

  if @left_out.is_empty() { return [] }
  (before, after) = (@line_texts(), edited.line_texts())
  keeping = lines_keeping(@text, @left_out, edited.text).filter(text => not before.has(text))
  after.filter(text => @left_out.has(text) or keeping.has(text))
}

// An unchanged line stands as it did, and any other is left out if it keeps a left-out sentence.
spec fn Recipe.keeps_out(self, text: Text, edited: Recipe) -> Bool {
  edited.has_line(text)
    and (@left_out.has(text)
      or (not @has_line(text)
        and not @left_out.is_empty()
        and lines_keeping(@text, @left_out, edited.text).has(text)))
}

fn Recipe.line_texts(self) -> List<Text> { dish_of(self).lines.map(line => line.canonical_text()) }

spec fn Recipe.has_line(self, text: Text) -> Bool {
  any line in dish_of(self).lines { line.canonical_text() == text }
}

// Undoes a deletion. If the recipe is back already, as a sample can be, that one gets her choices.
pub fn put_back_in(edit all: List<Recipe>, at: Size, recipe: Recipe, spare_id: Str) {
  claim any it in all {
    it.keeps(recipe) or it.keeps(Recipe { ..recipe, id: spare_id })
  }

  claim every other in old all {
    all.has(other) or other.is_same_version(recipe) and any it in all { it.keeps(other) }
  }

  if all.find_where(other => other.is_same_version(recipe)) is some(found) {
    all[found].left_out += recipe.left_out.filter(text => not all[found].left_out.has(text))
  } else {
    _ = add_to(edit all, at, recipe, spare_id)
  }
}

spec fn Recipe.keeps(self, other: Recipe) -> Bool {
  @is_same_version(other) and every text in other.left_out { @left_out.has(text) }
}

// Adds the recipe unless that version is there already, and returns its id. That's `spare_id` if
// another version of it has its own.
fn add_to(edit all: List<Recipe>, at: Size, recipe: Recipe, spare_id: Str) -> Text {
  claim all.has(Recipe { ..recipe, id: result })
    or result == recipe.id and any other in old all { other.is_same_version(recipe) }
  claim every other in old all { all.has(other) }

  if all.any(other => other.is_same_version(recipe)) { return recipe.id }
  id: Text = if all.any(other => other.id == recipe.id) { spare_id } else { recipe.id }
  all.insert(min(at, all.size), Recipe { ..recipe, id })
  id
}

const sour_soup: Str = embed "../samples/canh-chua.txt"
const braised_pork: Str = embed "../samples/thit-kho.txt"
const dipping_sauce: Str = embed "../samples/nuoc-cham.txt"
const noodle_soup: Str = embed "../samples/pho-bo.txt"
const porridge: Str = embed "../samples/chao-ga.txt"
const banana_pudding: Str = embed "../samples/che-chuoi.txt"

pub fn samples() -> List<Recipe> {
  [
    sample("canh-chua", sour_soup),
    sample("thit-kho", braised_pork),
    sample("nuoc-cham", dipping_sauce),
    sample("pho-bo", noodle_soup),
    sample("chao-ga", porridge),
    sample("che-chuoi", banana_pudding),
  ]
}

// A sample's first line is its title.
fn sample(id: Str, file: Str) -> Recipe {
  (title, text) = file.cut('\n')
  Recipe { id, title, text: text else "" }
}
