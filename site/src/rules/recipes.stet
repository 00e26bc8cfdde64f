// The recipes as they're saved. Their text is kept exactly as it was pasted.
import json { Json }

// `left_out` has the visible text of each line that she doesn't want to be drilled on.
pub data Recipe { key id: Text, title: Text, text: Text, left_out: List<Text> = [] }
pub Recipe is Json

// Which lines are left out makes no version of its own.
fn Recipe.is_same_version(self, other: Recipe) -> Bool {
  @id == other.id and @title == other.title and @text == other.text
}

// Leaves out the lines of one recipe that have this visible text, or brings them back.
pub fn set_left_out_in(edit all: List<Recipe>, id: Str, line: Text, is_left_out: Bool) {
  // No recipe's name or text changes, and the other recipes don't change at all.
  claim all.size == old all.size and every at, was in old all {
    all[at].is_same_version(was) and (was.id == id or all[at] == was)
  }

  // That line stands as she chose, and every other line as it did.
  claim every at, was in old all {
    every text: Text {
      all[at].left_out.has(text)
        == if was.id == id and text == line { is_left_out } else { was.left_out.has(text) }
    }
  }

  for edit recipe in all {
    if recipe.id != id { continue }
    recipe.left_out.retain(text => text != line)
    if is_left_out { recipe.left_out.push(line) }
  }
}

// Saves what she made of the recipe that she `opened`, and returns its id. If it's new, or the
// saved one has changed since, it goes first as a recipe of its own.
pub fn save_in(edit all: List<Recipe>, opened: Recipe, edited: Recipe, spare_id: Str) -> Text {
  claim all.has(Recipe { ..edited, id: result })

  // Nothing is written over but the very text that she was editing.
  claim every recipe in old all { recipe == opened or all.has(recipe) }

  at = all.find(opened) else return add_to(edit all, 0, edited, spare_id)
  all[at] = edited
  edited.id
}

// Adds the recipe unless it's there already, and returns its id. That's `spare_id` if another
// version of it has its own.
pub fn add_to(edit all: List<Recipe>, at: Size, recipe: Recipe, spare_id: Str) -> Text {
  claim all.has(Recipe { ..recipe, id: result })
  claim every other in old all { all.has(other) }

  if all.has(recipe) { return recipe.id }
  id: Text = if all.any(other => other.id == recipe.id) { spare_id } else { recipe.id }
  all.insert(min(at, all.size), Recipe { ..recipe, id })
  id
}

const sour_soup: Str = embed "../samples/canh-chua.txt"
const braised_pork: Str = embed "../samples/thit-kho.txt"
const dipping_sauce: Str = embed "../samples/nuoc-cham.txt"
const noodle_soup: Str = embed "../samples/pho-bo.txt"
const porridge: Str = embed "../samples/chao-ga.txt"
const banana_pudding: Str = embed "../samples/che-chuoi.txt"

pub fn samples() -> List<Recipe> {
  [
    sample("canh-chua", sour_soup),
    sample("thit-kho", braised_pork),
    sample("nuoc-cham", dipping_sauce),
    sample("pho-bo", noodle_soup),
    sample("chao-ga", porridge),
    sample("che-chuoi", banana_pudding),
  ]
}

// A sample's first line is its title.
fn sample(id: Str, file: Str) -> Recipe {
  (title, text) = file.cut('\n')
  Recipe { id, title, text: text else "" }
}
