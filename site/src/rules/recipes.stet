// The recipes as they're saved. Their text is kept exactly as it was pasted.
import json { Json }

pub data Recipe { key id: Text, title: Text, text: Text }
pub Recipe is Json

// Saves what she made of the recipe that she `opened`. A new one goes first, ahead of the samples.
pub fn save_in(edit all: List<Recipe>, opened: Recipe, edited: Recipe) {
  claim all.has(edited)

  // Nothing is written over but the very text that she was editing.
  claim every recipe in old all { recipe == opened or all.has(recipe) }

  match all.find_where(other => other.id == opened.id) {
    some(at) => all[at] = edited
    none => all.insert(0, edited)
  }
}

const sour_soup: Str = embed "../samples/canh-chua.txt"
const braised_pork: Str = embed "../samples/thit-kho.txt"
const dipping_sauce: Str = embed "../samples/nuoc-cham.txt"
const noodle_soup: Str = embed "../samples/pho-bo.txt"
const porridge: Str = embed "../samples/chao-ga.txt"
const banana_pudding: Str = embed "../samples/che-chuoi.txt"

pub fn samples() -> List<Recipe> {
  [
    sample("canh-chua", sour_soup),
    sample("thit-kho", braised_pork),
    sample("nuoc-cham", dipping_sauce),
    sample("pho-bo", noodle_soup),
    sample("chao-ga", porridge),
    sample("che-chuoi", banana_pudding),
  ]
}

// A sample's first line is its title.
fn sample(id: Str, file: Str) -> Recipe {
  (title, text) = file.cut('\n')
  Recipe { id, title, text: text else "" }
}
