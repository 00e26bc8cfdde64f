// Her recipes, which are saved in this browser.
import page
import storage
import ../rules/collection { Collection }
import ../rules/lines { Line }
import ../rules/recipes { Recipe, put_back_in, samples, save_in, set_left_out_in }

live saved = storage.slot<List<Recipe>>("recipes", samples(), area: :unsent)

pub live recipes = @saved.value.map(recipe => recipe.brought_up_to_date())
pub live is_unreadable = @saved.is_unreadable
pub live collection = Collection.of(@recipes)
pub live missing_samples = samples().filter(sample => find(sample.id) is none)

pub fn find(id: Str) -> Recipe? { @recipes.first_where(recipe => recipe.id == id) }

// The collection as it would be with every line brought back.
pub fn whole_collection() -> Collection {
  if @recipes.all(recipe => recipe.left_out.is_empty()) { return @collection }
  Collection.of(@recipes.map(recipe => Recipe { ..recipe, left_out: [] }))
}

fn change<R: Owned>(apply: fn(edit List<Recipe>) -> R) -> R {
  @saved.change(all => {
    all = all.map(recipe => recipe.brought_up_to_date())
    apply(edit all)
  })
}

// Returns the id that it's saved under.
pub fn save(opened: Recipe, edited: Recipe) -> Text {
  spare_id = page.uuid()
  change(all => save_in(edit all, opened, edited, spare_id))
}

pub fn set_left_out(id: Str, line: Line, is_left_out: Bool) {
  text = line.canonical_text()
  change(all => set_left_out_in(edit all, id, text, is_left_out))
}

// Returns the recipe and where it was, for `put_back`. It's none if another tab got there first.
pub fn remove(id: Str) -> (Size, Recipe)? {
  change(all => {
    at = try all.find_where(recipe => recipe.id == id)
    some((at, all.remove(at)))
  })
}

pub fn put_back(at: Size, recipe: Recipe) {
  spare_id = page.uuid()
  change(all => put_back_in(edit all, at, recipe, spare_id))
}

pub fn restore_samples() {
  for sample in copy @missing_samples { put_back(@recipes.size, sample) }
}
