// Her recipes, which are saved in this browser.
import storage
import ../rules/collection { Collection }
import ../rules/recipes { Recipe, samples }

live saved = storage.slot<List<Recipe>>("recipes", samples(), area: :unsent)

pub live recipes = @saved.value
pub live collection = Collection.of(@recipes)
