// All that's worked out from the recipes: which lines can be asked, and which words look alike.
import unicode
import ./encodings { are_equivalent, equivalent_texts_compose_alike }
import ./lines { Line, split_lines }
import ./passages { Dish, Passage, Place, passage_at, reach_for }
import ./recipes { Recipe }
import ./syllable { Syllable }

// A word, and the lines that it can be asked in.
pub data Entry { key spelling: Text, places: List<Place> }

// Two or more words that have the same bare letters.
pub data Family { key bare: Text, entries: List<Entry> }

pub type Collection {
  pub readonly dishes: List<Dish>,

  // For each dish, the places of the lines that can be asked.
  pub readonly asked: List<List<Place>>,

  // By their bare letters.
  pub readonly families: Map<Text, Family>,
}

pub fn Collection.of(recipes: [Recipe]) -> Collection {
  dishes = recipes.map(dish_of)
  asked = List.filled_by(dishes.size, dish => places_to_ask(dishes, dish))
  families = find_families(dishes, asked.flat_map(places => places))
  Collection { dishes, asked, families }
}

// Many fonts draw combining accents badly, so the text is composed, which changes no letter.
pub fn dish_of(recipe: Recipe) -> Dish {
  Dish {
    id: recipe.id,
    title: Line.of(unicode.nfc(recipe.title)),
    lines: split_lines(unicode.nfc(recipe.text)),
  }
}

// However a recipe is encoded, it has the same lines, and so the same cards and lookalikes.
pub proof fn equivalent_recipes_make_one_dish(a: Recipe, b: Recipe) {
  require a.id == b.id and are_equivalent(a.title, b.title) and are_equivalent(a.text, b.text)

  claim dish_of(a) == dish_of(b)

  equivalent_texts_compose_alike(a.title, b.title)
  equivalent_texts_compose_alike(a.text, b.text)
}

// A line with no marks has nothing to restore, and may only be one that was typed in a hurry.
pub fn places_to_ask(dishes: [Dish], dish: Size) -> List<Place> {
  var places = List<Place>()
  for at, line in dishes[dish].lines {
    place = Place { dish, line: at }
    if line.has_marks() and reach_for(dishes, place) is not none { places.push(place) }
  }

  places
}

fn find_families(dishes: [Dish], places: [Place]) -> Map<Text, Family> {
  var families = Map<Text, Family>()
  for place in places {
    for word in dishes[place.dish].lines[place.line].words {
      syllable = word.syllable else continue
      bare = syllable.bare()
      families.get_or_insert(bare, Family { bare, entries: [] }).add(syllable.spelling(), place)
    }
  }

  families.retain((_, family) => family.entries.size >= 2)
  families
}

fn Family.add(edit self, spelling: Str, place: Place) {
  at = @entries.find_where(entry => entry.spelling == spelling)
    else return @entries.push(Entry { spelling, places: [place] })

  if @entries[at].places.last() != place { @entries[at].places.push(place) }
}

pub fn Collection.position_of(self, id: Str) -> Size? { @dishes.find_where(dish => dish.id == id) }

pub fn Collection.line_at(self, place: Place) -> read Line { @dishes[place.dish].lines[place.line] }

// `place` has to be one of those in `asked`.
pub fn Collection.passage(self, place: Place) -> Passage {
  passage_at(@dishes, place) else panic("this line can't be asked")
}

// The lines that a word is in. There are none unless it has a lookalike.
pub fn Collection.places_of(self, bare: Str, spelling: Str) -> List<Place> {
  family = @families.get(bare) else return []
  family.entries.first_where(entry => entry.spelling == spelling)?.places else []
}

pub fn Collection.is_lookalike(self, word: Syllable) -> Bool {
  family = @families.get(word.bare()) else return false
  spelling = word.spelling()
  family.entries.any(entry => entry.spelling == spelling)
}
