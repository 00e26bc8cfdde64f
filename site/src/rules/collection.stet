// All that's worked out from the recipes: which lines can be asked, and which words look alike.
import ./asking { Reason, reach_for, reason_for }
import ./dishes { Dish, Place, has_place }
import ./families { Family, drop_lone_words, index_words, is_at, is_listed }
import ./lines { Line }
import ./passages { Passage, passage_at }
import ./recipes { Recipe, dish_of }
import ./syllable { Syllable, Term }

pub type Collection {
  pub readonly dishes: List<Dish>,

  // For each dish, the places of the lines that can be asked.
  pub readonly asked: List<List<Place>>,

  // The words of those lines, by their bare letters.
  vocabulary: Map<Text, Family>,

  // The same, less the words that have no lookalike.
  pub readonly families: Map<Text, Family>,
}
  claim @asked.size == @dishes.size
  claim every dish, places in @asked {
    every place: Place {
      places.has(place) == (place.dish == dish and can_ask(@dishes, place))
    }
  }

  claim every term: Term, place: Place {
    is_listed(@vocabulary, term, place) == is_asked_in(@dishes, place, term)
  }

  claim every bare, family in @families { family.bare == bare and family.entries.size >= 2 }

  // A word is only listed under lines that have it, and that can be asked.
  claim every term: Term, place: Place {
    if is_listed(@families, term, place) { is_asked_in(@dishes, place, term) }
  }

  // No lookalike is missed, in any line that can be asked.
  claim every one: Term, other: Term, here: Place, there: Place {
    if one.bare == other.bare
        and one.spelling != other.spelling
        and is_asked_in(@dishes, here, one)
        and is_asked_in(@dishes, there, other) {
      is_listed(@families, one, here)
    }
  }

pub spec fn can_ask(dishes: [Dish], place: Place) -> Bool {
  has_place(dishes, place)
    and dishes[place.dish].lines[place.line].has_marks()
    and reach_for(dishes, place) is not none
}

pub spec fn is_asked_in(dishes: [Dish], place: Place, term: Term) -> Bool {
  can_ask(dishes, place) and is_at(dishes, place, term)
}

pub fn Collection.of(recipes: [Recipe]) -> Collection {
  claim result.dishes == recipes.map(dish_of)

  dishes = recipes.map(dish_of)
  asked = List.filled_by(dishes.size, dish => places_to_ask(dishes, dish))
  all_asked = asked.flat_map(places => places)
  prove every place: Place {
    if can_ask(dishes, place) { asked[place.dish].has(place) and all_asked.has(place) }
  }

  prove every place in all_asked { can_ask(dishes, place) }
  vocabulary = index_words(dishes, all_asked)
  var families = copy vocabulary
  drop_lone_words(edit families)
  Collection { dishes, asked, vocabulary, families }
}

// The counts, the lookalikes and the review's words all come from the lines that can be asked.
pub proof fn a_left_out_line_is_not_asked(recipes: [Recipe], place: Place) {
  spec dishes = recipes.map(dish_of)

  claim if can_ask(dishes, place) {
    not recipes[place.dish].left_out.has(dishes[place.dish].lines[place.line].canonical_text())
  }
}

// A line with no marks has nothing to restore, and may only be one that was typed in a hurry.
pub fn places_to_ask(dishes: [Dish], dish: Size) -> List<Place> {
  require dish < dishes.size
  claim every place: Place {
    result.has(place) == (place.dish == dish and can_ask(dishes, place))
  }

  var places = List<Place>()
  for at, line in dishes[dish].lines {
    invariant every it: Place {
      places.has(it) == (it.dish == dish and it.line < at and can_ask(dishes, it))
    }

    place = Place { dish, line: at }
    if line.has_marks() and reach_for(dishes, place) is not none { places.push(place) }
  }

  places
}

pub fn Collection.position_of(self, id: Str) -> Size? { @dishes.find_where(dish => dish.id == id) }

pub fn Collection.line_at(self, place: Place) -> read Line { @dishes[place.dish].lines[place.line] }

pub fn Collection.passage(self, place: Place) -> Passage {
  proved require can_ask(@dishes, place)
  claim passage_at(@dishes, place) == result and result.line == @line_at(place)

  passage_at(@dishes, place) else panic("this line can't be asked")
}

// Why the line isn't asked, or none if it is.
pub fn Collection.reason(self, place: Place) -> Reason? {
  require has_place(@dishes, place)
  claim (result is none) == can_ask(@dishes, place)

  if @asked[place.dish].has(place) { none } else { reason_for(@dishes, place) }
}

// The lines that have the word and can be asked, whether or not it has a lookalike.
pub fn Collection.places_of(self, term: Term) -> [Place] {
  claim every place: Place { result.has(place) == is_asked_in(@dishes, place, term) }

  // The proof of Pair.places needs this form too, since is_asked_in isn't known to return.
  claim every place: Place { result.has(place) == is_listed(@vocabulary, term, place) }

  family = @vocabulary.get(term.bare) else return []
  at = family.entries.find_where(entry => entry.spelling == term.spelling) else return []
  family.entries[at].places
}

pub fn Collection.has(self, term: Term) -> Bool {
  claim every place: Place {
    if is_asked_in(@dishes, place, term) { result }
  }

  claim if result { is_asked_in(@dishes, @places_of(term)[0], term) }

  not @places_of(term).is_empty()
}

pub fn Collection.is_lookalike(self, word: Syllable) -> Bool {
  family = @families.get(word.bare()) else return false
  spelling = word.spelling()
  family.entries.any(entry => entry.spelling == spelling)
}
