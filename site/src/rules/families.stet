// Finds where each word is, and which ones look alike when they're bare.
import ./dishes { Dish, Place, has_place }
import ./lines { Line }
import ./syllable { Term }

// One of a family's words, and the lines that it can be asked in.
pub data Entry { key spelling: Text, places: List<Place> }

// The words that have the same bare letters. If there are several, they're lookalikes.
pub type Family { pub readonly key bare: Text, pub readonly entries: List<Entry> }
  claim every i, one in @entries {
    every j, other in @entries { i == j or one.spelling != other.spelling }
  }
  claim every entry in @entries { not entry.places.is_empty() }

pub fn Family.terms(self) -> List<Term> {
  @entries.map(entry => Term { bare: @bare, spelling: entry.spelling })
}

pub spec fn is_listed(families: Map<Text, Family>, term: Term, place: Place) -> Bool {
  families.get(term.bare) is some(family) and family.lists(term.spelling, place)
}

pub spec fn Family.lists(self, spelling: Str, place: Place) -> Bool {
  any entry in @entries { entry.spelling == spelling and entry.places.has(place) }
}

pub spec fn is_at(dishes: [Dish], place: Place, term: Term) -> Bool {
  has_place(dishes, place) and dishes[place.dish].lines[place.line].has_word(term)
}

// Every word of the lines at these places, by its bare letters, whether or not it has a lookalike.
pub fn index_words(dishes: [Dish], places: [Place]) -> Map<Text, Family> {
  require every place in places { has_place(dishes, place) }
  claim every bare, family in result { family.bare == bare }
  claim every term: Term, place: Place {
    is_listed(result, term, place) == (places.has(place) and is_at(dishes, place, term))
  }

  var families = Map<Text, Family>()
  for place in places {
    list_words(edit families, dishes[place.dish].lines[place.line], place)
  }

  families
}

fn list_words(edit families: Map<Text, Family>, line: Line, place: Place) {
  proved require every bare, family in families { family.bare == bare }
  claim every bare, family in families { family.bare == bare }
  claim every term: Term, it: Place {
    is_listed(families, term, it)
      == (is_listed(old families, term, it) or (it == place and line.has_word(term)))
  }

  for at, word in line.words {
    invariant every term: Term, it: Place {
      is_listed(families, term, it)
        == (is_listed(old families, term, it)
          or (it == place and any seen in line.words[..at] { seen.term() == term }))
    }

    found = word.term() else continue
    edit family = families.get_or_insert(found.bare, Family { bare: found.bare, entries: [] })
    family.add(found.spelling, place)
  }
}

fn Family.add(edit self, spelling: Str, place: Place) {
  claim @bare == old @bare
  claim every other: Text, it: Place {
    @lists(other, it) == ((old self).lists(other, it) or (other == spelling and it == place))
  }

  at = @entries.find_where(entry => entry.spelling == spelling)
    else return @entries.push(Entry { spelling, places: [place] })

  if @entries[at].places.last() != place { @entries[at].places.push(place) }
}

pub fn drop_lone_words(edit families: Map<Text, Family>) {
  claim every bare, family in families {
    family.entries.size >= 2 and (old families).get(bare) == family
  }

  claim every one: Term, other: Term, here: Place, there: Place {
    if one.bare == other.bare
        and one.spelling != other.spelling
        and is_listed(old families, one, here)
        and is_listed(old families, other, there) {
      is_listed(families, one, here)
    }
  }

  families.retain((_, family) => family.entries.size >= 2)
}
