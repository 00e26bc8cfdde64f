// Finds where each word is, and which ones look alike when they're bare.
import ./dishes { Dish, Place, has_place }
import ./lines { Line }

// A word, and the lines that it can be asked in.
pub data Entry { key spelling: Text, places: List<Place> }

// The words that have the same bare letters.
pub type Family { pub readonly key bare: Text, pub readonly entries: List<Entry> }
  claim every i, one in @entries {
    every j, other in @entries { i == j or one.spelling != other.spelling }
  }
  claim every entry in @entries { not entry.places.is_empty() }

pub spec fn is_listed(families: Map<Text, Family>, bare: Str, spelling: Str, place: Place) -> Bool {
  families.get(bare) is some(family) and family.lists(spelling, place)
}

pub spec fn Family.lists(self, spelling: Str, place: Place) -> Bool {
  any entry in @entries { entry.spelling == spelling and entry.places.has(place) }
}

pub spec fn is_at(dishes: [Dish], place: Place, bare: Str, spelling: Str) -> Bool {
  has_place(dishes, place) and dishes[place.dish].lines[place.line].has_word(bare, spelling)
}

// Every word of the lines at these places, by its bare letters.
pub fn find_families(dishes: [Dish], places: [Place]) -> Map<Text, Family> {
  require every place in places { has_place(dishes, place) }
  claim every bare, family in result { family.bare == bare }
  claim every bare: Text, spelling: Text, place: Place {
    is_listed(result, bare, spelling, place)
      == (places.has(place) and is_at(dishes, place, bare, spelling))
  }

  var families = Map<Text, Family>()
  for at, place in places {
    invariant every bare: Text, spelling: Text, it: Place {
      is_listed(families, bare, spelling, it)
        == (places[..at].has(it) and is_at(dishes, it, bare, spelling))
    }

    list_words(edit families, dishes[place.dish].lines[place.line], place)
  }

  families
}

fn list_words(edit families: Map<Text, Family>, line: Line, place: Place) {
  proved require every bare, family in families { family.bare == bare }
  claim every bare, family in families { family.bare == bare }
  claim every bare: Text, spelling: Text, it: Place {
    is_listed(families, bare, spelling, it)
      == (is_listed(old families, bare, spelling, it)
        or (it == place and line.has_word(bare, spelling)))
  }

  for at, word in line.words {
    invariant every bare: Text, spelling: Text, it: Place {
      is_listed(families, bare, spelling, it)
        == (is_listed(old families, bare, spelling, it)
          or (it == place and any seen in line.words[..at] { seen.is_spelled(bare, spelling) }))
    }

    (bare, spelling) = word.heading() else continue
    families.get_or_insert(bare, Family { bare, entries: [] }).add(spelling, place)
  }
}

fn Family.add(edit self, spelling: Str, place: Place) {
  claim @bare == old @bare
  claim every other: Text, it: Place {
    @lists(other, it) == ((old self).lists(other, it) or (other == spelling and it == place))
  }

  at = @entries.find_where(entry => entry.spelling == spelling)
    else return @entries.push(Entry { spelling, places: [place] })

  if @entries[at].places.last() != place { @entries[at].places.push(place) }
}

pub fn drop_lone_words(edit families: Map<Text, Family>) {
  claim every bare, family in families {
    family.entries.size >= 2 and (old families).get(bare) == family
  }

  claim every bare: Text, one: Text, other: Text, here: Place, there: Place {
    if one != other
        and is_listed(old families, bare, one, here)
        and is_listed(old families, bare, other, there) {
      is_listed(families, bare, one, here)
    }
  }

  families.retain((_, family) => family.entries.size >= 2)
}
