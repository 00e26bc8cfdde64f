import ./collection { Collection }
import ./reading { read_syllable }
import ./recipes { Recipe }
import ./syllable { Syllable }

pub fn word(text: Str) -> Syllable { read_syllable(text) else panic("not a syllable") }

// A collection of recipes with these texts, whose ids and titles are "1", "2" and so on.
pub fn collection_of(texts: [Str]) -> Collection {
  Collection.of(List.filled_by(texts.size, at => Recipe { id: "{at + 1}", title: "{at + 1}", text: texts[at] }))
}
