import ./lines { Line, split_lines }
import ./passages { Dish }
import ./reading { read_syllable }
import ./syllable { Syllable }
import ./words { split_words }

pub fn word(text: Str) -> Syllable { read_syllable(text) else panic("not a syllable") }

// Dishes with these texts, whose ids and titles are "1", "2" and so on.
pub fn dishes_of(texts: [Str]) -> List<Dish> {
  List.filled_by(texts.size, at => Dish {
    id: "{at + 1}",
    title: Line.of(split_words("{at + 1}")),
    lines: split_lines(texts[at]),
  })
}
