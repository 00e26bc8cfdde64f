import ./reading { read_syllable }
import ./syllable { Syllable }

pub fn word(text: Str) -> Syllable { read_syllable(text) else panic("not a syllable") }
