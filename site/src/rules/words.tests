import ./helpers { all_syllables }

fn syllables(text: Str) -> List<Text> {
  split_words(text).filter_map(word => word.syllable?.written())
}

test "numbers and punctuation stay with the word that they touch" {
  wholes = split_words("- 500g thịt (ba chỉ), 2muỗng tỏi/ớt.").map(word => word.whole())
  expect wholes == ["- 500g ", "thịt ", "(ba ", "chỉ), ", "2muỗng ", "tỏi/", "ớt."]
}

test "units and foreign words aren't syllables, but a family's own spelling is" {
  expect syllables("200 ml fish sauce, jalapeño, bỏ dzô cho ngon") == ["bỏ", "dzô", "cho", "ngon"]
}

test "a combining accent doesn't end a word" {
  expect syllables(unicode.nfd("Nước mắm")) == ["Nước", "mắm"]
}

test "a character that can't be seen doesn't end a word" {
  for unseen in "\u{ad}\u{200b}\u{200c}\u{200d}\u{200e}\u{2060}\u{feff}".chars {
    expect syllables("nư{unseen}ớc mắm") == ["nước", "mắm"]
  }
}

test "text with no letters is kept" { expect split_words("*** 12") == [Word { before: "*** 12" }] }

test "an emoji isn't a word" {
  expect split_words("✔\u{fe0f} 1\u{fe0f}\u{20e3}Rửa cá").map(word => word.text) == ["Rửa", "cá"]
}

test "a degree sign isn't a letter, however it's written" {
  expect syllables("Nướng 180°C, 180ºC, 180º hay 180ᵒC") == ["Nướng", "hay"]
  expect split_words("180º") == [Word { before: "180º" }]
}

test "an invisible filler parts two words, and isn't one itself" {
  expect split_words("\u{3164} cá\u{3164}kho").map(word => word.text) == ["cá", "kho"]
}

test "the words of any text join up to that text" (text: Text) {
  expect split_words("{text} cá {text}").map(word => word.whole()).join("") == "{text} cá {text}"
}

test "every syllable is asked, with or without marks" {
  for text in all_syllables() { expect syllables("({text})") == [text] }
}

test "an English word isn't asked if no syllable has its vowels" {
  expect syllables("Ướp meat với soy sauce, nấu soup") == ["Ướp", "với", "nấu"]
}

test "a word with no marks is asked just when some syllable has its vowels" {
  real = Set.of(all_syllables().map(text => split_words(text)[0].bare()))
  for first in "aeiouy".chars {
    for second in ["", "a", "e", "i", "o", "u", "y"] {
      for third in ["", "a", "e", "i", "o", "u", "y"] {
        start = "t{first}{second}{third}"
        is_real = ["", "n", "ng"].any(end => real.has(start + end))
        expect (start, syllables(start).size == 1) == (start, is_real)
      }
    }
  }
}

test "a word with no marks is asked just when its capitals are a word's" {
  expect syllables("an An AN aN cho Cho CHO CHo cHo chO cHO ChO")
    == ["an", "An", "AN", "cho", "Cho", "CHO", "CHo"]
}
