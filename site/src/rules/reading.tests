import ./helpers { word }

// Each row has one vowel in all six tones, in the order of Tone.all.
const vowel_rows: List<Text> = [
  "aáàảãạ", "ăắằẳẵặ", "âấầẩẫậ", "eéèẻẽẹ", "êếềểễệ", "iíìỉĩị",
  "oóòỏõọ", "ôốồổỗộ", "ơớờởỡợ", "uúùủũụ", "ưứừửữự", "yýỳỷỹỵ",
]

test "every vowel reads the same in every encoding, in both cases" {
  for row in vowel_rows + vowel_rows.map(row => unicode.upper(row)) {
    vowels = row.char_list()
    for at, tone in Tone.all {
      composed = word("{vowels[at]}")
      expect composed.tone == tone and composed.written() == "{vowels[at]}"

      parts = unicode.nfd("{vowels[0]}")
      (base, shape) = (parts[..1], parts[1..])
      expect word("{base}{shape}{tone.accent}") == composed
      expect word("{base}{tone.accent}{shape}") == composed

      // Windows' Vietnamese keyboard types a shaped vowel, and then a combining tone.
      expect word("{vowels[0]}{tone.accent}") == composed
      expect word(unicode.nfc("{base}{tone.accent}") + shape) == composed
    }
  }
}

test "stand-ins and invisible characters read as the letters that they look like" {
  expect word("\u{d0}ường") == word("Đường")
  expect word("d\u{335}ường") == word("đường")
  expect word("ca\u{341}") == word("cá") and word("ca\u{340}") == word("cà")
  expect word("\u{1ce}n") == word("ăn")
  expect word("\u{feff}nư\u{200b}ớc") == word("nước")
  expect word("mı\u{300}") == word("mì") and word("vı\u{323}t") == word("vịt")
  expect word("ｃá") == word("cá")
  expect word("cá\u{301}") == word("cá")
}

test "a word that can't be one syllable isn't read as one" {
  for text in [
    "",
    "ml",
    "café",
    "jalapeño",
    "ña",
    "hóà",
    "hóá",
    "cá\u{300}",
    "ĕ",
    "â\u{306}n",
    "ü",
    "mı",
    "mı\u{302}",
    "\u{301}a",
    "汤",
    "ºC",
    "ᵒC",
    "ª",
  ] {
    expect read_syllable(text) is none
  }
}

test "whatever is read is written back as the same syllable" (text: Text) {
  if read_syllable(text) is some(syllable) { expect word(syllable.written()) == syllable }
}

// The d's, the long s, and the letters in other typefaces.
fn is_a_stand_in(c: Char) -> Bool {
  "đðɖĐÐƉſẛ".char_list().has(c)
    or c is '\u{2102}'..='\u{2149}' | '\u{ff21}'..='\u{ff5a}' | '\u{1d400}'..='\u{1d6a3}'
    or unicode.is_default_ignorable(c)
}

test "no other character in Unicode is drawn bare as anything but itself, less its accents" {
  set_time_limit(120s)
  var changed = ""
  for code in 0..=0x10ffff {
    c = Char.of(u32(code)) else continue
    read = read_syllable("a{c}") else continue
    kept = unicode.nfd("a{c}").char_list().filter(it => unicode.mark_category(it) is none)
    if read.stripped().written().char_list() != kept and not is_a_stand_in(c) {
      changed.push_char(c)
    }
  }

  expect changed == ""
}
