fn texts(text: Str) -> List<Text> { split_lines(text).map(line => line.text) }

test "blank lines are dropped, however lines end" {
  expect texts("  Muối \r\n\r\n\u{a0}\nTiêu\rỚt\u{2028}Tỏi") == ["Muối", "Tiêu", "Ớt", "Tỏi"]
}

test "a paragraph is cut into sentences" {
  expect texts("Rửa cá cho sạch. Thêm vào 1.5 lít nước! 2 phút sau tắt bếp.")
    == ["Rửa cá cho sạch.", "Thêm vào 1.5 lít nước!", "2 phút sau tắt bếp."]
}

test "a word or two stays with its sentence" {
  expect texts("Bước 1. Rửa cá cho sạch. Xong.") == ["Bước 1. Rửa cá cho sạch. Xong."]
}

test "a long sentence is cut at its last comma that fits" {
  first = "Phi tỏi cho thơm, đổ nước vào nồi, chờ sôi thì thả cá vào,"
  second = "nấu thêm năm phút rồi tắt bếp."
  expect texts("{first} {second}") == [first, second]
}

test "a long run with no punctuation is cut into even pieces" {
  expect split_lines("cá ".repeat(17)).map(line => line.word_count) == [8, 9]
  expect split_lines("cá ".repeat(40)).map(line => line.word_count) == [16, 12, 12]
}

test "lines are compared without their capitals, digits or punctuation" {
  line = split_lines("2. Hoà ĐƯỜNG, 50 ml")[0]
  expect (line.bare, line.spelling) == ("hoa duong ml", "hòa đường ml")
}

fn without_spaces(text: Str) -> List<Char> {
  text.char_list().filter(c => not c.is_space() and c != '\u{feff}')
}

table Scrap | text: Str {
  fish      | "cá"
  water     | "nu\u{31b}o\u{31b}\u{301}c"
  space     | " "
  comma     | ", "
  stop      | ". "
  number    | "1.5"
  bracket   | " ("
  newline   | "\n"
}

fn has_ink(c: Char) -> Bool {
  not c.is_space()
    and not unicode.is_default_ignorable(c)
    and unicode.category(c) != :control
    and c != '\u{2800}'
}

test "nothing but white space and blank lines is lost" (scraps: List<Scrap>, extra: Text) {
  text = scraps.map(scrap => scrap.text).join("").repeat(3) + extra
  written = unicode
    .split_where(text, c => c is '\n' | '\r' | '\u{2028}' | '\u{2029}')
    .filter(line => line.char_list().any(has_ink))
  expect without_spaces(texts(text).join("")) == without_spaces(written.join(""))
}

test "cutting a paragraph changes none of its words, and leaves at most 16 in a line" (
  scraps: List<Scrap>,
  extra: Text,
) {
  text = (scraps.map(scrap => scrap.text).join("") + extra).repeat(5)
  lines = split_lines(text)
  expect lines.all(line => line.words.size <= 16)
  expect spelled(lines.flat_map(line => line.words)) == spelled(split_words(text))
}

fn spelled(words: [Word]) -> List<Text> {
  words.filter(word => not word.text.is_empty()).map(word => word.spelling())
}

test "a byte order mark that's trimmed off a line doesn't change its last word" {
  expect spelled(split_lines("中\u{feff}")[0].words) == spelled(split_words("中\u{feff}"))
}

test "lines that look the same are compared the same" (extra: Text, at: u8) {
  chars = "Thêm 200 ml nước và pâté {extra}".char_list().map(c => "{c}")
  cut_at = Int(at) % (chars.size + 1)
  seen = Line.of(chars.join(""))
  for unseen in "\u{ad}\u{200b}\u{200d}\u{200e}\u{2060}\u{fe0f}\u{feff}".chars {
    line = Line.of("{chars[..cut_at].join("")}{unseen}{chars[cut_at..].join("")}")
    expect (line.bare, line.spelling) == (seen.bare, seen.spelling)
  }
}

test "a link ends a sentence only with its last character" {
  expect texts("Xem cách làm ở example.com/a?b=c;d rồi rửa cá cho sạch").size == 1
  expect texts("Xem cách làm ở example.com. 2 con cá là đủ")
    == ["Xem cách làm ở example.com.", "2 con cá là đủ"]
  expect texts("Xem cách làm ở example.com.\u{200b} 2 con cá là đủ").size == 2
}

test "sixteen words stay in one line, with any number of links" {
  expect split_lines("cá a.com/oc-nuong ".repeat(16)).map(line => line.word_count) == [16]
  expect split_lines("cá a.com/oc-nuong ".repeat(17)).map(line => line.word_count) == [8, 9]
}

test "a line's own text is cut into just that line" (scraps: List<Scrap>, extra: Text) {
  text = (scraps.map(scrap => scrap.text).join("") + extra).repeat(5)
  for line in split_lines(unicode.nfc(text)) {
    seen = line.canonical_text()
    expect split_lines(seen).map(it => it.canonical_text()) == [seen]
  }
}

test "a line of white space and any character that draws nothing is blank" {
  ranges = unicode.property_ranges("Default_Ignorable_Code_Point") else panic("no such property")
  var codes: List<Int> = [0, 0x1f, 0x7f, 0x2800]
  for range in ranges.chunks(2) {
    for code in range[0]..=range[1] { codes.push(code) }
  }

  for code in codes {
    c = Char.of(u32(code)) else panic("not a character")
    expect (code, texts("Muối\n{c}\n {c}\u{a0}{c}\nTiêu")) == (code, ["Muối", "Tiêu"])
  }
}
