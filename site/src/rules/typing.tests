import ./collection { Collection }
import ./helpers { all_syllables, collection_of, first_card, word }
import ./pairs { pairs_in }
import ./recipes { samples }

fn read(typed: Str, bare: Str) -> Text? { read_typed(typed, word(bare))?.written() }

test "a word is the same however it's typed" {
  for typed in [
    "đường", "ĐƯỜNG", "\u{d0}ường", "đươ\u{300}ng", "đuo\u{300}\u{31b}ngw", "dduowngf", "dduwowfng",
    "duongdwf", "ddwowngf", "DDUOWNGF", "d9u7o7ng2", "duong972", "đươngf",
  ] {
    expect read(typed, "duong") == some("đường")
  }

  expect read("xooong", "xoong") == some("xoong") and read("xoong", "xoong") == some("xoong")
  expect read("thuowr", "Thuo") == some("Thuở") and read("thuowng", "thuong") == some("thương")
}

test "the horn that she types for a u is put on it" {
  expect read("giwx", "giu") == some("giữ") and read("giwax", "giua") == some("giữa")
  expect read("thuwowr", "thuo") == some("thưở") and read("hu7o7", "huo") == some("hươ")
}

test "a tone stays on the letter that it was typed on" {
  expect read("hoà", "hoa") == some("hoà") and read("cuả", "cua") == some("cuả")
}

test "typed letters that the blank doesn't have aren't taken for marks" {
  for (typed, bare) in [
    ("cao", "ca"), ("c", "ca"), ("xong", "ong"), ("da", "a"), ("cañ", "can"), ("hóà", "hoa"),
  ] {
    expect read(typed, bare) is none
  }
}

test "the original's marks never get into the answer" {
  expect read("duong", "đường") == some("duong")
}

// Spells a syllable as a typist does, with each sign after its letter and the tone at the end.
fn keystrokes(syllable: Syllable, is_vni: Bool) -> Text {
  var keys = ""
  for letter in syllable.letters {
    sign = match letter.sign {
      :plain => ""
      :hat => if is_vni { "6" } else { "{letter.base}" }
      :breve => if is_vni { "8" } else { "w" }
      :horn => if is_vni { "7" } else { "w" }
      :bar => if is_vni { "9" } else { "d" }
    }

    keys.add("{letter.base}{sign}")
  }

  tone = Int(syllable.tone)
  if tone == 0 { keys } else if is_vni { "{keys}{tone}" } else { keys + "sfrxj"[tone - 1..tone] }
}

test "every line of the samples can be typed in every way" {
  collection = Collection.of(samples())
  for place in collection.asked.flat_map(places => places) {
    card = Card(:line, [collection.passage(place)])
    text = collection.line_at(place).text
    telex = card.answers().map(answer => keystrokes(answer.original, false)).join(" ")
    vni = card.answers().map(answer => keystrokes(answer.original, true)).join(" ")
    for way in [text, unicode.nfd(text), unicode.upper(text), telex, vni] {
      typed = fill(card, way)
      expect typed.stray is none and typed.filled == card.blanks.size and typed.card.is_right()
    }
  }
}

// All of the letters, and then VNI's keys, with one 7 for both horns of ươ.
fn keys_last(syllable: Syllable) -> Text {
  digits = keystrokes(syllable, true).char_list().filter(c => c.is_digit()).map(c => "{c}")
  syllable.bare() + digits.join("").replace("77", "7")
}

test "every syllable can be typed in Telex and in VNI" {
  var refused = List<Text>()
  for text in all_syllables() {
    original = word(text)
    telex = keystrokes(original, false)
    var ways: List<Text> = [telex, telex.replace("uw", "w"), keystrokes(original, true)]

    // One key after a final uo makes uơ, as it does on a real keyboard.
    if not original.with_tone(:level).written().ends_with("ươ") { ways.push(keys_last(original)) }
    for keys in ways {
      if read_typed(keys, original.stripped())?.written() != text { refused.push("{text}:{keys}") }
    }
  }

  expect refused == []
}

// The blanks of the line's card as they were filled, and then any stray.
fn reading(line: Str, text: Str, topic: Topic = :line) -> Text {
  typed = fill(first_card(collection_of(["{line}\n{next_line}"]), topic: topic), text)
  filled = typed.card.answers()[..typed.filled].map(answer => answer.given.written()).join(" ")
  if typed.stray is some(stray) { "{filled} ?{stray}" } else { filled }
}

// It has enough words for any line beside it to be asked.
const next_line = "Nấu năm phút rồi tắt bếp cho nguội bớt"
const beef = "Bỏ 200g thịt bò, 2 tbsp dầu"

test "what isn't asked for may be typed or left out" {
  expect reading(beef, "Bỏ 200g thịt bò, 2 Tbsp dầu.") == "Bỏ thịt bò dầu"
  expect reading(beef, " bỏ  thịt bò dầu") == "Bỏ thịt bò dầu"
  expect reading(beef, "bor bof", topic: :lookalikes("bo")) == "Bỏ bò"
  expect reading(beef, "bỏ 200g thitj bò 2 tbsp dầu", topic: :lookalikes("bo")) == "Bỏ bò"
}

test "reading stops at a word that's mistyped, skipped or extra" {
  expect reading(beef, "bỏ thịch bò dầu") == "Bỏ ?thịch"
  expect reading(beef, "bỏ bò dầu") == "Bỏ ?bò"
  expect reading(beef, "bỏ thịt bò dầu dầu") == "Bỏ thịt bò dầu ?dầu"
}

test "any text can be typed" (text: Text) { expect reading(beef, "bỏ {text}").starts_with("Bỏ") }

test "a line with digits among its letters can be typed as it was pasted" {
  for (line, syllables) in [
    ("B1: rửa cá", "rửa cá"),
    ("Hầm 1h30 cho mềm", "Hầm cho mềm"),
    ("Bước2: rửa cá", "Bước rửa cá"),
    ("Thêm 2muỗng3tỏi, cho1", "Thêm muỗng tỏi cho"),
    ("Cắt 2x3cm rồi rửa1\u{fe0f}\u{20e3}", "Cắt rồi rửa"),
    ("Nướng 180ºC", "Nướng"),
  ] {
    for text in [line, unicode.nfd(line), unicode.upper(line), syllables] {
      expect reading(line, text) == syllables
    }
  }
}

test "the recipe's number isn't a key, and may be left out" {
  for text in ["Buowcs2 ca1", "Buoc712 cas", "Bu7o71c2 cá", "Buoc71 cá"] {
    expect reading("Bước2 cá", text) == "Bước cá"
  }

  for text in ["Buoc711", "Buoc71", "Buowcs1"] { expect reading("Bước1", text) == "Bước" }

  expect reading("cơm1", "com71") == "cơm"
  expect reading("2muỗng3tỏi", "2muo6ng43to3i") == "muỗng tỏi"
  expect reading("Hầm 1h30.", "hầm 1h30") == "Hầm"
  expect reading("Nướng 180ºC", "nướng 180°C") == "Nướng"
}

test "a mistake beside a number is still her mistake" {
  expect reading("Bước2: rửa cá", "Buoc2: rửa ca") == "Buoc rửa ca"
  expect reading("cà2", "cá2") == "cá" and reading("cà2", "cas2") == "cá"
  expect reading("B1: rửa cá", "B1: rứa cà") == "rứa cà"
  expect reading("B1: rửa cá", "B1: ru7a3 d9a1") == "rửa ?d9a1"
}

test "the recipe's number doesn't supply a tone that she left off" {
  expect reading("Lần2: rửa cá", "Lân2: rửa cá") == "Lân rửa cá"
  expect reading("Bước1: rửa cá", "Buowc1: ruwar cas") == "Bươc rửa cá"
}

test "a number that's mistyped, or lacks its space, doesn't undo her marks" {
  for text in ["Bước2", "Buowcs2", "Bước6"] { expect reading("Bước 2", text) == "Bước" }
  expect reading("Bước2", "Bước3") == "Bước"
}

test "a key of VNI can still finish a word that was begun another way" {
  for text in ["nươc1", "nuowc1", "nuocs7"] { expect reading("nước", text) == "nước" }
}

test "no number after a word takes off a mark that she typed" {
  for text in ["Bước", "Lần", "cá", "thêm", "đo", "hoà"] {
    hers = word(text)
    for line in [Text(text), "{text}2", "{text} 2"] {
      card = first_card(collection_of(["{line}\n{next_line}"]))
      for number in 0..100 {
        typed = fill(card, "{text}{number}")
        if typed.stray is not none { continue }
        given = typed.card.blanks[0].answer.given
        expect hers.tone == :level or given.tone == hers.tone
        for at, letter in hers.letters {
          expect letter.sign == :plain or given.letters[at].sign == letter.sign
        }
      }
    }
  }
}

test "a word on show isn't taken for the keys of a blank, nor a blank's keys for that word" {
  expect reading("Rồi mix mì", "Rồi mix mì") == "Rồi mì"
  expect reading("1 box thịt bò", "1 box thitj bof", topic: :lookalikes("bo")) == "bò"
  expect reading("Rửa xoong rồi xông", "Rửa xoong rồi xông", topic: :lookalikes("xong")) == "xông"
  expect reading("Xong đổ vào xoong", "xoong", topic: :lookalikes("xoong")) == "xoong"
  expect reading("1 d đường", "d9uong72") == "đường"
}

test "a word on show is typed as it's seen" {
  expect reading("200 ml\u{200b} nước", "200 ml nước") == "nước"
  expect reading("200 𝐦𝐥 nước", "200 ml nước") == "nước"
}

test "an answer that only looks like a link is still read as her words" {
  for line in ["cá.Cơm nóng", "cá.Cơm nóng a.com"] {
    expect reading(line, "ca1.com7 nong1") == "cá Cơm nóng"
    expect reading(line, "cá.com nóng") == "cá Com nóng"
    expect reading(line, "cá cơm b.com nóng") == "cá Cơm ?b"
  }
}

test "a link's capitals and punctuation aren't held against her" {
  expect reading("Xem (example.com/oc), rồi ăn", "xem Example.com/oc rồi ăn") == "Xem rồi ăn"
}

// Bits of a recipe that are easy to take for keys, or to cut in the wrong place.
table Scrap | text: Str {
  beef      | "bò"
  drop      | "Bo\u{309}"
  bare      | "bo"
  box       | "box"
  pan       | "xoong"
  steam     | "xông"
  crossed   | "\u{d0}ổ"
  odd       | "cuả"
  letter    | "d"
  two       | "2"
  nine      | "9"
  degree    | "º"
  domain    | ".com"
  unseen    | "\u{200b}"
  accent    | "\u{301}"
  space     | " "
  spaces    | "  "
  stop      | ". "
  newline   | "\n"
}

test "every card of any recipe is right when it's typed as it was pasted" (
  scraps: List<Scrap>,
  extra: Text,
) {
  pasted = scraps.map(scrap => scrap.text).join("") + extra
  collection = collection_of(["Bỏ thịt vào nồi nấu năm phút nữa\n{pasted} bò {pasted}"])
  var cards = collection.asked[0].map(place => Card(:line, [collection.passage(place)]))
  for _, family in collection.families {
    cards.append(pairs_in(family).map(pair => pair.card(collection, scraps.size)))
  }

  for card in cards {
    text = card.passages.map(passage => passage.line.text).join(" ")
    for way in [text, unicode.nfd(text)] {
      typed = fill(card, way)
      expect typed.stray is none and typed.filled == card.blanks.size and typed.card.is_begun()
      expect typed.card.answers().all(answer => answer.given == answer.original)
    }
  }
}
