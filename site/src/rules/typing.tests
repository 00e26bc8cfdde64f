import ./cards { Topic }
import ./collection { Collection }
import ./helpers { collection_of, word }
import ./recipes { samples }

fn read(typed: Str, bare: Str) -> Text? { read_typed(typed, word(bare))?.written() }

test "a word is the same however it's typed" {
  for typed in [
    "đường", "ĐƯỜNG", "\u{d0}ường", "đươ\u{300}ng", "đuo\u{300}\u{31b}ngw", "dduowngf", "dduwowfng",
    "duongdwf", "ddwowngf", "DDUOWNGF", "d9u7o7ng2", "duong972", "đươngf",
  ] {
    expect read(typed, "duong") == some("đường")
  }

  expect read("xooong", "xoong") == some("xoong") and read("xoong", "xoong") == some("xoong")
  expect read("thuowr", "Thuo") == some("Thuở") and read("thuowng", "thuong") == some("thương")
}

test "a tone stays on the letter that it was typed on" {
  expect read("hoà", "hoa") == some("hoà") and read("cuả", "cua") == some("cuả")
}

test "other letters aren't taken for marks" {
  for (typed, bare) in [
    ("cao", "ca"), ("c", "ca"), ("xong", "ong"), ("da", "a"), ("cañ", "can"), ("hóà", "hoa"),
  ] {
    expect read(typed, bare) is none
  }
}

test "the original's marks never get into the answer" {
  expect read("duong", "đường") == some("duong")
}

// Spells a syllable as a typist does, with each sign after its letter and the tone at the end.
fn keystrokes(syllable: Syllable, is_vni: Bool) -> Text {
  var keys = ""
  for letter in syllable.letters {
    sign = match letter.sign {
      :plain => ""
      :hat => if is_vni { "6" } else { "{letter.base}" }
      :breve => if is_vni { "8" } else { "w" }
      :horn => if is_vni { "7" } else { "w" }
      :bar => if is_vni { "9" } else { "d" }
    }

    keys.add("{letter.base}{sign}")
  }

  tone = Int(syllable.tone)
  if tone == 0 { keys } else if is_vni { "{keys}{tone}" } else { keys + "sfrxj"[tone - 1..tone] }
}

test "every line of the samples can be typed in every way" {
  collection = Collection.of(samples())
  for place in collection.asked.flat_map(places => places) {
    card = Card(:line, [collection.passage(place)])
    text = collection.line_at(place).text
    telex = card.answers().map(answer => keystrokes(answer.original, false)).join(" ")
    vni = card.answers().map(answer => keystrokes(answer.original, true)).join(" ")
    for way in [text, unicode.nfd(text), unicode.upper(text), telex, vni] {
      typed = fill(card, way)
      expect typed.stray is none and typed.filled == card.blanks.size and typed.card.is_right()
    }
  }
}

fn typed_into(topic: Topic, text: Str) -> (Size, Text?) {
  collection = collection_of(["Bỏ 200g thịt bò, 2 tbsp dầu\nNấu năm phút"])
  typed = fill(Card(topic, [collection.passage(collection.asked[0][0])]), text)
  (typed.filled, typed.stray)
}

test "what isn't asked for may be typed or left out" {
  expect typed_into(:line, "Bỏ 200g thịt bò, 2 Tbsp dầu.") == (4, none)
  expect typed_into(:line, " bỏ  thịt bò dầu") == (4, none)
  expect typed_into(:lookalikes("bo"), "bor bof") == (2, none)
  expect typed_into(:lookalikes("bo"), "bỏ 200g thitj bò 2 tbsp dầu") == (2, none)
}

test "reading stops at a word that's mistyped, skipped or extra" {
  expect typed_into(:line, "bỏ thịch bò dầu") == (1, some("thịch"))
  expect typed_into(:line, "bỏ bò dầu") == (1, some("bò"))
  expect typed_into(:line, "bỏ thịt bò dầu dầu") == (4, some("dầu"))
}

test "any text can be typed" (text: Text) { expect typed_into(:line, "bỏ {text}").0 >= 1 }
