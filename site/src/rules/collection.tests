import unicode
import ./helpers { collection_of, word }
import ./meanings { meaning_of }
import ./recipes { samples }
import ./syllable { is_customary_seat }

fn families(collection: Collection) -> List<Text> {
  collection.families.values().map(family => family.entries.map(entry => entry.spelling).join(" "))
}

test "lookalikes are found across recipes, each with its own lines" {
  collection = collection_of([
    "Cá kho với cá khô rất ngon\nĐổ nước dừa vào nồi",
    "Một trái dứa và hai trái cà chua",
  ])
  expect families(collection) == ["cá cà", "kho khô", "dừa dứa"]
  expect collection.places_of(word("cá").term()) == [Place { dish: 0, line: 0 }]
  expect collection.places_of(word("dứa").term()) == [Place { dish: 1, line: 0 }]
  expect collection.is_lookalike(word("Dừa"))
  expect not collection.is_lookalike(word("dưa")) and not collection.is_lookalike(word("nồi"))
}

test "capitals, encodings and the tone's position don't make lookalikes" {
  text = "Hòa đường với nước ấm cho tan hết\nHOÀ " + unicode.nfd("đường với nước ấm")
  expect families(collection_of([text])) == []
}

test "a line with no marks isn't asked, and its words aren't lookalikes" {
  collection = collection_of(["Phi tỏi cho thơm rồi đổ nước vào nồi\nphi toi cho thom\n200g"])
  expect collection.asked == [[Place { dish: 0, line: 0 }]]
  expect families(collection) == []
}

test "every line of the samples can be asked" {
  collection = Collection.of(samples())
  expect collection.asked.map(places => places.size) == [10, 10, 9, 9, 8, 8]
  expect collection.dishes.map(dish => dish.lines.size) == [10, 10, 9, 9, 8, 8]
  expect families(collection).has("dứa dừa đũa dưa")
}

test "every tone in the samples is in a customary place" {
  for dish in Collection.of(samples()).dishes {
    for syllable in dish.lines.flat_map(line => line.words).filter_map(it => it.syllable) {
      expect syllable.tone == :level or is_customary_seat(syllable.letters, syllable.tone_at)
    }
  }
}

test "every lookalike in the samples has a meaning" {
  for _, family in Collection.of(samples()).families {
    for entry in family.entries { expect meaning_of(entry.spelling) is not none }
  }
}

test "the oC of 180oC isn't a lookalike of ốc, nor is an emoji one of ì" {
  text = "ℹ\u{fe0f} Nướng ốc ở 180oC, đừng để ì trong lò"
  expect families(collection_of([text])) == []
}

test "any word is found in the lines that can be asked, however it's written there" {
  collection = collection_of([
    "Hòa đường với nước ấm\ncho tan het\nRồi HOÀ thêm, hoa\u{300} cho đều",
    "Hòa bột",
  ])
  expect collection.places_of(word("hoà").term())
    == [Place { dish: 0, line: 0 }, Place { dish: 0, line: 2 }]
  expect collection.has(word("đường").term()) and collection.has(word("cho").term())

  // One is in a line with no marks, one in a line with too little around it, and one is nowhere.
  for text in ["tan", "bột", "hoa"] { expect not collection.has(word(text).term()) }
}

test "a left-out line is known by its text, whatever its encoding and invisible characters" {
  line = "Con nho bo it duong thoi nhé, dung bo nhieu"
  alike = [line, unicode.nfd(line), "\u{200b} " + line.replace("é", "e\u{ad}\u{301}")]
  others = ["{line}!", line.replace("Con", "CON"), line.replace("nhé", "nhá con")]
  collection = collection_of([(alike[..] + others).join("\n")], left_out: [line])
  expect collection.asked[0].map(place => place.line) == [3, 4, 5]
}

test "a left-out line gives no lookalikes, and a word that's only there is put aside" {
  hurried = "Con nho bo it duong thoi nhé"
  text = "{hurried}\nThả thịt bò vào nồi, nhớ vớt bọt cho con"
  expect families(collection_of([text])) == ["nho nhớ", "bo bò"]
  collection = collection_of([text], left_out: [hurried])
  expect families(collection) == [] and not collection.has(word("nho").term())
  expect collection.places_of(word("con").term()) == [Place { dish: 0, line: 1 }]
}

// Enough to make blank lines, sentences, lines of links and twins.
table Scrap | text: Str {
  coconut   | "Cho dừa vào nồi rồi nấu thêm năm phút"
  fish      | "2 con cá kho"
  link      | "a.com"
  stop      | "."
  space     | " "
  newline   | "\n"
  sentence  | " ở a.com. Ăn với cơm"
  links     | "\n a.com \n"
}

table Unseen  | text: Str {
  zero_width  | "\u{200b}"
  soft_hyphen | "\u{ad}"
  direction   | "\u{200e}"
  joiner      | "\u{2060}"
  variation   | "\u{fe0f}"
  byte_order  | "\u{feff}"
}

// Each line as it looks, and whether it's asked or why not.
fn rows_of(texts: [Str]) -> List<List<(Text, Reason?)>> {
  collection = collection_of(texts)
  List.filled_by(texts.size, dish => List.filled_by(collection.dishes[dish].lines.size, line => {
    place = Place { dish, line }
    (collection.line_at(place).canonical_text(), collection.reason(place))
  }))
}

// It goes before every character whose position is a multiple of `step`, and at the end.
fn sprinkled(text: Str, unseen: Unseen, step: Int) -> Text {
  var all = ""
  for at, c in text.char_list() {
    all.add(if at % step == 0 { "{unseen.text}{c}" } else { "{c}" })
  }

  all + unseen.text
}

test "invisible characters change no line, and nothing that's asked, wherever they are" (
  one: List<Scrap>,
  other: List<Scrap>,
  unseen: Unseen,
  step: u8,
) {
  first = one.map(scrap => scrap.text).join("")
  second = other.map(scrap => scrap.text).join("").replace("dừa", "dứa")
  expect rows_of([sprinkled(first, unseen, 1 + Int(step) % 4), second]) == rows_of([first, second])
}
