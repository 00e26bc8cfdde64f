import unicode
import ./collection { Collection }
import ./helpers { collection_of, first_card, word }
import ./recipes { Recipe }

const beef = "Bỏ 200 g thịt bò vào nồi\nNấu năm phút"

fn given(card: Card) -> List<Text> { card.answers().map(answer => answer.given.written()) }

test "a line's card starts with every syllable bare" {
  card = first_card(collection_of([beef]))
  expect given(card) == ["Bo", "thit", "bo", "vao", "noi"]
  expect card.blank_at(0, 1) is none and card.blank_at(0, 2) == some(1)
}

test "a card about lookalikes asks only for those, and is right when they all are" {
  var card = first_card(collection_of([beef]), topic: :lookalikes("bo"))
  expect given(card) == ["Bo", "bo"]
  card.write(0, word("bỏ"))
  expect not card.is_right()
  card.write(1, word("bò"))
  expect card.is_right()
}

test "the heading is bare by its letters, whatever its capitals, marks or encoding" {
  title = unicode.nfd("BÒ Đỏ nấu phở, bó (nồi2)")
  text = "Bỏ thịt do mẹ mua vào nồi pho.com nhé"
  collection = Collection.of([Recipe { id: "1", title, text }])
  card = first_card(collection)
  expect card.heading(0, false, []).filter_map(it => it.syllable?.written())
    == ["BO", "Do", "nấu", "phở", "bo", "noi"]
}

fn drawn(words: [Word]) -> Text {
  words.map(it => "{it.before}{it.syllable?.written() else it.text}{it.after}").join("")
}

test "a review card hides its word until it's checked, and the due words even then" {
  text = "Bỏ thịt bò vào nồi\nBó hành, nấu với THỊT"
  collection = Collection.of([Recipe { id: "1", title: "Thịt bò nấu", text }])
  card = first_card(collection, topic: :review(word("bò").term()))
  passage = card.passages[0]
  expect given(card) == ["Bo", "bo"]

  due = [word("thịt").term(), word("nối").term()]
  expect drawn(card.heading(0, false, due)) == "Thit bo nấu"
  expect drawn(card.shown(passage.line.words, false, due)) == "Bo thit bo vào noi"
  expect drawn(card.shown(passage.after[0].words, false, due)) == "Bo hành, nấu với THIT"
  expect drawn(card.heading(0, true, due)) == "Thit bò nấu"
  expect drawn(card.shown(passage.after[0].words, true, due)) == "Bó hành, nấu với THIT"

  // A pair's card takes no notice of what's due.
  pair = first_card(collection, topic: :lookalikes("bo"))
  expect drawn(pair.heading(0, true, due)) == "Thịt bo nấu"
  expect drawn(pair.shown(passage.after[0].words, true, due)) == "Bo hành, nấu với THỊT"
}
