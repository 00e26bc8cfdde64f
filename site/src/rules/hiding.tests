import unicode
import ./collection { Collection }
import ./helpers { first_card, word }
import ./recipes { Recipe }

test "the dish's name is bare by its letters, whatever its capitals, marks or encoding" {
  title = unicode.nfd("BÒ Đỏ nấu phở, bó (nồi2)")
  text = "Bỏ thịt do mẹ mua vào nồi pho.com nhé"
  collection = Collection.of([Recipe { id: "1", title, text }])
  card = first_card(collection)
  expect shown_title(card, 0, :unchecked, []).filter_map(it => it.syllable?.written())
    == ["BO", "Do", "nấu", "phở", "bo", "noi"]
}

fn drawn(words: [Word]) -> Text {
  words.map(it => "{it.before}{it.syllable?.written() else it.text}{it.after}").join("")
}

test "a review card hides its word until it's checked, and the due words even then" {
  text = "Bỏ thịt bò vào nồi\nBó hành, nấu với THỊT"
  collection = Collection.of([Recipe { id: "1", title: "Thịt bò nấu", text }])
  card = first_card(collection, topic: :review(word("bò").term()))
  passage = card.passages[0]
  expect card.answers().map(answer => answer.given.written()) == ["Bo", "bo"]

  due = [word("thịt").term(), word("nối").term()]
  expect drawn(shown_title(card, 0, :unchecked, due)) == "Thit bo nấu"
  expect drawn(shown_line(card, passage.line, :unchecked, due)) == "Bo thit bo vào noi"
  expect drawn(shown_line(card, passage.after[0], :unchecked, due)) == "Bo hành, nấu với THIT"
  expect drawn(shown_title(card, 0, :checked, due)) == "Thit bò nấu"
  expect drawn(shown_line(card, passage.after[0], :checked, due)) == "Bó hành, nấu với THIT"

  // A pair's card takes no notice of what's due.
  pair = first_card(collection, topic: :lookalikes("bo"))
  expect drawn(shown_title(pair, 0, :checked, due)) == "Thịt bo nấu"
  expect drawn(shown_line(pair, passage.after[0], :checked, due)) == "Bo hành, nấu với THỊT"
}

test "each kind of card hides its own choice of marks, at each stage" {
  text = "Bỏ thịt bò vào nồi\nBó hành, nấu với thịt"
  collection = Collection.of([Recipe { id: "1", title: "Thịt bò nấu", text }])
  (pair, review) = (Topic.lookalikes("bo"), Topic.review(word("bò").term()))
  due = [word("thịt").term()]
  for (topic, stage, title, line) in [
    (Topic.line, Stage.unchecked, "Thit bo nấu", "Bo hanh, nau voi thit"),
    (Topic.line, Stage.checked, "Thịt bò nấu", "Bo hanh, nau voi thit"),
    (Topic.line, Stage.summary, "Thịt bò nấu", "Bó hành, nấu với thịt"),
    (pair, Stage.unchecked, "Thịt bo nấu", "Bo hành, nấu với thịt"),
    (pair, Stage.checked, "Thịt bo nấu", "Bo hành, nấu với thịt"),
    (pair, Stage.summary, "Thịt bò nấu", "Bó hành, nấu với thịt"),
    (review, Stage.unchecked, "Thit bo nấu", "Bo hành, nấu với thit"),
    (review, Stage.checked, "Thit bò nấu", "Bó hành, nấu với thit"),
    (review, Stage.summary, "Thit bò nấu", "Bó hành, nấu với thit"),
  ] {
    card = first_card(collection, topic: topic)
    expect drawn(shown_title(card, 0, stage, due)) == title
    expect drawn(shown_line(card, card.passages[0].after[0], stage, due)) == line
  }
}

test "an unrestored line loses its syllables' marks, and nothing else" {
  expect unrestored_text(Line.of("2 ĐÙI gà, pâté (a.com/Phở)")) == "2 DUI ga, pâté (a.com/Phở)"
}
