import ./helpers { collection_of, first_card, word }

const beef = "Bỏ 200 g thịt bò vào nồi\nNấu năm phút"

fn given(card: Card) -> List<Text> { card.answers().map(answer => answer.given.written()) }

test "a line's card starts with every syllable bare" {
  card = first_card(collection_of([beef]))
  expect given(card) == ["Bo", "thit", "bo", "vao", "noi"]
  expect card.blank_at(0, 1) is none and card.blank_at(0, 2) == some(1)
}

test "a card about lookalikes asks only for those, and is right when they all are" {
  var card = first_card(collection_of([beef]), topic: :lookalikes("bo"))
  expect given(card) == ["Bo", "bo"]
  card.write(0, word("bỏ"))
  expect not card.is_right()
  card.write(1, word("bò"))
  expect card.is_right()
}
