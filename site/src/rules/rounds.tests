import ./helpers { answered, collection_of }
import ./recipes { samples }

// The first word of each line that's waiting.
fn openings(round: Round) -> List<Text> {
  round.waiting.flat_map(card => card.passages.map(passage => passage.line.words[0].text))
}

test "unseen lines come first, then missed ones, and then the oldest" {
  collection = Collection.of(samples())
  var progress = Progress {}
  first = Round.of_dish(collection, progress, 0)
  expect openings(first) == ["Một", "Nửa", "Một", "Ngò", "Dầm"]
  for card in first.waiting { progress.record(answered(card, slips: [("ấm", "âm")])) }

  second = Round.of_dish(collection, progress, 0)
  expect openings(second) == ["Phi", "Nước", "Cho", "Nêm", "Mẹ"]
  for card in second.waiting { progress.record(answered(card, slips: [("mắm", "mám")])) }

  expect openings(Round.of_dish(collection, progress, 0)) == ["Một", "Nửa", "Một", "Dầm", "Nêm"]
}

test "the suggestion stays with a dish until it's finished" {
  collection =
    collection_of(["Ớt", "Phi tỏi cho thơm\nĐổ nước vào nồi", "Vo gạo cho sạch\nĐể cho ráo nước"])
  var progress = Progress {}
  expect suggested_dish(collection, progress) == some(1)

  rice = Round.of_dish(collection, progress, 2).waiting
  progress.record(answered(rice[0]))
  expect suggested_dish(collection, progress) == some(2)
  progress.record(answered(rice[1]))
  expect suggested_dish(collection, progress) == some(1)

  for card in Round.of_dish(collection, progress, 1).waiting { progress.record(answered(card)) }
  expect suggested_dish(collection, progress) == some(2)
  expect suggested_dish(collection_of([]), progress) is none
}
