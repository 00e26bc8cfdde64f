import ./helpers { answered, collection_of, first_card, march }

test "only the latest answers are kept, and they're marked the same once they're saved" {
  collection = collection_of(["Hòa bột của mẹ với nước ấm rồi khuấy đều"])
  dealt = first_card(collection)
  var progress = Progress {}
  progress.record(answered(dealt, slips: [("bột", "bọt")]), collection, march(1))
  for _ in 0..49 { progress.record(answered(dealt), collection, march(1)) }
  expect progress.recent_answers().count(answer => not answer.is_right()) == 1

  progress.record(answered(dealt, slips: [("hòa", "hoà"), ("của", "cuả")]), collection, march(1))
  saved = json.decode<Progress>(json.encode(progress)).recent_answers()
  expect saved.size == 500
  expect saved.filter(answer => not answer.is_right()).map(it => it.given.written()) == ["cuả"]
}
