import ./helpers { answer, collection_of, word }
import ./recipes { samples }

fn pair(one: Str, other: Str) -> Pair {
  Pair.of(word(one).term(), word(other).term()) else panic("no pair")
}

test "only another word of the collection makes a slip a confusion" {
  collection = collection_of(["Hòa nước dừa với lá dứa\nThêm hoa hồi và muối"])
  expect confusion(answer("dừa", "Dứa"), collection) == some(pair("dừa", "dứa"))
  expect confusion(answer("dứa", "dừa"), collection) == some(pair("dừa", "dứa"))
  expect confusion(answer("hoa", "hoà"), collection) == some(pair("hoa", "hòa"))
  expect confusion(answer("dừa", "dưa"), collection) is none
  expect confusion(answer("dừa", "dừa"), collection) is none
  expect confusion(answer("dừa", "dưà"), collection) is none
  expect confusion(answer("hòa", "hoà"), collection) is none
}

test "every pair in the samples is dealt with both of its words" {
  collection = Collection.of(samples())
  for _, family in collection.families {
    expect pairs_in(family).size == family.entries.size * (family.entries.size - 1) / 2
    for dealt in pairs_in(family) {
      for seed in 0..5 { expect dealt.is_on(dealt.card(collection, seed)) }
    }
  }
}

fn sentences(text: Str, seed: Int) -> List<Text> {
  card = pair("bò", "bỏ").card(collection_of([text]), seed)
  card.passages.map(passage => passage.line.text)
}

test "a pair's words get a sentence each if they can, in either order" {
  text = "Bỏ thịt bò vào nồi\nThái thịt bò thật mỏng"
  dealt = Set.of(List.filled_by(20, seed => sentences(text, seed)))
  expect dealt.size == 2 and dealt.keys().all(lines => lines.size == 2)
  expect sentences("Bỏ thịt bò vào nồi\nNấu năm phút", 0) == ["Bỏ thịt bò vào nồi"]
}

test "a line that has both words of a pair is only dealt alone if there's no other" {
  both = "Bỏ thịt bò vào nồi"
  for other in ["Thái thịt bò thật mỏng", "Bỏ hành vào sau cùng"] {
    for seed in 0..10 {
      dealt = sentences("{both}\n{other}", seed)
      expect dealt.size == 2 and dealt.has(both) and dealt.has(other)
    }
  }
}
