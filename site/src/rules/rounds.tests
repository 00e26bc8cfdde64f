import ./helpers { answered, collection_of, march, word }
import ./recipes { samples }

// The first word of each line that's waiting.
fn openings(round: Round) -> List<Text> {
  round.waiting.flat_map(card => card.passages.map(passage => passage.line.words[0].text))
}

test "a round deals untried lines first, then missed ones, and then the oldest" {
  collection = Collection.of(samples())
  var progress = Progress {}
  first = Round(:dish("canh-chua"), collection, progress, march(1))
  expect openings(first) == ["Một", "Nửa", "Một", "Ngò", "Dầm"]
  for card in first.waiting {
    progress.record(answered(card, slips: [("ấm", "âm")]), collection, march(1))
  }

  second = Round(:dish("canh-chua"), collection, progress, march(1))
  expect openings(second) == ["Phi", "Nước", "Cho", "Nêm", "Mẹ"]
  for card in second.waiting {
    progress.record(answered(card, slips: [("mắm", "mám")]), collection, march(1))
  }

  expect openings(Round(:dish("canh-chua"), collection, progress, march(1)))
    == ["Một", "Nửa", "Một", "Dầm", "Nêm"]
}

test "the suggested dish stays the same until it's finished" {
  collection =
    collection_of(["Ớt", "Phi tỏi cho thơm\nĐổ nước vào nồi", "Vo gạo cho sạch\nĐể cho ráo nước"])
  var progress = Progress {}
  expect suggested_dish(collection, progress) == some(1)

  rice = Round(:dish("3"), collection, progress, march(1)).waiting
  progress.record(answered(rice[0]), collection, march(1))
  expect suggested_dish(collection, progress) == some(2)
  progress.record(answered(rice[1]), collection, march(1))
  expect suggested_dish(collection, progress) == some(1)

  for card in Round(:dish("2"), collection, progress, march(1)).waiting {
    progress.record(answered(card), collection, march(1))
  }

  expect suggested_dish(collection, progress) == some(2)
  expect suggested_dish(collection_of([]), progress) is none
}

// Answers the next card as the page does.
fn play(
  edit round: Round,
  edit progress: Progress,
  collection: Collection,
  slips: [(Str, Str)] = [],
  day: Int = 1,
) {
  card = answered(round.waiting[0], slips: slips)
  progress.record(card, collection, march(day))
  round.check(card, collection, progress)
}

fn topics(round: Round) -> List<Text> {
  round.waiting.map(card => match card.topic {
    :line => "line"
    :lookalikes(bare) => bare
    :review(term) => "{term.spelling}?"
  })
}

test "a confused pair comes back in the same round, and again in the next" {
  collection = Collection.of(samples())
  var progress = Progress {}
  var round = Round(:dish("canh-chua"), collection, progress, march(1))
  play(edit round, edit progress, collection, slips: [("cá", "cà"), ("cắt", "cát")])
  expect topics(round) == ["line", "ca", "line", "line", "line"]

  // Confusing it again before its card has come doesn't add a second.
  play(edit round, edit progress, collection, slips: [("cà", "cá")])
  expect topics(round) == ["ca", "line", "line", "line"]
  expect progress.mixups.values().map(mixup => mixup.times) == [2]
  play(edit round, edit progress, collection)

  round = Round(:dish("pho-bo"), collection, progress, march(1))
  expect topics(round) == ["line", "line", "line", "line", "line", "ca"]
  while not round.waiting.is_empty() { play(edit round, edit progress, collection) }

  expect progress.due_pairs(collection).is_empty()
}

test "a pair is only sorted out by two passes in a row" {
  collection = Collection.of(samples())
  var progress = Progress {}
  for (given, is_due) in [("cà", true), ("cá", true), ("cạ", true), ("cá", true), ("cá", false)] {
    var round = Round(:family("ca"), collection, progress, march(1))
    play(edit round, edit progress, collection, slips: [("cá", given)])
    expect progress.due_pairs(collection).is_empty() != is_due
  }
}

test "a round ends though she confuses a pair every time" {
  collection = Collection.of(samples())
  var progress = Progress {}
  var round = Round(:family("ca"), collection, progress, march(1))
  while not round.waiting.is_empty() {
    play(edit round, edit progress, collection, slips: [("cá", "cà")])
  }

  expect round.done.size == 10
}

test "a round of lookalikes has those that are due, oldest first, or else five families" {
  collection = Collection.of(samples())
  var progress = Progress {}
  expect Set.of(topics(Round(:lookalikes, collection, progress, march(1)))).size == 5

  for (bare, slip) in [("bo", ("bò", "bỏ")), ("ca", ("cá", "cà")), ("bo", ("bò", "bỏ"))] {
    var round = Round(:family(bare), collection, progress, march(1))
    play(edit round, edit progress, collection, slips: [slip])
  }

  expect topics(Round(:lookalikes, collection, progress, march(1))) == ["ca", "bo"]

  // Only the first sample has both cá and cà, and it has no bò.
  expect topics(Round(:lookalikes, Collection.of(samples()[..1]), progress, march(1))) == ["ca"]
}

test "what's skipped goes behind what hasn't come up" {
  collection = Collection.of(samples())
  var progress = Progress {}
  for card in Round(:dish("canh-chua"), collection, progress, march(1)).waiting {
    progress.skip(card, march(1))
  }

  expect openings(Round(:dish("canh-chua"), collection, progress, march(1)))
    == ["Phi", "Nước", "Cho", "Nêm", "Mẹ"]

  for (bare, slip) in [("bo", ("bò", "bỏ")), ("ca", ("cá", "cà"))] {
    var round = Round(:family(bare), collection, progress, march(1))
    play(edit round, edit progress, collection, slips: [slip])
  }

  progress.skip(Round(:lookalikes, collection, progress, march(1)).waiting[0], march(1))
  expect topics(Round(:lookalikes, collection, progress, march(1))) == ["ca", "bo"]
}

test "a recipe's round ends with two of the pairs that are due, and no more" {
  collection = Collection.of(samples())
  var progress = Progress {}
  for (bare, slip) in [("bo", ("bò", "bỏ")), ("ca", ("cá", "cà")), ("do", ("đổ", "đỏ"))] {
    var round = Round(:family(bare), collection, progress, march(1))
    play(edit round, edit progress, collection, slips: [slip])
  }

  expect topics(Round(:dish("che-chuoi"), collection, progress, march(1)))[5..] == ["bo", "ca"]
}

test "a line isn't a pass for a pair that's in it, and a pair doesn't restore its lines" {
  collection = collection_of(["Bỏ thịt bò vào nồi nấu năm phút"])
  var progress = Progress {}
  var round = Round(:dish("1"), collection, progress, march(1))
  play(edit round, edit progress, collection, slips: [("bò", "bỏ")])
  play(edit round, edit progress, collection)
  expect progress.standing(collection.dishes[0].lines[0]) == :missed

  round = Round(:dish("1"), collection, progress, march(1))
  play(edit round, edit progress, collection)
  expect progress.standing(collection.dishes[0].lines[0]) == :restored
  expect progress.due_pairs(collection).size == 1
}

test "a round about one family begins with the pair that's due" {
  collection = Collection.of(samples())
  for slip in [("dừa", "dứa"), ("dừa", "đũa"), ("dừa", "dưa")] {
    var progress = Progress {}
    coconut = collection.passage(collection.places_of(word("dừa").term())[0])
    progress.record(answered(Card(:line, [coconut]), slips: [slip]), collection, march(1))
    first = Round(:family("dua"), collection, progress, march(1)).waiting[0]
    asked = first.answers().map(answer => answer.original.spelling())
    expect asked.has(slip.0) and asked.has(slip.1)
  }

  expect Round(:family("xyz"), collection, Progress {}, march(1)).waiting.is_empty()
}

// Her progress once she has made these slips in the first line, on 1 March.
fn after_missing(collection: Collection, slips: [(Str, Str)]) -> Progress {
  var progress = Progress {}
  var round = Round(:dish("1"), collection, progress, march(1))
  play(edit round, edit progress, collection, slips: slips)
  progress
}

test "a word's reviews take its lines in turn, and pass over one that's worded alike" {
  collection = collection_of([
    "Thêm một muỗng muối rồi khuấy cho đều tay",
    "THÊM một muỗng muối, rồi khuấy cho đều tay!",
    "Lấy hai muỗng đường hòa với chút nước ấm",
    "Dùng muỗng gỗ đảo nhẹ cho khỏi nát cá",
  ])
  var progress = after_missing(collection, [("muỗng", "muổng")])

  // On the 3rd it's only early practice.
  for (day, opening) in [(2, "Lấy"), (3, "Dùng"), (5, "Thêm"), (12, "Lấy")] {
    var round = Round(:review, collection, progress, march(day))
    expect openings(round) == [opening]
    play(edit round, edit progress, collection, day: day)
  }
}

test "a word that's missed on another's card doesn't then come up in the same line" {
  collection = collection_of([
    "Đun nước dừa với lá dứa cho dậy mùi thơm",
    "Xếp dứa quanh đĩa rồi rắc dừa nạo lên trên",
  ])
  var progress = after_missing(collection, [("dừa", "dùa"), ("dứa", "dúa")])
  var round = Round(:review, collection, progress, march(2))
  expect topics(round) == ["dừa?", "dứa?"] and openings(round) == ["Xếp", "Xếp"]
  play(edit round, edit progress, collection, slips: [("dứa", "dúa")], day: 2)
  expect topics(round) == ["dứa?"] and openings(round) == ["Đun"]
}

test "a review has eight words and no old pairs, and new mix-ups make it ten cards" {
  collection = collection_of(["Bỏ cá và cà vào nồi rồi đổ nước tới khi sôi thì vớt bò"])
  slips = [
    ("bỏ", "bò"), ("cá", "ca"), ("và", "va"), ("vào", "vao"), ("nồi", "noi"), ("rồi", "roi"),
    ("đổ", "do"), ("nước", "nuoc"), ("tới", "toi"),
  ]
  var progress = after_missing(collection, slips)
  var round = Round(:review, collection, progress, march(each(1, 2)))
  expect topics(round) == ["bỏ?", "cá?", "và?", "vào?", "nồi?", "rồi?", "đổ?", "nước?"]
  play(edit round, edit progress, collection, slips: [("bỏ", "bò")], day: 2)
  expect topics(round)[..3] == ["cá?", "bo", "và?"]
  while not round.waiting.is_empty() {
    play(edit round, edit progress, collection, slips: [("bỏ", "bò"), ("cá", "cà")], day: 2)
  }

  expect round.done.size == 10
}
