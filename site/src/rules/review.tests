import ./cards { Topic }
import ./helpers { answered, collection_of, march, word }

const salt = "Thêm một muỗng muối rồi khuấy cho đều tay"

fn term(text: Str) -> Term { word(text).term() }

fn card_of(topic: Topic, collection: Collection, slips: [(Str, Str)] = []) -> Card {
  answered(Card(topic, [collection.passage(collection.asked[0][0])]), slips: slips)
}

// When the word is due, and how many answers it needs.
fn standing(review: Review, text: Str) -> (Int?, Int)? {
  study = try review.studies.get(term(text))
  (study.due(), study.needed())
}

fn spellings(terms: [Term]) -> List<Text> { terms.map(it => it.spelling) }

test "a missed word comes back after 1, 3, 7 and 21 days, and a miss starts it again" {
  collection = collection_of([salt])
  missed = card_of(:line, collection, slips: [("muỗng", "muổng")])
  right = card_of(:review(term("muỗng")), collection)
  var review = Review()
  review.record(missed, march(1))
  expect review.studies.size == 1 and standing(review, "muỗng") == (march(2), 4)

  var late = copy review
  late.record(right, march(10))
  expect standing(late, "muỗng") == (march(13), 3)

  for (day, next, needed) in [(2, 5, 3), (5, 12, 2), (12, 33, 1)] {
    expect not review.is_due(term("muỗng"), march(day - 1))
    review.record(right, march(day))
    expect standing(review, "muỗng") == (march(next), needed)
  }

  expect review.learned_count(collection) == 0
  review.record(right, march(33))
  expect standing(review, "muỗng") == (none, 0) and review.learned_count(collection) == 1
  expect review.learned_count(collection_of([])) == 0
  review.record(missed, march(34))
  expect standing(review, "muỗng") == (march(35), 4)
}

test "no other right answer moves a word" {
  collection = collection_of([salt])
  var review = Review()
  review.record(card_of(:line, collection, slips: [("muỗng", "muổng")]), march(1))
  review.record(card_of(:review(term("muỗng")), collection), march(1))
  for topic in [Topic.line, :lookalikes("muong"), :review(term("muối"))] {
    review.record(card_of(topic, collection), march(2))
  }

  expect review.studies.size == 1 and standing(review, "muỗng") == (march(2), 4)
}

test "one wrong blank is a miss, though the word is right elsewhere on the card" {
  collection = collection_of(["Cá kho với cá khô ăn rất là ngon"])
  var review = Review()
  review.record(card_of(:line, collection, slips: [("cá", "cà")]), march(1))
  var card = card_of(:review(term("cá")), collection)
  card.write(each(0, 1), word("cả"))
  review.record(card, march(2))
  expect standing(review, "cá") == (march(3), 4)
}

test "a skipped word goes behind all that are due, and stays ahead of later ones" {
  collection = collection_of([salt])
  var review = Review()
  for day, slip in [("rồi", "rôi"), ("cho", "chó"), ("thêm", "them"), ("tay", "tây")] {
    review.record(card_of(:line, collection, slips: [slip]), march(day + 1))
  }

  expect spellings(review.due_words(collection, march(4))) == ["rồi", "cho", "thêm"]
  review.skip(term("rồi"), march(4))
  expect spellings(review.due_words(collection, march(4))) == ["cho", "thêm", "rồi"]
  review.skip(term("cho"), march(4))
  expect spellings(review.due_words(collection, march(5))) == ["thêm", "rồi", "cho", "tay"]
}

test "a word that's skipped early keeps its date's place" {
  collection = collection_of([salt])
  var review = Review()
  review.record(card_of(:line, collection, slips: [("thêm", "them"), ("rồi", "rôi")]), march(1))
  review.record(card_of(:line, collection, slips: [("tay", "tây")]), march(2))
  review.skip(term("thêm"), march(1))
  expect review.waiting_words(collection, march(1)).map(it => it.term.spelling)
    == ["rồi", "thêm", "tay"]
  expect spellings(review.due_words(collection, march(3))) == ["rồi", "thêm", "tay"]
}
