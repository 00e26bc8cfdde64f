import json
import ./cards { Topic }
import ./progress { Progress }
import ./rounds { Round }
import ./helpers { answered, collection_of, first_card, march, word }

const salt = "Thêm một muỗng muối rồi khuấy cho đều tay"

fn term(text: Str) -> Term { word(text).term() }

// When the word is due, and how many answers it needs.
fn standing(review: Review, text: Str) -> (Int?, Int)? {
  study = try review.studies.get(term(text))
  (study.due(), study.needed())
}

fn spellings(terms: [Term]) -> List<Text> { terms.map(it => it.spelling) }

test "a missed word comes back after 1, 3, 7 and 21 days, and a miss starts it again" {
  collection = collection_of([salt])
  missed = answered(first_card(collection), slips: [("muỗng", "muổng")])
  right = answered(first_card(collection, topic: :review(term("muỗng"))))
  var review = Review()
  review.record(missed, march(1))
  expect review.studies.size == 1 and standing(review, "muỗng") == (march(2), 4)

  var late = copy review
  late.record(right, march(10))
  expect standing(late, "muỗng") == (march(13), 3)

  for (day, next, needed) in [(2, 5, 3), (5, 12, 2), (12, 33, 1)] {
    expect not review.is_due(term("muỗng"), march(day - 1))
    review.record(right, march(day))
    expect standing(review, "muỗng") == (march(next), needed)
  }

  expect review.learned_count(collection) == 0
  review.record(right, march(33))
  expect standing(review, "muỗng") == (none, 0) and review.learned_count(collection) == 1
  expect review.learned_count(collection_of([])) == 0
  review.record(missed, march(34))
  expect standing(review, "muỗng") == (march(35), 4)
}

test "only its own card, once it's due, moves a missed word on" {
  collection = collection_of([salt])
  var review = Review()
  review.record(answered(first_card(collection), slips: [("muỗng", "muổng")]), march(1))
  review.record(answered(first_card(collection, topic: :review(term("muỗng")))), march(1))
  for topic in [Topic.line, :lookalikes("muong"), :review(term("muối"))] {
    review.record(answered(first_card(collection, topic: topic)), march(2))
  }

  expect review.studies.size == 1 and standing(review, "muỗng") == (march(2), 4)
}

test "one wrong blank is a miss, though the word is right elsewhere on the card" {
  collection = collection_of(["Cá kho với cá khô ăn rất là ngon"])
  var review = Review()
  review.record(answered(first_card(collection), slips: [("cá", "cà")]), march(1))
  var card = answered(first_card(collection, topic: :review(term("cá"))))
  card.write(each(0, 1), word("cả"))
  review.record(card, march(2))
  expect standing(review, "cá") == (march(3), 4)
}

test "a skipped word goes behind all that are due, and stays ahead of later ones" {
  collection = collection_of([salt])
  var review = Review()
  for day, slip in [("rồi", "rôi"), ("cho", "chó"), ("thêm", "them"), ("tay", "tây")] {
    review.record(answered(first_card(collection), slips: [slip]), march(day + 1))
  }

  expect spellings(review.due_words(collection, march(4))) == ["rồi", "cho", "thêm"]
  review.skip(term("rồi"), march(4))
  expect spellings(review.due_words(collection, march(4))) == ["cho", "thêm", "rồi"]
  review.skip(term("cho"), march(4))
  expect spellings(review.due_words(collection, march(5))) == ["thêm", "rồi", "cho", "tay"]
}

test "a word that's skipped early keeps its date's place" {
  collection = collection_of([salt])
  var review = Review()
  review.record(
    answered(first_card(collection), slips: [("thêm", "them"), ("rồi", "rôi")]),
    march(1),
  )
  review.record(answered(first_card(collection), slips: [("tay", "tây")]), march(2))
  review.skip(term("thêm"), march(1))
  expect review.waiting_words(collection, march(1)).map(it => it.term.spelling)
    == ["rồi", "thêm", "tay"]
  expect spellings(review.due_words(collection, march(3))) == ["rồi", "thêm", "tay"]
}

// The review's schedule, written plainly. A word is known by its text here.
data Entry { due: Int, needed: Int, line: Text }

fn note_in(edit model: Map<Text, Entry>, card: Card, day: Int) {
  var wrong = Set<Text>()
  for blank in card.blanks {
    spelling = blank.answer.original.spelling()
    if blank.answer.given.spelling() == spelling { continue }
    wrong.add(spelling)
    model[spelling] = Entry {
      due: day + 1,
      needed: 4,
      line: card.passages[blank.passage].line.text,
    }
  }

  :review(own) = card.topic else return
  if wrong.has(own.spelling) { return }
  edit entry = model.get(own.spelling) else return
  entry.line = copy card.passages[0].line.text
  if entry.needed == 0 or day < entry.due { return }
  entry.needed -= 1
  entry.due = day + match entry.needed {
    3 => 3
    2 => 7
    else => 21
  }
}

const kitchen = [
  "Đun nước dừa với lá dứa cho dậy mùi thơm",
  "Nạo dừa rồi vắt lấy nước cốt để riêng ra",
]

type Slip = nothing | coconut | pineapple | water

table slips_of(slip: Slip) -> List<(Str, Str)> {
  :nothing   => []
  :coconut   => [("dừa", "dứa")]
  :pineapple => [("dứa", "dúa"), ("cho", "chó")]
  :water     => [("nước", "nuoc"), ("vắt", "vát")]
}

type Days = Int where -1 <= it <= 22
type Step = pass_days(Days) | restore(Bool, Slip) | review(Slip) | review_all | skip | swap_recipes

test "the review agrees with a plain schedule, over any days and rounds" (steps: List<Step>) {
  (both, one) = (collection_of(kitchen), collection_of(kitchen[..1]))
  var progress = Progress {}, model = Map<Text, Entry>(), day = 1, has_both = true
  for step in [Step.restore(true, :coconut)][..] + steps {
    collection = if has_both { both } else { one }
    var round = Round(:review, collection, progress, march(day))
    var slip = Slip.nothing, cards = 0
    match step {
      :pass_days(days) => day += days
      :swap_recipes => has_both = not has_both
      :review(made) => (slip, cards) = (made, 3)
      :review_all => cards = 10
      :restore(is_first, made) => {
        round = Round(:dish(if is_first { "1" } else { "2" }), collection, progress, march(day))
        (slip, cards) = (made, 2)
      }
      :skip => if round.waiting.first() is some(card) and card.topic is :review(own) {
        progress.skip(card, march(day))
        due = progress.review.due_words(collection, march(day))
        expect due.is_empty() or due.last() == own
      }
    }

    for _ in 0..cards {
      card = answered(round.waiting.first() else break, slips: slips_of(slip))
      if has_both and card.topic is :review(own) and own.spelling is "dừa" | "nước" {
        expect card.passages[0].line.text != model.get(own.spelling)?.line
      }

      progress.record(card, collection, march(day))
      round.check(card, collection, progress)
      note_in(edit model, card, day)
    }

    progress = json.decode<Progress>(json.encode(progress))
    expect_agrees(progress.review, model, if has_both { both } else { one }, day)
  }
}

fn expect_agrees(review: Review, model: Map<Text, Entry>, collection: Collection, day: Int) {
  var due = List<Text>(), waiting = List<(Int, Text, Int)>(), learned = 0
  for text, entry in model {
    if not collection.dishes.any(dish => dish.lines[0].text.contains(text)) { continue }
    if entry.needed == 0 {
      learned += 1
    } else if entry.due <= day {
      due.push(text)
    } else {
      waiting.push((march(entry.due), text, entry.needed))
    }
  }

  listed = review.waiting_words(collection, march(day))
  expect spellings(review.due_words(collection, march(day))).sorted() == due.sorted()
  expect listed.map(it => (it.due, it.term.spelling, it.needed)).sorted() == waiting.sorted()
  expect listed.map(it => it.due) == waiting.map(it => it.0).sorted()
  expect review.learned_count(collection) == learned
}
