import ./helpers { collection_of }

// The lines on show for a line of the first recipe.
fn shown(texts: [Str], line: Size, left_out: [Text] = []) -> List<Text>? {
  passage = try passage_at(collection_of(texts, left_out: left_out).dishes, Place { dish: 0, line })
  (passage.before + [passage.line] + passage.after).map(it => it.text)
}

test "even a long line has a neighbor on each side" {
  long = "Phi tỏi cho thơm rồi đổ nước vào nồi"
  expect shown(["Muối\nTiêu\n{long}\nỚt\nTỏi"], 2) == some(["Tiêu", long, "Ớt"])
}

test "a short line gets more neighbors, until there are eight words" {
  list = "Muối\nTiêu\nĐường phèn\nỚt\nTỏi\nHành lá\nGừng\nSả\nChanh"
  expect shown([list], 3) == some(["Muối", "Tiêu", "Đường phèn", "Ớt", "Tỏi", "Hành lá", "Gừng"])
  expect shown([list], 8)?.size == some(7)
}

test "seven words are too few to ask a line by, and numbers don't count" {
  expect shown(["1 2 3 Hòa nước mắm với đường\ncho tan"], 0) is none
  expect shown(["Hòa nước mắm với đường\ncho tan hết"], 0) is not none
}

const opening = "Nửa ký thịt ba chỉ"
const closing = "Muối và tiêu"

test "lines that look the same when bare are shown with what tells them apart" {
  coconut = "Món kho\n{opening}\n1 trái dừa\n{closing}"
  pineapple = "Món xào\n{opening}\n1 trái dứa\n{closing}"
  expect shown([coconut], 2)?.size == some(3)
  expect shown([coconut, coconut], 2)?.size == some(3)
  expect shown([coconut, pineapple], 2) == some(["Món kho", opening, "1 trái dừa", closing])
}

test "a line that nothing tells apart isn't asked, but its neighbors are" {
  both = ["{opening}\n1 trái dừa\n{closing}"[..], "{opening}\n1 trái dứa\n{closing}"]
  expect shown(both, 1) is none
  expect shown(both, 0) is not none
}

test "the tone's position doesn't make two lines rivals" {
  expect shown(["{opening}\nHòa bột năng", "{opening}\nHoà bột năng"], 1) is not none
}

test "a twin is found whichever mark tells them apart, and whatever else differs" {
  for (line, twin) in [
    ("1 trái dừa", "2 TRÁI dứa!"),
    ("Một củ hành tây", "Một củ hành tay"),
    ("Đổ vào nồi", "(Dổ vào nồi)"),
    ("Bỏ dzô 200 ml", "Bỏ dzo 50 ML"),
  ] {
    expect shown(["{opening}\n{line}\n{closing}"], 1) is not none
    expect shown(["{opening}\n{line}\n{closing}", "{opening}\n{twin}\n{closing}"], 1) is none
  }
}

test "a character that can't be seen doesn't hide a twin" {
  both = [
    "{opening}\n200 ml nước dừa\n{closing}"[..],
    "{opening}\n200 ml\u{200b} nước dứa\n{closing}",
  ]
  expect shown(both, 1) is none
}

test "a line of links doesn't hide a twin, in whichever recipe it is" {
  pineapple = "{opening}\n1 trái dứa\n{closing}"
  for links in ["a.com", "(a.com/oc) https://b.vn", "a.com\nb.com", "\u{200b} a.com"] {
    coconut = "{opening}\n{links}\n1 trái dừa\n{links}\n{closing}"
    at = 1 + links.lines().size
    expect shown([coconut], at) is not none and shown([coconut, pineapple], at) is none
    expect shown([pineapple, coconut], 1) is none
  }
}

test "a link doesn't hide a twin if it's on a line of stars, or on one of its own beside them" {
  coconut = "a.com ***\n{opening} và 1 trái dừa"
  pineapple = "b.com\n***\n{opening} và 1 trái dứa"
  expect shown([coconut, pineapple], 1) is none and shown([pineapple, coconut], 2) is none
}

test "the words beyond a link, and a line of stars, still tell twins apart" {
  coconut = "{opening} và 1 trái dừa"
  pineapple = "{opening} và 1 trái dứa"
  expect shown(["{coconut}\na.com\n{closing}", "{pineapple}\na.com\nChanh"], 0)
    == some([coconut, "a.com", closing])
  expect shown(["{coconut}\n***", pineapple], 0) is not none
}

const hurried = "Con nho bo it duong thoi nhé"

test "a left-out line isn't asked, and its neighbors do without it" {
  long = "Phi tỏi cho thơm rồi đổ nước vào nồi"
  text = "Muối\n{long}\n{hurried}\nTỏi"
  expect shown([text], 1) == some(["Muối", long, hurried]) and shown([text], 2) is not none
  expect shown([text], 1, left_out: [hurried]) == some(["Muối", long])
  expect shown([text], 2, left_out: [hurried]) is none
}

test "a left-out line's words don't count, so a short neighbor gets more lines or isn't asked" {
  text = "Thêm muối\n{hurried}\n{opening}"
  expect shown([text], 0) == some(["Thêm muối", hurried])
  expect shown([text], 0, left_out: [hurried]) is none
  expect shown(["{text}\nỚt\nTỏi"], 0, left_out: [hurried]) == some(["Thêm muối", opening, "Ớt"])
}

test "a twin isn't asked just because the line that told it apart is left out" {
  coconut = "{opening}\n{hurried}\n1 trái dừa\n{closing}"
  pineapple = "{opening}\nMẹ dặn mua ở chợ\n1 trái dứa\n{closing}"
  expect shown([coconut, pineapple], 2) is not none
  expect shown([coconut, pineapple], 2, left_out: [hurried, "Mẹ dặn mua ở chợ"]) is none
  expect shown([coconut, pineapple], 2, left_out: [hurried]) is none

  // The other recipe isn't affected.
  expect shown([pineapple, coconut], 2, left_out: [hurried]) == shown([pineapple, coconut], 2)
}

test "a twin isn't asked just because a line that the twins share is left out" {
  coconut = "{opening}\n{hurried}\n1 trái dừa\n{closing}"
  expect shown([coconut, coconut.replace("dừa", "dứa")], 2, left_out: [hurried]) is none
}

test "the lines beyond a left-out one still tell twins apart" {
  coconut = "Món kho\n{opening}\n{hurried}\n1 trái dừa\n{closing}"
  pineapple = "Món xào\n{opening}\n{hurried}\n1 trái dứa\n{closing}"
  expect shown([coconut, pineapple], 3, left_out: [hurried])
    == some(["Món kho", opening, "1 trái dừa", closing])
}

// So few lines that twins are common. The last two are long enough to stand alone.
table Stock | text: Str {
  coconut   | "1 trái dừa"
  pineapple | "1 trái dứa"
  salt      | "Muối và tiêu"
  link      | "a.com"
  pork      | "Nửa ký thịt ba chỉ"
  beef      | "Thả thịt bò vào nồi cho thật kỹ"
  bundle    | "Thả thịt bó vào nồi cho thật kỹ"
}

data Draft { lines: List<Stock>, left_out: List<Stock> }
  where lines.size <= 9 and left_out.size <= 2

fn dish_from(draft: Draft) -> Dish {
  lines = draft.lines.map(stock => Line.of(stock.text))
  Dish {
    id: "",
    title: Line.of(""),
    lines,
    left_out: draft.left_out.map(stock => Text(stock.text)),
  }
}

fn passages_of(dishes: [Dish], dish: Size) -> List<Passage?> {
  List.filled_by(dishes[dish].lines.size, line => passage_at(dishes, Place { dish, line }))
}

// All that she has to go by.
fn look_of(passage: Passage) -> List<List<Text>> {
  [passage.before, [passage.line], passage.after].map(
    lines => lines.filter(line => line.text != "a.com").map(line => line.bare)
  )
}

test "whatever is left out, cards that look alike have one answer" (draft: Draft, out: Stock) {
  // The second recipe is the first with other marks, and other lines left out.
  lines = draft.lines.map(stock => match stock {
    :coconut => Stock.pineapple
    :beef => :bundle
    else => stock
  })

  dishes = [dish_from(draft), dish_from(Draft { lines, left_out: [out] })]
  all = (passages_of(dishes, 0) + passages_of(dishes, 1)).filter_map(passage => passage)
  for one in all {
    for other in all {
      expect look_of(one) != look_of(other) or one.line.text == other.line.text
    }
  }
}

test "leaving lines out adds no card, and changes none of another recipe's" (a: Draft, b: Draft) {
  dishes = [dish_from(a), dish_from(b)]
  whole = [dish_from(Draft { ..a, left_out: [] }), dish_from(b)]
  expect passages_of(dishes, 1) == passages_of(whole, 1)
  for at, passage in passages_of(whole, 0) {
    expect passage is not none or passages_of(dishes, 0)[at] is none
  }
}

test "a copy with no marks changes none of a recipe's cards" (draft: Draft) {
  dish = dish_from(draft)
  unmarked = Dish { ..dish, lines: dish.lines.map(line => Line.of(line.bare)) }
  expect passages_of([dish, unmarked], 0) == passages_of([dish], 0)
}
