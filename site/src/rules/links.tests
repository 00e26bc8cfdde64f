import unicode
import ./cards { Card }
import ./collection { Collection }
import ./helpers { collection_of, first_card }
import ./lines { split_lines }
import ./typing { fill }

// A link of each kind, with parts that could pass for the words of a recipe.
table Link | text: Str {
  scheme   | "ftp://oc/nuong"
  www      | "www.ca-kho"
  com      | "example.com/com-ga?cho=dua"
  net      | "(me.net)"
  org      | "Xem:vi.wikipedia.org/wiki/Dứa"
  vn       | "dừa.vn"
  long     | "https://a.io/cho-dua-vao-noi-roi-nau-them-nam-phut-cho-ca-nha-an-voi-com-nong-moi-ngon"
}

table Phrase | text: Str {
  coconut    | "Cho dừa vào nồi"
  snails     | "Nướng 2 con ốc, ăn với cơm nóng."
  fish       | "Cá kho"
  hurried    | "me chua"
  rule       | "***"
}

// The link goes before the word at `at`, or after the last, or else on a line of its own.
data Insert { link: Link, at: u8, is_alone: Bool }

fn with_link(text: Str, insert: Insert?) -> Text {
  Insert { link, at, is_alone } = insert else return text
  if is_alone {
    return if at % 2 == 0 { "{link.text}\n{text}" } else { "{text}\n{link.text}" }
  }

  var words = text.words().list()
  words.insert(Int(at) % (words.size + 1), link.text)
  words.join(if at % 3 == 0 { "\u{a0}" } else { " " })
}

fn cards_of(collection: Collection) -> List<Card> {
  collection.asked.flat_map(places => places.map(place => Card(:line, [collection.passage(place)])))
}

// The answers to every card, and then every set of lookalikes.
fn drilled(texts: [Str]) -> List<List<Text>> {
  collection = collection_of(texts)
  cards_of(collection).map(card => card.answers().map(answer => answer.original.written()))
    + collection.families.values().map(family => family.entries.map(entry => entry.spelling))
}

test "recipes are drilled just as they would be without their links" (
  rows: List<(Phrase, Insert?, Insert?)>,
  has_twin: Bool,
) {
  // Four rows make at most eight lines, which are all within a passage's reach.
  some_rows = rows[..min(rows.size, 4)]
  plain = some_rows.map(row => row.0.text).join("\n")
  one = some_rows.map(row => with_link(row.0.text, row.1)).join("\n")
  other = some_rows.map(row => with_link(row.0.text.replace("dừa", "dứa"), row.2)).join("\n")
  expect if has_twin {
    drilled([one, other]) == drilled([plain, plain.replace("dừa", "dứa")])
  } else {
    drilled([one]) == drilled([plain])
  }
}

test "a paragraph is cut just as it would be without its links, and none of those is cut" (
  rows: List<(Phrase, Link?, u8)>,
) {
  plain = rows.map(row => row.0.text).join(" ")
  inserts = rows.map(((_, link, at)) => link.map(it => Insert { link: it, at, is_alone: false }))
  lines =
    split_lines(List.filled_by(rows.size, at => with_link(rows[at].0.text, inserts[at])).join(" "))
  expect lines.map(line => line.spelling) == split_lines(plain).map(line => line.spelling)
  for link in Link.all {
    expect lines.sum(line => line.text.split_text(link.text).list().size - 1)
      == rows.count(row => row.1 == link)
  }
}

test "a line is right with its link, without it, or with it in another encoding" (insert: Insert) {
  plain = "Nướng 2 con ốc với dừa, ăn với cơm nóng"
  pasted = with_link(plain, Insert { ..insert, is_alone: false })
  card = first_card(collection_of([pasted]))
  for text in [pasted, plain, unicode.nfd(pasted)] {
    typed = fill(card, text)
    expect (typed.filled, typed.stray) == (9, none) and typed.card.is_right()
  }
}

test "a link has :// or www., or a domain in small letters with no letter after it" {
  for run in [
    "://", "ftp://oc", "www.", "awww.Ngon", "a.com", "a.net/oc", "(a.org).", "a.vn2", "a.comp.com",
    "Nguồn:mẹ.vn", "me@a.com", "a.\u{200b}com",
  ] {
    expect is_link(run)
  }

  for run in [
    "cá.Rửa", "1/2", "muối/đường", "a:/b", "www", "WWW.A.COM", "cá.Com", "cá.cơm", "bơ.comté",
    "a.netơ", "a.com\u{ad}p", "com", "a.io/oc", "youtu.be/oc",
  ] {
    expect not is_link(run)
  }
}
