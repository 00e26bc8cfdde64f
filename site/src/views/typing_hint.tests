import test_tabs { BrowserTab, css, wait }
import unicode
import ../helpers { answer, asked, come_back, open_and_read_review, open_with, pour, restore_line }
import ../rules/helpers as rule_helpers { all_syllables, word }
import ../rules/letters { Tone }
import ../rules/reading { read_syllable }
import ../rules/syllable { Syllable }
import ../rules/typing { read_typed }

with test_tabs

// The usual name, Món 1, would be one more marked word on every card.
const names: List<Text> = ["Canh", "Cơm"]

fn hint(tab: BrowserTab) -> Text { tab.texts(css("#typing-hint")).join("") }

fn has_hint(tab: BrowserTab) -> Bool {
  ["Any Vietnamese keyboard", "Telex", "VNI"].all(part => hint(tab).contains(part))
}

// Those of the `spellings` that are on the screen, or in a label for a screen reader.
fn showing(tab: BrowserTab, spellings: [Str]) -> List<Text> {
  screen = unicode.nfc(unicode.lower(tab.screen()))
  spellings.filter(spelling => screen.contains(spelling)).map(spelling => Text(spelling))
}

const ways_to_write_water = ["nước", "nuowcs", "nuoc71"]

test "nước is hidden on its review card, until she checks" {
  var tab = open_with([pour], "/", names: names)
  restore_line(tab, pour.replace("nước", "nuốc"))
  come_back(edit tab, 1)
  tab.click("Start the review")
  expect asked(tab) == ["Đổ nuoc vào nồi rồi đun tới khi sôi"]
  expect showing(tab, ways_to_write_water) == [] and has_hint(tab)
  answer(tab, "nuowcs")
  expect showing(tab, ways_to_write_water) == ["nước"]
  expect open_and_read_review(tab) == ["0 1 0", "nước Mar 5, 2027 3"]
}

test "nước is hidden on its line's card, however the line was pasted" {
  tab = open_with([each(Text(pour), unicode.upper(pour), unicode.nfd(pour))], "/", names: names)
  tab.visit("/recipes/r1/practice")
  tab.click("Type it")
  expect showing(tab, ways_to_write_water) == [] and has_hint(tab)
}

test "nước is hidden on another word's review card, while it's due" {
  var tab = open_with([pour], "/", names: names)
  restore_line(tab, pour.replace("Đổ nước", "Đỗ nuốc"))
  come_back(edit tab, 1)
  tab.click("Start the review")
  expect asked(tab) == ["Do nuoc vào nồi rồi đun tới khi sôi"] and tab.texts(css(".tile")) == ["Do"]
  expect showing(tab, ways_to_write_water) == [] and has_hint(tab)
  expect showing(tab, ["đổ", "ddoor", "do963", "d9o63"]) == []
}

test "nước is hidden on its pair's card" {
  rice = "Mẹ dặn con nhớ cho nuoc vào nồi trước"
  tab = open_with([pour, rice], "/side-by-side/nuoc", names: names)
  tab.click("Type it")
  expect tab.texts(css(".tile")) == ["nuoc", "nuoc"]
  expect showing(tab, ways_to_write_water) == [] and has_hint(tab)
}

test "the tone buttons keep their names, even when one is asked" {
  tab = open_with(["Bánh hỏi ăn với thịt quay và rau sống"], "/recipes/r1/practice")
  expect tab.texts(css(".tones button small")) == ["ngang", "sắc", "huyền", "hỏi", "ngã", "nặng"]
}

fn tokens(text: Str) -> List<Str> {
  unicode.split_where(text, c => not unicode.is_letter(c) and not c.is_digit())
}

// A blank for each run of bare letters that Vietnamese has.
fn all_blanks() -> List<Syllable> {
  Map.of(all_syllables().map(text => word(text)), it => (it.bare(), it.stripped())).values()
}

// The words with marks that are anywhere on the screen, and whatever she'd get by copying any part
// of the hint into a blank.
fn spelled_out(tab: BrowserTab, blanks: [Syllable]) -> List<Syllable> {
  (screen, help) = (tab.screen(), hint(tab))
  marked = tokens(screen).filter_map(token => read_syllable(token)).filter(it => it.has_marks())
  marked + tokens(help).flat_map(token => blanks.filter_map(blank => read_typed(token, blank)))
}

// How the card comes to keep a word back.
type Secret = in_line | in_pair | in_review | due

// Opens a card to type, whose recipe has the `words`. A pair or a word's review is of the first.
fn open_hiding(words: [Syllable], secret: Secret) -> BrowserTab {
  written = words.map(it => it.written()).join(" ")
  retoned =
    words.map(it => it.with_tone(if it.tone == :heavy { :rising } else { :heavy }).written())
  var tab = open_with(["{pour} {written}"], "/", names: names)
  match secret {
    :in_line => tab.visit("/recipes/r1/practice")
    :in_pair => {
      tab = open_with(["{pour} {written}\nMẹ dặn con nhớ {retoned[0]}"], "/", names: names)
      tab.visit("/side-by-side/{words[0].bare()}")
    }
    :in_review | :due => {
      start = if secret == :due { pour.replace("Đổ", "Đỗ") } else { Text(pour) }
      restore_line(tab, "{start} {retoned.join(" ")}")
      come_back(edit tab, 1)
      tab.click("Start the review")
    }
  }

  tab.click("Type it")
  tab
}

// Adds to the line whatever its card spells out, until it spells out nothing new.
fn words_ever_spelled_out(blanks: [Syllable]) -> List<Syllable> {
  var found = Map<Text, Syllable>()
  loop {
    known = found.size
    tab = open_hiding(found.values(), :in_line)
    for it in spelled_out(tab, blanks) { _ = found.get_or_insert(it.bare(), it) }
    tab.close()
    if found.size == known { return found.values() }
  }
}

test "whatever a card can spell out, it doesn't when those letters are asked or due" {
  set_time_limit(120s)
  blanks = all_blanks()
  var words = words_ever_spelled_out(blanks)
  expect not words.is_empty()
  secret = Secret.all[each(0..Secret.all.size)]
  if secret is :in_pair | :in_review { words = [words[each(0..words.size)]] }

  // It's the letters that count, and not the marks or the capitals.
  if each(false, true) {
    words = words.map(it => word(unicode.upper(it.stripped().with_tone(:broken).written())))
  }

  tab = open_hiding(words, secret)
  hidden = words.map(it => it.bare())
  expect has_hint(tab)
  expect spelled_out(tab, blanks).filter(it => hidden.has(it.bare())).map(it => it.written()) == []
}

test "the keys of the hint's example type its word" {
  tab = open_hiding([], :in_line)
  expect hint(tab)
    == "Any Vietnamese keyboard works. Without one, "
      + "both truowngf (Telex) and truong72 (VNI) give trường."
  (example, ways) = (tab.texts(css("#typing-hint b")), tab.texts(css("#typing-hint kbd")))

  other = open_hiding([word(example[0])], :in_line)
  for keys in ways {
    other.type(css("#typed"), "{pour} {keys}")
    expect asked(other) == ["{pour} {example[0]}"]
  }
}

test "without an example, the hint has a key for each tone, which types that tone" {
  tab = open_hiding([word("trường")], :in_line)
  tones = Tone.all.filter(tone => tone != :level)
  expect hint(tab).contains(
    "For rising, falling, dipping, broken and heavy, Telex takes s f r x j and VNI takes 1 2 3 4 5."
  )
  expect tones.map(tone => tone.label).join(" ") == "rising falling dipping broken heavy"

  blanks = all_blanks()
  for keys in tab.texts(css("#typing-hint kbd")) {
    for at, key in keys.words().list() {
      tab.type(css("#typed"), "{pour} truong{key}")
      expect asked(tab) == ["{pour} {word("truong").with_tone(tones[at]).written()}"]
      expect blanks.filter(it => read_typed(it.bare() + key, it) != it.with_tone(tones[at])) == []
    }
  }
}

test "a due word takes the example off review cards alone, and only while it's due" {
  var tab = open_with(["{pour}\nTrường hợp nước cạn thì thêm chút nữa"], "/", names: names)
  restore_line(tab, pour.replace("Đổ", "Đỗ"))
  come_back(edit tab, 1)
  tab.visit("/recipes/r1/practice")
  tab.click("Skip")
  answer(tab, "Trương hợp nước cạn thì thêm chút nữa")

  // Only đổ is due, until midnight comes with its card on show.
  tab.visit("/review/practice")
  expect tab.texts(css(".tile")) == ["Do"] and hint(tab).contains("trường")
  wait(15h + 1m)
  expect has_hint(tab) and showing(tab, ["trường", "truowngf", "truong72"]) == []

  tab.visit("/recipes/r1/practice")
  expect asked(tab) == ["Do nuoc vao noi roi dun toi khi soi"] and hint(tab).contains("trường")
}
