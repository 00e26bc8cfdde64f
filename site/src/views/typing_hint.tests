import json
import test_tabs { BrowserTab, css, open_tab }
import unicode
import ../helpers { answer, asked, come_back, open_with, restore_line, standing }
import ../rules/recipes { Recipe }

with test_tabs

const water = "Đổ nước vào nồi rồi đun tới khi sôi"

fn open_soup(text: Str, others: [Recipe] = []) -> BrowserTab {
  tab = open_tab("/")
  tab.store(
    :unsent,
    "recipes",
    json.encode([Recipe { id: "r1", title: "Canh", text }][..] + others),
  )
  tab
}

fn hint(tab: BrowserTab) -> Text { tab.texts(css("#typing-hint")).join("") }

fn has_hint(tab: BrowserTab) -> Bool {
  ["Any Vietnamese keyboard", "Telex", "VNI"].all(part => hint(tab).contains(part))
}

// Those of the `spellings` that are on the screen, or in a label for a screen reader.
fn showing(tab: BrowserTab, spellings: [Str]) -> List<Text> {
  screen = unicode.nfc(unicode.lower(tab.screen()))
  spellings.filter(spelling => screen.contains(spelling)).map(spelling => Text(spelling))
}

const ways_to_write_water = ["nước", "nuowcs", "nuoc71"]

test "nước is hidden on its review card, until she checks" {
  var tab = open_soup(water)
  restore_line(tab, water.replace("nước", "nuốc"))
  come_back(edit tab, 1)
  tab.click("Start the review")
  expect asked(tab) == ["Đổ nuoc vào nồi rồi đun tới khi sôi"]
  expect showing(tab, ways_to_write_water) == [] and has_hint(tab)
  answer(tab, "nuowcs")
  expect showing(tab, ways_to_write_water) == ["nước"]
  expect standing(tab) == ["0 1 0", "nước Mar 5, 2027 3"]
}

test "nước is hidden on its line's card, however the line was pasted" {
  tab = open_soup(each(Text(water), unicode.upper(water), unicode.nfd(water)))
  tab.visit("/recipes/r1/practice")
  tab.click("Type it")
  expect showing(tab, ways_to_write_water) == [] and has_hint(tab)
}

test "nước is hidden on another word's review card, while it's due" {
  var tab = open_soup(water)
  restore_line(tab, water.replace("Đổ nước", "Đỗ nuốc"))
  come_back(edit tab, 1)
  tab.click("Start the review")
  expect asked(tab) == ["Do nuoc vào nồi rồi đun tới khi sôi"] and tab.texts(css(".tile")) == ["Do"]
  expect showing(tab, ways_to_write_water) == [] and has_hint(tab)
  expect showing(tab, ["đổ", "ddoor", "do963", "d9o63"]) == []
}

test "nước is hidden on its pair's card" {
  rice = Recipe { id: "r2", title: "Cơm", text: "Mẹ dặn con nhớ cho nuoc vào nồi trước" }
  tab = open_soup(water, others: [rice])
  tab.visit("/side-by-side/nuoc")
  tab.click("Type it")
  expect tab.texts(css(".tile")) == ["nuoc", "nuoc"]
  expect showing(tab, ways_to_write_water) == [] and has_hint(tab)
}

test "the tone buttons keep their names, even when one is asked" {
  tab = open_with(["Bánh hỏi ăn với thịt quay và rau sống"], "/recipes/r1/practice")
  expect tab.texts(css(".tones button small")) == ["ngang", "sắc", "huyền", "hỏi", "ngã", "nặng"]
}
