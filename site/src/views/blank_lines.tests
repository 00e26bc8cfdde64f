// Text from the web, whose blank lines can hold characters that can't be seen.
import json
import test_tabs { BrowserTab, css }
import ../helpers { coconut, open_with, paste_recipe }
import ../rules/recipes { Recipe }

with test_tabs

fn rows(tab: BrowserTab) -> List<Text> { tab.texts(css(".line")) }

test "a line of invisible characters has no row, and doesn't tell two cards apart" {
  blank = each("\u{200b}", "")
  twin = "Cho dứa vào nồi rồi nấu thêm năm phút"
  tab = open_with([], "/")
  _ = paste_recipe(tab, "Chè dừa", "{coconut}\n{blank}")
  first = tab.address()
  _ = paste_recipe(tab, "Chè dứa", "{blank}\n{twin}")
  for (address, row) in [
    (tab.address(), "{twin} Looks like a line in Chè dừa"),
    (first, "{coconut} Looks like a line in Chè dứa"),
  ] {
    tab.visit(address)
    expect rows(tab) == [row]
    tab.visit("{address}/practice")
    expect tab.count(css(".sheet")) == 0 and tab.is_visible("Nothing was marked")
  }
}

test "a line of invisible characters doesn't keep a line's neighbors out of reach" {
  spices = ["Tỏi", "Ớt", "Gừng", "Sả", "Hành", "Nghệ", "Riềng", "Tiêu"]
  tab = open_with([], "/")
  expect paste_recipe(tab, "Gia vị", spices.join("\n\u{200b}\n")) == "8 lines to restore."
  expect rows(tab).size == 8
  expect paste_recipe(tab, "Thiếu", spices[..7].join("\n\u{200b}\n"))
    .starts_with("That’s too little to recognize")
  expect tab.address() == "/new"
}

test "a name of nothing but invisible characters is no name" {
  tab = open_with([], "/")
  _ = paste_recipe(tab, "\u{200b} \u{3164}", coconut)
  expect tab.is_visible("Give it a name. That’s shown with each line.")
}

test "choices that were saved while invisible characters made lines, or joined them, still stand" {
  (source, note) = ("Xem thêm ở a.com.", "Con nho bo it duong nhé.")
  recipe = Recipe {
    id: "r1",
    title: "Chè",
    text: "{coconut}\n\u{200b}\n{source}\u{200b} {note}",
    left_out: ["", "{source} {note}"],
  }

  tab = open_with([], "/")
  tab.store(:unsent, "recipes", json.encode([recipe]))
  tab.visit("/recipes/r1")
  expect rows(tab)
    == ["Cho dua vao noi roi nau them nam phut", "{source}\u{200b} Left out", "{note} Left out"]
  tab.click("Bring back line 2")
  expect tab.is_visible("0 of 2 lines restored")
}
