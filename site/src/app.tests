import random
import test_tabs { css, open_tab }
import ./helpers { answer, coconut, open_and_read_review, open_with, paste_recipe, pineapple, soup }
import ./rules/recipes { samples }

with test_tabs

test "the example in README.md runs as it's shown" {
  tab = open_tab("/")
  expect paste_recipe(tab, "Chè dừa", "{coconut}\n{pineapple}") == "2 lines to restore."
  tab.click("Practice")
  expect tab.texts(css(".sheet :is(h2, p)")) == [
    "Chè dua",
    "Cho dua vao noi roi nau them nam phut",
    "Cat dua thanh mieng nho roi de cho rao",
  ]

  answer(tab, "Cho dứa vào nồi rồi nấu thêm năm phút")
  expect tab.texts(css(".verdict h2")) == ["1 word to look at again"]
  expect tab.texts(css(".scores li")) == ["Vowel shape 9 of 9", "Tone 8 of 9", "đ Crossed d 1 of 1"]
  expect tab.texts(css(".corrections p")) == [
    "dừa you wrote dứa",
    "Tone: huyền (falling), not sắc (rising)",
    "Lookalike: your recipes have both dừa (coconut) and dứa (pineapple). They’ll come back side by side.",
  ]

  tab.click("Next")
  answer(tab, "Cawts duwas thanhf mieengs nhor rooif ddeer cho raos")
  expect tab.is_visible("Đúng rồi! Just as it was written.")
  tab.click("Next")
  expect tab.is_visible("Same letters, different words")
    and tab.texts(css(".tile")) == ["dua", "dua"]
  expect open_and_read_review(tab) == ["0 1 0", "dừa Mar 2, 2027 4"]
}

test "every screen fits a phone, even with a word that can't be broken" {
  set_time_limit(120s)
  long = "https://example.com/" + "x".repeat(80)
  tab = open_with(["{long} Đổ nước nghiêng nghiêng\n{soup}"], "/recipes/r1/practice")
  tab.resize(340, 700)
  tab.press("d")
  expect not tab.overflows_horizontally(css("html"))
  tab.press("enter")
  expect not tab.overflows_horizontally(css("html"))
  for address in [
    "/", "/recipes/r1", "/recipes/r1/edit", "/lookalikes", "/lookalikes/ca", "/side-by-side",
    "/progress", "/review",
  ] {
    tab.visit(address)
    expect not tab.overflows_horizontally(css("html"))
  }
}

test "a likeness fits a phone, with a word that can't be broken in the line and the recipe's name" {
  long = "https://example.com/" + "x".repeat(80)
  tab = open_with(["{long} {soup}"], "/")
  tab.resize(340, 700)
  _ = paste_recipe(tab, long, soup.replace("dừa", "dứa"))
  for address in ["/recipes/r1", "/recipes/r1/edit"] {
    tab.visit(address)
    expect tab.has_text(css("main"), "like a line in {long}")
    expect not tab.overflows_horizontally(css("html"))
  }
}

test "no session of random steps breaks the page" {
  set_time_limit(120s)
  tab = open_tab(each("/", "/recipes/canh-chua/practice", "/side-by-side", "/recipes/pho-bo/edit"))
  tab.run_random_steps(80)
}

// Recipes of thirty lines each, made of the samples' words.
fn cookbook(size: Int) -> List<Text> {
  var rng = random.new(1)
  words = samples().flat_map(recipe => recipe.text.words().list().map(word => Text(word)))
  List.filled_by(size, _ => List.filled_by(30, _ => rng.sample(words, 9).join(" ")).join("\n"))
}

test "a cookbook of a hundred recipes can be practiced and added to" {
  set_time_limit(120s)
  tab = open_with(cookbook(100), "/")
  expect tab.count(css(".dish")) == 100
  tab.click("Practice Món 100")
  expect tab.count(css(".tile")) == 9
  tab.click(css(".tones button[aria-label^='sắc']"))
  expect tab.is_enabled("Check")
  tab.click("Check")
  expect tab.is_visible("Next")
  tab.visit("/new")
  expect tab.is_visible("Save")
  tab.type("Name of the dish", "Canh")
  tab.paste("Recipe", soup)
  expect tab.is_visible("3 lines to restore.")
  tab.click("Save")
  expect tab.is_visible("0 of 3 lines restored")
}
