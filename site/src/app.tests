import random
import test_tabs { css, open_tab }
import ./helpers { open_with, paste_recipe, soup }
import ./rules/recipes { samples }

with test_tabs

test "every screen fits a phone, even with a word that can't be broken" {
  set_time_limit(120s)
  long = "https://example.com/" + "x".repeat(80)
  tab = open_with(["{long} Đổ nước nghiêng nghiêng\n{soup}"], "/recipes/r1/practice")
  tab.resize(340, 700)
  tab.press("d")
  expect not tab.overflows_horizontally(css("html"))
  tab.press("enter")
  expect not tab.overflows_horizontally(css("html"))
  for address in [
    "/", "/recipes/r1", "/recipes/r1/edit", "/lookalikes", "/lookalikes/ca", "/side-by-side",
    "/progress", "/review",
  ] {
    tab.visit(address)
    expect not tab.overflows_horizontally(css("html"))
  }
}

test "a likeness fits a phone, with a word that can't be broken in the line and the recipe's name" {
  long = "https://example.com/" + "x".repeat(80)
  tab = open_with(["{long} {soup}"], "/")
  tab.resize(340, 700)
  _ = paste_recipe(tab, long, soup.replace("dừa", "dứa"))
  for address in ["/recipes/r1", "/recipes/r1/edit"] {
    tab.visit(address)
    expect tab.has_text(css("main"), "like a line in {long}")
    expect not tab.overflows_horizontally(css("html"))
  }
}

test "no session of random steps breaks the page" {
  set_time_limit(120s)
  tab = open_tab(each("/", "/recipes/canh-chua/practice", "/side-by-side", "/recipes/pho-bo/edit"))
  tab.run_random_steps(80)
}

// Recipes of thirty lines each, made of the samples' words.
fn cookbook(size: Int) -> List<Text> {
  var rng = random.new(1)
  words = samples().flat_map(recipe => recipe.text.words().list().map(word => Text(word)))
  List.filled_by(size, _ => List.filled_by(30, _ => rng.sample(words, 9).join(" ")).join("\n"))
}

test "a cookbook of a hundred recipes can be practiced and added to" {
  set_time_limit(120s)
  tab = open_with(cookbook(100), "/")
  expect tab.count(css(".dish")) == 100
  tab.click("Practice Món 100")
  expect tab.count(css(".tile")) == 9
  tab.click(css(".tones button[aria-label^='sắc']"))
  expect tab.is_enabled("Check")
  tab.click("Check")
  expect tab.is_visible("Next")
  tab.visit("/new")
  expect tab.is_visible("Save")
  tab.type("Name of the dish", "Canh")
  tab.paste("Recipe", soup)
  expect tab.is_visible("3 lines to restore.")
  tab.click("Save")
  expect tab.is_visible("0 of 3 lines restored")
}
