import test_tabs { BrowserTab, css, open_tab }
import ../helpers { asked }

with test_tabs

fn heading(tab: BrowserTab) -> List<Text> { tab.texts(css(".sheet h2")) }

fn check_with_one_mark(tab: BrowserTab) {
  tab.click("Tap the marks")
  tab.click(css(".tones button[aria-label^='sắc']"))
  tab.click("Check")
}

test "the dish's name is bare where the line has its letters, until the card is checked" {
  tab = open_tab("/recipes/pho-bo/practice")
  expect asked(tab) == ["Mot ky xuong bo va nua ky thit nam"] and heading(tab) == ["Phở bo"]
  tab.click("Type it")
  tab.type("The underlined words, with their marks", "Một ký xương bò")
  expect heading(tab) == ["Phở bo"]
  check_with_one_mark(tab)
  expect heading(tab) == ["Phở bò"]

  tab.click("Next")
  expect asked(tab) == ["Gung, hanh tay, que va hoa hoi"] and heading(tab) == ["Phở bò"]
  check_with_one_mark(tab)
  expect heading(tab) == ["Phở bò"]
}

test "a word of the dish's name is bare if the line has its letters with other marks" {
  tab = open_tab("/recipes/canh-chua/practice")
  expect heading(tab) == ["Canh chua ca"]
  for _ in 0..5 { tab.click("Skip") }
  tab.click("Another round")
  expect heading(tab) == ["Canh chua cá"]
  for _ in 0..2 { tab.click("Skip") }
  expect asked(tab) == ["Cho dua va ca chua vao, nau them nam phut."]
  expect heading(tab) == ["Canh chua ca"]
}

test "a pair's card keeps its word bare in the name, even once it's checked" {
  tab = open_tab("/side-by-side/ca")
  check_with_one_mark(tab)
  expect tab.is_visible("Next") and heading(tab) == ["Canh chua ca", "Canh chua ca"]
}
