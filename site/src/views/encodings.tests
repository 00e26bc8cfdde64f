// Text from a PDF, which can write ì as a dotless i and an accent.
import test_tabs { BrowserTab, css }
import ../helpers { answer, asked, open_with, paste_recipe, restore_line }

with test_tabs

const usual = "Luộc mì cho chín rồi vớt mì ra tô"
const pasted = "Luộc mı\u{300} cho chı\u{301}n rồi vớt mì ra tô"

test "a dotless i with a tone is asked like any other i, and gives no lookalike" {
  tab = open_with([], "/")
  _ = paste_recipe(tab, "Mı\u{300} xào", pasted)
  tab.click("Edit")
  expect tab.value("Recipe") == pasted
  tab.click("Save")
  tab.click("Practice")
  expect asked(tab) == ["Luoc mi cho chin roi vot mi ra to"] and tab.count(css(".tile")) == 9
  expect tab.texts(css(".sheet h2")) == ["Mi xào"]
  tab.visit("/lookalikes")
  expect tab.count(css(".family")) == 0
}

test "a toned i is right with or without its dot, in the recipe or in the answer" {
  tab = open_with([each(usual, pasted)], "/")
  restore_line(tab, each(usual, pasted))
  expect tab.is_visible("Đúng rồi! Just as it was written.")
}

test "another tone on a dotless i is a tone mistake, and nothing else" {
  tab = open_with([pasted], "/recipes/r1/practice")
  answer(tab, usual.replace_first("mì", "mí"))
  expect tab.texts(css(".is-wrong .original")) == ["mì"]
  expect tab.texts(css(".corrections li"))
    == ["mì you wrote mí Tone: huyền (falling), not sắc (rising)"]
}

// These were saved while the page didn't read such an i.
fn open_as_saved(left_out: Str) -> BrowserTab {
  tab = open_with([], "/")
  tab.store(
    :unsent,
    "recipes",
    `[{"id":"r1","title":"Mì","text":"` + pasted + `","left_out":[` + left_out + "]}]",
  )
  tab.store(
    :local,
    "progress",
    `{"turn":1,"lines":{"` + pasted.replace("L", "l") + `":{"standing":"restored","turn":1}}}`,
  )
  tab.visit("/recipes/r1")
  tab
}

test "a line that was saved with a dotless i is still restored, even after a skip, until she misses it" {
  tab = open_as_saved("")
  expect tab.is_visible("1 of 1 line restored")
  tab.click("Practice")
  tab.click("Skip")
  tab.visit("/recipes/r1")
  expect tab.is_visible("1 of 1 line restored")
  restore_line(tab, pasted.replace("tô", "to"))
  tab.visit("/recipes/r1")
  expect tab.is_visible("Try again")
}

test "a line that was saved with a dotless i stays out, even after an edit, until she brings it back" {
  tab = open_as_saved("\"{pasted}\"")
  if each(false, true) {
    tab.click("Edit")
    tab.type("Recipe", "{pasted}\n***")
    tab.click("Save")
  }

  tab.click("Bring back line 1")
  tab.reload()
  expect tab.is_visible("1 of 1 line restored")
}
