import test_tabs { BrowserTab, css, open_tab }
import ../helpers { asked, open_with, soup, tap_all }

with test_tabs

// Writes "Dổ nuóc dừa vào nổi", for "Đổ nước dừa vào nồi".
fn slip_three_times(tab: BrowserTab) {
  tap_all(tab, ["ô", "hỏi", "sắc", "ư", "huyền", "huyền", "ô", "hỏi"])
  tab.click("Check")
}

test "each syllable is marked for its shape, its tone and its d" {
  tab = open_with([soup], "/recipes/r1/practice")
  slip_three_times(tab)
  expect tab.texts(css(".original")) == ["Đổ", "nước", "dừa", "vào", "nồi"]
  expect tab.texts(css(".is-wrong .original")) == ["Đổ", "nước", "nồi"]
  for at, label in ["Crossed d wrong", "Vowel shape wrong", "", "", "Tone wrong"] {
    pip = css(".word:nth-of-type({at + 1}) .pip-wrong")
    expect if label.is_empty() { tab.count(pip) == 0 } else { tab.name_of(pip) == label }
  }

  expect tab.count(css(".pips .pip-right")) == 9
  expect tab.texts(css(".verdict h2")) == ["3 words to look at again"]
  expect tab.texts(css(".scores li")) == ["Vowel shape 4 of 5", "Tone 4 of 5", "đ Crossed d 1 of 2"]
  expect tab.texts(css(".corrections li")) == [
    "Đổ you wrote Dổ Crossed d: đ, not d",
    "nước you wrote nuóc Vowel shape: ư and ơ, not u and o",
    "nồi you wrote nổi Tone: huyền (falling), not hỏi (dipping)",
  ]
}

test "the other customary tone position counts, and the original is still what's shown" {
  tab = open_with(["Hoà đường.\nKhuấy cho tan rồi để cho nguội."], "/recipes/r1/practice")
  tap_all(tab, ["huyền", "đ", "ư", "ơ", "huyền"])
  expect asked(tab) == ["Hòa đường."]
  tab.click("Check")
  expect tab.is_visible("Đúng rồi! Just as it was written.")
  expect tab.texts(css(".corrections li"))
    == ["Hoà you wrote Hòa That counts too. Yours is a customary place for the tone mark."]
}

test "a round ends with its totals, and another can follow" {
  tab = open_with([soup], "/recipes/r1/practice")
  slip_three_times(tab)
  tab.click("Next")
  tab.click("Skip")
  tap_all(tab, ["huyền", "đ", "ư", "ơ", "huyền", "ơ", "sắc", "ô", "sắc"])
  tab.click("Check")
  expect tab.is_visible(css(".steps[aria-label='2 of 2 checked']"))
  expect tab.is_visible(css(".step-wrong + .step-right"))
  tab.click("Next")
  expect tab.texts(css(".summary h2")) == ["1 of 2 just as written"]
  expect tab.texts(css(".scores strong")) == ["8 of 9", "8 of 9", "2 of 3"]
  expect tab.texts(css(".done .is-right")) == ["Hòa đường với muối."]

  tab.click("Another round")
  expect asked(tab) == ["Do nuoc dua vao noi."]
}

test "a double click on Check stops at the marks" {
  tab = open_with([soup], "/recipes/r1/practice")
  tap_all(tab, ["đ"])
  tab.double_click("Check")
  expect tab.is_visible("Next") and tab.is_visible(css(".steps[aria-label='1 of 3 checked']"))
}

test "a round that's all skipped has no score" {
  tab = open_with([soup], "/recipes/r1/practice")
  for _ in 0..3 { tab.click("Skip") }
  expect tab.is_visible("Nothing was marked")
}

test "another round goes on past the lines that were skipped" {
  tab = open_tab("/recipes/canh-chua/practice")
  for _ in 0..5 { tab.click("Skip") }
  tab.click("Another round")
  expect asked(tab) == ["Phi toi cho thom roi do nuoc vao noi."]
}
