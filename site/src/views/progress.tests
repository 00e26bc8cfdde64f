import test_tabs { BrowserTab, css, open_tab, role }
import ../helpers { answer, open_with, restore_first_line, soup }

with test_tabs

// The originals are "Đổ nước dừa vào nồi" and "Cho cá và cà chua", and the first is answered twice.
fn practice() -> BrowserTab {
  tab = open_with([soup], "/recipes/r1/practice")
  for text in ["Dổ nuóc dừa vào nổi", "cho cá vả cá chua"] {
    answer(tab, text)
    tab.click("Next")
  }

  tab.reload()
  answer(tab, "Đổ nước dừa vào nối")
  tab.visit("/progress")
  tab
}

test "shapes, tones, crossed d's and lookalikes are scored separately" {
  tab = practice()
  expect tab.is_visible("From your last 15 syllables.")
  expect tab.texts(css(".totals li")) == [
    "Vowel shape 93% 14 of 15",
    "Tone 73% 11 of 15",
    "Crossed d 75% 3 of 4",
    "Lookalikes 50% 1 of 2",
  ]
}

test "each tone and letter has its score and her usual slip" {
  tab = practice()
  expect tab.texts(css(".tones li")) == [
    "a ngang 2 of 2",
    "á sắc 3 of 3",
    "à huyền 4 of 8 Usual slip: hỏi",
    "ả hỏi 2 of 2",
    "ã ngã Not met yet",
    "ạ nặng Not met yet",
  ]

  expect tab.texts(css(".letters li")) == [
    "a 8 of 8",
    "ă Not met yet",
    "â Not met yet",
    "e Not met yet",
    "ê Not met yet",
    "o 3 of 3",
    "ô 4 of 4",
    "ơ 1 of 2 Usual slip: o",
    "u 1 of 1",
    "ư 3 of 4 Usual slip: u",
    "d 2 of 2",
    "đ 1 of 2 Usual slip: d",
  ]
}

test "the words to watch are listed, the most missed first" {
  tab = practice()
  expect tab.texts(css("tbody tr")) == [
    "nồi nối Tone 2 2",
    "đổ dổ Crossed d 1 2",
    "nước nuóc Vowel shape 1 2",
    "và vả Tone 1 1",
    "cà cá Tone 1 1",
  ]
}

test "starting over asks first, and keeps the recipes" {
  tab = practice()
  tab.click("Start over")
  tab.click("Cancel")
  expect tab.count(css(".totals li")) == 4
  tab.click("Start over")
  tab.click("Erase")
  tab.click("Choose a recipe")
  expect tab.texts(css(".dish small")) == ["0 of 3 lines restored"]
    and tab.count(css(".badge")) == 0
}

test "starting over also replaces progress that was damaged while it asked" {
  tab = practice()
  tab.click("Start over")
  tab.store(:local, "progress", "\{")
  expect tab.is_visible(notice)
  tab.click("Erase")
  expect not tab.is_visible(notice)
  tab.reload()
  expect not tab.is_visible(notice) and tab.is_visible("Choose a recipe")
}

test "answers from two tabs are all counted" {
  first = open_with([soup], "/recipes/r1/practice")
  second = open_tab("/recipes/r1/practice")
  for tab in [first, second] { tab.press("d") }
  for tab in [first, second] { tab.press("enter") }

  first.visit("/progress")
  expect first.is_visible("From your last 10 syllables.")
}

const notice = "Your saved progress couldn’t be read, so it starts afresh."

// Checks one card, and returns the progress that was saved.
fn save_progress(tab: BrowserTab) -> Text {
  tab.visit("/recipes/r1/practice")
  restore_first_line(tab)
  tab.stored(:local, "progress") else panic("nothing was saved")
}

fn alerts(tab: BrowserTab, address: Str) -> List<Text> {
  tab.visit(address)
  tab.texts(role(:alert))
}

test "she's told if her progress can't be read, and can go on practicing" {
  tab = open_with([soup, soup], "/")
  expect alerts(tab, "/") == [] and alerts(tab, "/progress") == []
  tab.store(:local, "progress", save_progress(tab).first_bytes(40))
  tab.reload()
  expect alerts(tab, "/progress") == [notice] and alerts(tab, "/") == [notice]
  expect tab.texts(css(".dish h3")) == ["Món 1", "Món 2"]

  tab.click("Practice Món 1")
  restore_first_line(tab)
  tab.click("Leave this round")
  tab.click("Progress")
  expect tab.is_visible("From your last 5 syllables.") and not tab.is_visible(notice)
  tab.reload()
  expect tab.is_visible("From your last 5 syllables.") and not tab.is_visible(notice)
}

test "progress that's cut short anywhere, or has the wrong shape, is never lost in silence" {
  set_time_limit(120s)
  tab = open_with([soup], "/")
  saved = save_progress(tab)
  var damaged: List<Text> = ["[]", "7", saved.replace("restored", "done"), saved + "}"]
  for size in 0..saved.size { damaged.push(saved.first_bytes(size)) }

  tab.visit(each("/", "/progress"))
  for text in damaged {
    tab.store(:local, "progress", saved)
    expect not tab.is_visible(notice)
    tab.store(:local, "progress", text)
    expect (text, tab.is_visible(notice)) == (text, true)
  }
}

test "she's told of unreadable progress even if she saves over it before Recipes or Progress opens" {
  tab = open_with([soup], "/recipes/r1/practice")
  tab.store(:local, "progress", "\{")
  tab.reload()
  for _ in 0..each(1, 2) {
    if each(true, false) {
      tab.click("Skip")
    } else {
      for key in ["s", "enter", "enter"] { tab.press(key) }
    }
  }

  tab.click("Leave this round")
  expect tab.is_visible(notice)
  tab.click("Progress")
  expect tab.is_visible(notice)
}
