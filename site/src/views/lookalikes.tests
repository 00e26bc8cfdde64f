import test_tabs { BrowserTab, css, open_tab }
import ../helpers { answer, asked, coconut, open_with, pineapple, tap_all }

with test_tabs

const stew = "Đổ nước dừa vào nồi.\nThêm dừa nạo cho béo.\nĂn với cơm."
const sour = "Cắt dứa thành miếng.\nNấu với cá lóc cho chua."

// Answers the pair's card, with this word where dừa belongs. The sentences come in either order.
fn answer_pair(tab: BrowserTab, word: Str) {
  answer(tab, if asked(tab)[0].starts_with("Cắt") { "dứa {word}" } else { "{word} dứa" })
}

fn tell_apart(tab: BrowserTab) {
  answer_pair(tab, "dừa")
  expect tab.is_visible("Đúng rồi! Just as it was written.")
  tab.click("Next")
}

fn confuse_coconut() -> BrowserTab {
  tab = open_with([stew, sour], "/recipes/r1/practice")
  answer(tab, "đổ nước dứa vào nồi")
  tab
}

test "the lookalikes are listed with their meanings and their sentences" {
  tab = open_with([stew, sour], "/lookalikes")
  expect tab.texts(css(".family")) == ["dua dừa coconut dứa pineapple"]
  tab.click("dua")
  expect tab.texts(css(".entry li p"))
    == ["Đổ nước dừa vào nồi.", "Thêm dừa nạo cho béo.", "Cắt dứa thành miếng."]
  expect tab.texts(css(".entry mark")) == ["dừa", "dừa", "dứa"]
  expect tab.texts(css(".entry a")) == ["Món 1", "Món 1", "Món 2"]
}

test "a confused pair comes back in its own sentences, with the answer nowhere on show" {
  tab = confuse_coconut()
  expect tab.has_text(
    css(".corrections"),
    "your recipes have both dừa (coconut) and dứa (pineapple).",
  )
  tab.click("Next")
  tab.click("Skip")

  expect tab.is_visible("Same letters, different words")
  expect asked(tab).size == 2 and asked(tab).has("Cắt dua thành miếng.")
  expect tab.texts(css(".tile")) == ["dua", "dua"]
  expect tab.has_text(css(".sheet"), "Đổ nước dua vào nồi.")
  expect tab.has_text(css(".sheet"), "Thêm dua nạo cho béo.")
}

test "the dish's name doesn't give away the answer to a pair's card" {
  tab = open_tab("/side-by-side/ca")
  expect tab.texts(css(".sheet h2")) == ["Canh chua ca", "Canh chua ca"]
  tap_all(tab, ["sắc"])
  expect tab.texts(css(".tile"))[..2] == ["cá", "ca"]
}

test "a mix-up is listed until she has told the pair apart twice" {
  tab = confuse_coconut()
  tab.visit("/lookalikes")
  expect tab.texts(css(".badge")) == ["1 mixed up", "Mixed up"]
  tab.click("Sort out 1 mix-up")
  tell_apart(tab)
  tab.visit("/lookalikes/dua")
  expect tab.texts(css(".alert"))
    == ["You’ve mixed up dứa and dừa on 1 card. Tell them apart 1 more time."]

  tab.click("Practice side by side")
  tell_apart(tab)
  tab.click("Finish")
  expect tab.texts(css(".badge")) == ["Sorted out"] and tab.is_visible("Try a few pairs")
}

test "any slip on a pair's card brings the pair back, but only once she has mixed it up" {
  tab = open_with([coconut, pineapple], "/side-by-side/dua", names: ["Chè dừa", "Canh dứa"])
  answer_pair(tab, "dửa")
  expect tab.is_visible("1 word to look at again")
  tab.visit("/lookalikes")
  expect tab.texts(css(".badge")) == []

  tab.visit("/recipes/r1/practice")
  answer(tab, coconut.replace("dừa", "dứa"))
  for _ in 0..2 {
    tab.visit("/side-by-side/dua")
    tell_apart(tab)
  }

  tab.visit("/lookalikes")
  expect tab.texts(css(".badge")) == ["Sorted out"]

  tab.visit("/side-by-side/dua")
  answer_pair(tab, "dửa")
  tab.visit("/lookalikes/dua")
  expect tab.texts(css("nav .badge")) == ["1 mixed up"]
  expect tab.texts(css(".alert"))
    == ["You’ve mixed up dứa and dừa on 1 card. Tell them apart 2 more times."]
}

test "a mix-up goes when one of its words does" {
  tab = confuse_coconut()
  tab.visit("/recipes/r2")
  tab.click("Delete")
  tab.click("Lookalikes")
  expect tab.is_visible("Paste more recipes, and some are sure to turn up.")
  tab.visit("/side-by-side")
  expect tab.is_visible("Nothing was marked")
}

test "the families that are mixed up come first, and then the largest" {
  tab = open_tab("/recipes/canh-chua/practice")
  answer(tab, "một con cà lóc cắt khúc")
  tab.visit("/lookalikes")
  expect tab.texts(css(".family a"))[..4] == ["ca", "dua", "nam", "me"]
  expect tab.count(css(".family")) == 30 and tab.has_text(css("hgroup"), "have 30 sets of words")
}

test "a common word shows four of its sentences, and counts the rest" {
  tab = open_with([stew.replace(".", " dừa.\nNạo dừa."), sour], "/lookalikes/dua")
  expect tab.count(css(".entry li p")) == 5 and tab.is_visible("and 2 more")
}
