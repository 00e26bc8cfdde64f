import test_tabs { BrowserTab, css, role }
import unicode
import ../helpers { answer, asked, open_with, soup, tap_all }

with test_tabs

const field = "The underlined words, with their marks"

fn open_typing() -> BrowserTab {
  tab = open_with([soup], "/recipes/r1/practice")
  tab.click("Type it")
  tab
}

test "each line can be typed in a different way, and the method is remembered" {
  tab = open_typing()
  for text in [
    "ddoor nuowcs duwaf vaof nooif",
    unicode.nfd("Cho 200 g cá và cà chua."),
    "hoà d9uong72 với muối",
  ] {
    expect tab.is_focused(field) and tab.value(field) == ""
    tab.type(field, text)
    tab.press("enter")
    expect tab.is_visible("Đúng rồi! Just as it was written.")
    tab.press("enter")
  }

  expect tab.is_visible("Giỏi quá! 3 of 3 just as written")
  tab.reload()
  expect tab.is_visible(field)
}

test "a line with digits among its letters is right when it's typed as it was pasted" {
  lines = ["B1: rửa cá", "Bước2: ướp cá", "Hầm 1h30 cho mềm", "Nướng ở 180ºC"]
  tab = open_with([lines.join("\n")], "/recipes/r1/practice")
  tab.click("Type it")
  for line in lines {
    tab.type(field, line)
    tab.press("enter")
    tab.press("enter")
  }

  expect tab.is_visible("Giỏi quá! 4 of 4 just as written")
}

test "the line shows how each word was read" {
  tab = open_typing()
  tab.type(field, "ddoor nuoc71 du")
  expect asked(tab) == ["Đổ nước dua vao noi."]
  expect tab.texts(css(".tile[aria-current=true]")) == ["dua"]
}

test "a typo or an unfinished line is pointed out, and isn't marked" {
  tab = open_typing()
  for (text, message) in [
    ("", "Keep going. The next word is “do”."),
    ("đổ nướt dừa vào nồi", "“nướt” doesn’t have the letters of “nuoc”, which comes next."),
    ("đổ nước dừa vào nồi nha", "“nha” is one word too many."),
    ("do nuoc dua vao noi", "There are no marks on it yet."),
  ] {
    tab.type(field, text)
    expect not tab.is_visible(role(:alert))
    tab.click("Check")
    expect tab.texts(role(:alert)) == [message] and tab.is_focused(field)
  }

  expect tab.stored(:local, "progress") is none
}

test "a word that isn't asked may be copied or omitted, but not typed in Telex" {
  line = "Phết pâté lên bánh mì rồi ăn cho nóng"
  tab = open_with([line], "/recipes/r1/practice")
  expect asked(tab) == ["Phet pâté len banh mi roi an cho nong"] and tab.count(css(".tile")) == 8
  answer(tab, line.replace("pâté", "paates"))
  expect tab.texts(role(:alert))
    == ["“paates” doesn’t have the letters of “len”, which comes next."]
  expect tab.stored(:local, "progress") is none
  answer(tab, line.replace("pâté ", each("pâté ", "")))
  expect tab.is_visible("Đúng rồi! Just as it was written.")
}

test "changing the method keeps the marks so far" {
  tab = open_typing()
  tab.type(field, "ddoor nuo")
  tab.click("Tap the marks")
  expect asked(tab) == ["Đổ nuoc dua vao noi."]
  tab.click("Type it")
  expect tab.value(field) == "ddoor nuo"

  tab.click("Tap the marks")
  tap_all(tab, ["sắc"])
  tab.click("Type it")
  expect tab.value(field) == "Đố nuoc dua vao noi"
}
