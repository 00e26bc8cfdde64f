import test_tabs { BrowserTab, css }
import ../helpers { asked, open_with, soup, tap_all }

with test_tabs

test "a line is asked bare, with its title and its neighbors" {
  tab = open_with([soup], "/recipes/r1/practice")
  expect tab.texts(css(".sheet h2")) == ["Món 1"]
  expect asked(tab) == ["Do nuoc dua vao noi."]
  expect tab.texts(css(".around")) == ["Cho 200 g ca va ca chua."]

  tab.click("Skip")
  expect tab.texts(css(".around")) == ["Do nuoc dua vao noi.", "Hoa duong voi muoi."]
  expect tab.texts(css(".tile")) == ["Cho", "ca", "va", "ca", "chua"]
}

test "only the marks are taken off a line, whether it's asked or beside one that is" {
  line = "B1: Nướng ĐÙI gà ở 180ºC (350°F), ½ giờ & 1h30′ cho pâté ✔"
  bare = "B1: Nuong DUI ga o 180ºC (350°F), ½ gio & 1h30′ cho pâté ✔"
  tab = open_with(["{line}\n{soup}"], "/recipes/r1/practice")
  expect asked(tab) == [bare]
  expect tab.texts(css(".tile")) == ["Nuong", "DUI", "ga", "o", "gio", "cho"]
  tab.click("Skip")
  expect tab.texts(css(".around"))[0] == bare
}

test "each kind of mark is chosen by itself, and a tone moves on to the next word" {
  tab = open_with([soup], "/recipes/r1/practice")
  expect tab.is_disabled("Check")
  tap_all(tab, ["đ", "ô"])
  expect asked(tab) == ["Đô nuoc dua vao noi."]
  expect tab.texts(css(".preview")) == ["Đô", "Đố", "Đồ", "Đổ", "Đỗ", "Độ"]

  tap_all(tab, ["hỏi", "ư", "ơ", "sắc"])
  expect asked(tab) == ["Đổ nước dua vao noi."]
  expect tab.is_focused(css(".tile", text: "dua")) and tab.is_enabled("Check")
}

test "a word can be gone back to, and its marks changed or taken off" {
  tab = open_with([soup], "/recipes/r1/practice")
  tap_all(tab, ["đ", "ơ", "nặng"])
  tab.click(css(".tile", text: "Đợ"))
  tap_all(tab, ["d", "ô"])
  expect asked(tab) == ["Dộ nuoc dua vao noi."]
  tap_all(tab, ["o", "ngang"])
  expect asked(tab) == ["Do nuoc dua vao noi."] and tab.is_disabled("Check")
}

fn press_all(tab: BrowserTab, keys: Str) {
  for key in keys.words() { tab.press(key) }
}

test "a whole line can be restored and checked from the keyboard" {
  tab = open_with([soup], "/recipes/r1/practice")
  press_all(tab, "enter d o r space 7 1 right w f space f space o f space space")
  expect asked(tab) == ["Đổ nước dừa vào nồi."]
  press_all(tab, "left backspace")
  expect asked(tab) == ["Đổ nước dừa vao nồi."]
  press_all(tab, "f enter")
  expect tab.is_visible("Đúng rồi! Just as it was written.")
  press_all(tab, "enter right s")
  expect asked(tab) == ["Cho 200 g cá va ca chua."]
}

test "the keys work with Shift, and the capitals stay the recipe's" {
  tab = open_with(["Đổ nước vào nồi rồi đun cho nước sôi"], "/recipes/r1/practice")
  press_all(tab, "shift+d shift+o shift+r right shift+w shift+s")
  expect asked(tab) == ["Đổ nước vao noi roi dun cho nuoc soi"]
}

// What the keys make of a word that has a tone. It's cleared again afterward.
fn after_pressing(tab: BrowserTab, keys: Str) -> Text {
  press_all(tab, "s {keys}")
  written = tab.texts(css(".tile"))[0]
  tab.press("backspace")
  written
}

test "every letter does the same with Shift, and nothing with Ctrl, Alt or Meta" {
  set_time_limit(120s)

  // It's no word, but it has a letter for every key.
  tab = open_with(["Đoae\nNgâm qua đêm cho mềm rồi đem nấu"], "/recipes/r1/practice")
  untouched = after_pressing(tab, "")
  for letter in "abcdefghijklmnopqrstuvwxyz".chars {
    plain = after_pressing(tab, "{letter}")
    expect (letter, plain != untouched) == (letter, "sfrxjzaeowd".contains("{letter}"))
    expect (letter, after_pressing(tab, "shift+{letter}")) == (letter, plain)
    for held in ["ctrl", "alt", "meta", "ctrl+shift", "alt+shift", "meta+shift"] {
      if plain != untouched { expect after_pressing(tab, "{held}+{letter}") == untouched }
    }
  }
}

test "the keys still work after a button is clicked" {
  tab = open_with([soup], "/recipes/r1/practice")
  tap_all(tab, ["đ"])
  press_all(tab, "o space w")
  expect asked(tab) == ["Đô nươc dua vao noi."]
}

test "holding Enter stops at the marks" {
  tab = open_with([soup], "/recipes/r1/practice")
  tab.press("d")
  tab.key_down("enter")
  for _ in 0..3 { tab.key_repeat("enter") }
  tab.key_up("enter")
  expect tab.is_visible("Next")
}

test "the help lists the keys, which do nothing while it's open" {
  tab = open_with([soup], "/recipes/r1/practice")
  tab.click("Keys")
  expect tab.has_text(css("dialog"), "ư, ơ or ă")
  press_all(tab, "d escape")
  expect asked(tab) == ["Do nuoc dua vao noi."]
  press_all(tab, "d")
  expect asked(tab) == ["Đo nuoc dua vao noi."]
}

test "the buttons show which marks the word has, and on a phone, which vowel takes the tone" {
  tab = open_with([soup], "/recipes/r1/practice")
  tab.resize(390, 800)
  press_all(tab, "right w s")
  expect tab.texts(css(".pad [aria-pressed=true]")) == ["ư", "ơ", "ớ sắc"]
  expect tab.texts(css(".preview")) == ["ơ", "ớ", "ờ", "ở", "ỡ", "ợ"]
}
