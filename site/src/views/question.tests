import test_tabs { css }
import ../helpers { asked, open_with, soup, tap_all }

with test_tabs

test "a line is asked bare, with its title and its neighbors" {
  tab = open_with([soup], "/recipes/r1/practice")
  expect tab.texts(css(".sheet h2")) == ["Món 1"]
  expect asked(tab) == ["Do nuoc dua vao noi."]
  expect tab.texts(css(".around")) == ["Cho 200 g ca va ca chua."]

  tab.click("Skip")
  expect tab.texts(css(".around")) == ["Do nuoc dua vao noi.", "Hoa duong voi muoi."]
  expect tab.texts(css(".tile")) == ["Cho", "ca", "va", "ca", "chua"]
}

test "each kind of mark is chosen by itself, and a tone moves on to the next word" {
  tab = open_with([soup], "/recipes/r1/practice")
  expect tab.is_disabled("Check")
  tap_all(tab, ["đ", "ô"])
  expect asked(tab) == ["Đô nuoc dua vao noi."]
  expect tab.texts(css(".preview")) == ["Đô", "Đố", "Đồ", "Đổ", "Đỗ", "Độ"]

  tap_all(tab, ["hỏi", "ư", "ơ", "sắc"])
  expect asked(tab) == ["Đổ nước dua vao noi."]
  expect tab.is_focused(css(".tile", text: "dua")) and tab.is_enabled("Check")
}

test "a word can be gone back to, and its marks changed or taken off" {
  tab = open_with([soup], "/recipes/r1/practice")
  tap_all(tab, ["đ", "ơ", "nặng"])
  tab.click(css(".tile", text: "Đợ"))
  tap_all(tab, ["d", "ô"])
  expect asked(tab) == ["Dộ nuoc dua vao noi."]
  tap_all(tab, ["o", "ngang"])
  expect asked(tab) == ["Do nuoc dua vao noi."] and tab.is_disabled("Check")
}
