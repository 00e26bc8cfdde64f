import test_tabs { BrowserTab, css }
import ../helpers { answer, asked, open_with, paste_recipe }

with test_tabs

const snails = "Nướng ốc trên than hồng rồi ăn với cơm nóng\nNguồn: https://example.com/oc-nuong"

test "a link is shown as it was pasted, and is neither asked nor a lookalike" {
  tab = open_with([snails], "/recipes/r1/practice")
  expect asked(tab) == ["Nuong oc tren than hong roi an voi com nong"]
  expect tab.texts(css(".around")) == ["Nguon: https://example.com/oc-nuong"]
  tab.click("Skip")
  expect asked(tab) == ["Nguon: https://example.com/oc-nuong"]
  expect tab.texts(css(".tile")) == ["Nguon"]
  tab.visit("/lookalikes")
  expect tab.count(css(".family")) == 0 and tab.has_text(css("hgroup"), "have 0 sets of words")
}

test "a link may be typed or left out, and isn't scored" {
  line = "Xem thêm ở example.com/oc-nuong rồi nướng ốc ăn với cơm nhé"
  tab = open_with([line], "/recipes/r1/practice")
  expect tab.count(css(".tile")) == 10
  answer(tab, each(line, "Xem thêm ở rồi nướng ốc ăn với cơm nhé"))
  expect tab.is_visible("Đúng rồi! Just as it was written.")
  tab.visit("/progress")
  expect tab.is_visible("From your last 10 syllables.")
}

test "a long link stays in its line, and wraps on a phone" {
  set_time_limit(120s)
  link = "https://example.com/mon-ngon/cach-lam-oc-nuong-mo-hanh-thom-ngon-don-gian-tai-nha-cho-ca-gia-dinh"
  line = "Xem {link} rồi nướng ốc trên than hồng nhé"
  tab = open_with([line], "/recipes/r1/practice")
  tab.resize(360, 700)
  expect asked(tab) == ["Xem {link} roi nuong oc tren than hong nhe"]
  expect tab.count(css(".tile")) == 8 and not tab.overflows_horizontally(css("html"))
  answer(tab, line)
  expect tab.has_text(css(".asked"), link) and not tab.overflows_horizontally(css("html"))
  tab.click("Next")
  expect tab.texts(css(".done li")) == [line] and not tab.overflows_horizontally(css("html"))
}

test "a full stop or a slash between two words doesn't make a link" {
  tab = open_with(["Cắt cá.Rửa sạch rồi thêm 1/2 chén muối/đường"], "/recipes/r1/practice")
  expect tab.texts(css(".tile"))
    == ["Cat", "ca", "Rua", "sach", "roi", "them", "chen", "muoi", "duong"]
}

fn is_refused(tab: BrowserTab, text: Str) -> Bool {
  tab.type("Name of the dish", "Món mới")
  tab.paste("Recipe", text)
  tab.click("Save")
  tab.address() == "/new" and tab.has_text(css("#intake.danger"), "too little to recognize")
}

test "a link isn't enough to recognize a line by, though a saved recipe still opens" {
  text = "Phở bò\nhttps://www.example.com/cach-nau-pho-bo"
  expect is_refused(open_with([], "/new"), text)

  tab = open_with([text], "/recipes/r1")
  expect tab.texts(css(".count")) == ["0 of 0 lines restored"]
  expect tab.texts(css(".line")) == [
    "Phở bò Too little around it to ask",
    "https://www.example.com/cach-nau-pho-bo No marks to restore",
  ]
}

test "a link doesn't tell two passages apart, nor does the lack of one" {
  tab = open_with(["Cho dừa vào nồi rồi nấu thêm năm phút\nhttps://example.com/che"], "/new")
  ending = each("\nhttps://example.com/canh", " https://example.com/canh", "")
  line = "Cho dứa vào nồi rồi nấu thêm năm phút"
  _ = paste_recipe(tab, "Chè", "{line}{ending}")
  expect tab.is_visible("0 of 0 lines restored")
  expect tab.texts(css(".line small"))[0] == "Looks like a line in Món 1"
}

test "progress from when links were asked still opens, and a mix-up with one isn't due" {
  tab = open_with([snails], "/")
  lines = `"nướng ốc trên than hồng rồi ăn với cơm nóng":{"standing":"restored","turn":1},`
    + `"nguồn https example com oc nuong":{"standing":"missed","turn":2}`
  mixup = `[{"bare":"com","first":"com","second":"cơm"},{"times":1,"passes":0,"turn":2}]`
  recent = `["Nguồn","Nguồn"],["com","cơm"]`
  tab.store(
    :local,
    "progress",
    "\{\"turn\":2,\"lines\":\{{lines}},\"mixups\":[{mixup}],\"recent\":[{recent}]}",
  )
  tab.reload()
  expect tab.texts(css(".dish small")) == ["1 of 2 lines restored"]
  expect tab.count(css(".badge")) == 0
  tab.click("Practice Món 1")
  expect tab.is_visible(css(".steps[aria-label='0 of 2 checked']"))
}
