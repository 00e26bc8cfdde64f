// The waiting words on Review, and Words to watch on Progress.
import test_tabs { BrowserTab, css }
import ../helpers { answer, open_and_read_review, open_with, pour }

with test_tabs

fn miss_27_words() -> BrowserTab {
  text = "{pour}\nThả thịt bò xuống, nhớ vớt bọt cho kỹ\nCắt dứa thành miếng nhỏ, để ráo, ăn nóng"
  tab = open_with([text], "/recipes/r1/practice")
  for line in [
    "Đỗ nuóc váo nòi ròi dùn tói khí sòi",
    "tha thit bo xuong nho vot bot chó ky",
    "cát dua thanh mieng nho de rao an nong",
  ] {
    answer(tab, line)
    expect tab.is_visible("9 words to look at again")
    tab.click("Next")
  }

  tab
}

fn expect_two_pages(tab: BrowserTab) {
  expect tab.count(css("tbody tr")) == 25
  tab.click("Next page")
  expect tab.count(css("tbody tr")) == 2
}

test "the waiting words come 25 to a page, and can't be sorted" {
  tab = miss_27_words()
  expect open_and_read_review(tab)[0] == "0 27 0"
  expect tab.texts(css("th")) == ["Word", "Due on", "Right answers to go"]
  expect tab.texts(css("th button")) == []
  expect_two_pages(tab)
}

test "the words to watch come 25 to a page, and can be sorted by all but the last slip" {
  tab = miss_27_words()
  tab.visit("/progress")
  expect tab.texts(css("th")) == ["Word", "Last slip", "What was wrong", "Missed", "Asked"]
  expect tab.texts(css("th button")) == ["Word", "What was wrong", "Missed", "Asked"]
  expect_two_pages(tab)
  tab.click(css("th button", text: "Word"))
  expect tab.texts(css("tbody tr"))[0].starts_with("ăn an")
}
