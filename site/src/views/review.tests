import json
import test_tabs { BrowserTab, css, open_blank_tab, open_tab, wait }
import ../helpers { open_with }
import ../rules/recipes { Recipe }

with test_tabs

const salt = "Thêm một muỗng muối rồi khuấy cho đều tay"

fn answer(tab: BrowserTab, text: Str) {
  tab.click("Type it")
  tab.type(css("#typed"), text)
  tab.click("Check")
}

fn restore_line(tab: BrowserTab, text: Str) {
  tab.visit("/recipes/r1/practice")
  answer(tab, text)
}

// The clock starts on the morning of 1 March.
fn miss_spoon() -> BrowserTab {
  tab = open_with([salt], "/")
  restore_line(tab, salt.replace("muỗng", "muổng"))
  tab
}

// The page is closed meanwhile, so that its timer needn't run.
fn come_back(edit tab: BrowserTab, days: Int) {
  tab.close()
  wait(24h * days)
  tab = open_tab("/review")
}

// The words that are due, waiting and learned, and then the rows of the list.
fn on_show(tab: BrowserTab) -> List<Text> {
  [tab.texts(css(".counts dd")).join(" ")] + tab.texts(css("tbody tr"))
}

fn standing(tab: BrowserTab) -> List<Text> {
  tab.visit("/review")
  on_show(tab)
}

test "with no words, Review says how they get there" {
  tab = open_with([salt], "/")
  tab.click("Review")
  expect tab.texts(css(".counts div")) == ["Due 0", "Waiting 0", "Learned 0"]
  expect tab.has_text(css(".empty"), "Get a word wrong on any card")
}

test "a word that's missed at 23:50 in Los Angeles is due by 00:01, with the page left open" {
  tab = open_blank_tab()
  tab.set_time_zone("America/Los_Angeles")
  wait(22h + 50m)
  tab.visit("/")
  tab.store(:unsent, "recipes", json.encode([Recipe { id: "r1", title: "Món 1", text: salt }]))
  restore_line(tab, salt.replace("muỗng", "muổng"))
  expect standing(tab) == ["0 1 0", "muỗng Mar 2, 2027 4"] and tab.count(css(".empty")) == 0
  restore_line(tab, salt)
  expect standing(tab) == ["0 1 0", "muỗng Mar 2, 2027 4"]

  wait(9m)
  expect tab.count(css(".badge")) == 0
  wait(2m)
  expect on_show(tab) == ["1 0 0"] and tab.texts(css("nav .badge")) == ["1 due"]
  expect not tab.screen().contains("muỗng")
}

test "a waiting word is listed, and a due one isn't" {
  var tab = miss_spoon()
  come_back(edit tab, 1)
  restore_line(tab, salt.replace("Thêm", "Them"))
  expect standing(tab) == ["1 1 0", "thêm Mar 3, 2027 4"]
}

test "progress from before the review opens with its scores, and nothing to review" {
  var tab = open_with([salt], "/")
  tab.store(
    :local,
    "progress",
    `{"turn":1,"lines":{"thêm một muỗng muối rồi khuấy cho đều tay":{"standing":"missed","turn":1}},`
      + `"mixups":[],"recent":[["một","một"],["muỗng","muổng"]]}`,
  )
  tab.visit("/progress")
  expect tab.is_visible("From your last 2 syllables.") and tab.count(css(".alert")) == 0
  expect tab.texts(css("tbody tr")) == ["muỗng muổng Tone 1 1"]
  come_back(edit tab, 1)
  expect on_show(tab) == ["0 0 0"]
}
