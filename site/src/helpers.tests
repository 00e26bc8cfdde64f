// Steps that the page tests share.
import json
import test_tabs { BrowserTab, css, open_tab, wait }
import ./rules/recipes { Recipe }

pub const soup = "Đổ nước dừa vào nồi.\nCho 200 g cá và cà chua.\nHòa đường với muối."

// Each of these has enough words to be asked alone.
pub const pour = "Đổ nước vào nồi rồi đun tới khi sôi"
pub const beef = "Thả thịt bò vào nồi, nhớ vớt bọt cho kỹ"
pub const coconut = "Cho dừa vào nồi rồi nấu thêm năm phút"
pub const pineapple = "Cắt dứa thành miếng nhỏ rồi để cho ráo"

// Opens the page with these recipes in place of the samples. Their ids are r1, r2 and so on, and
// those that have no `names` are called Món 1, Món 2 and so on.
pub fn open_with(texts: [Str], address: Str, names: [Text] = []) -> BrowserTab {
  recipes = List.filled_by(texts.size, at => Recipe {
    id: "r{at + 1}",
    title: names.get(at) else "Món {at + 1}",
    text: texts[at],
  })

  tab = open_tab("/")
  tab.store(:unsent, "recipes", json.encode(recipes))
  tab.visit(address)
  tab
}

// Pastes a new recipe and presses Save. Returns what the editor said of it before that.
pub fn paste_recipe(tab: BrowserTab, name: Str, text: Str) -> Text {
  tab.visit("/new")
  tab.type("Name of the dish", name)
  tab.paste("Recipe", text)
  said = tab.texts(css("#intake"))[0]
  tab.click("Save")
  said
}

pub fn asked(tab: BrowserTab) -> List<Text> { tab.texts(css(".asked")) }

pub fn tap_all(tab: BrowserTab, labels: [Str]) {
  for label in labels { tab.click(css(".pad button[aria-label^='{label}']")) }
}

// Restores the soup's first line, which has to be the one that's being asked.
pub fn restore_first_line(tab: BrowserTab) {
  tap_all(tab, ["đ", "ô", "hỏi", "ư", "ơ", "sắc", "ư", "huyền", "huyền", "ô", "huyền"])
  tab.click("Check")
}

// Types an answer to the card that's on show, and presses Check.
pub fn answer(tab: BrowserTab, text: Str) {
  tab.click("Type it")
  tab.type("The underlined words, with their marks", text)
  tab.click("Check")
}

pub fn restore_line(tab: BrowserTab, text: Str) {
  tab.visit("/recipes/r1/practice")
  answer(tab, text)
}

// Opens Review, some days later. The page is closed meanwhile, so that its timer needn't run.
pub fn come_back(edit tab: BrowserTab, days: Int) {
  tab.close()
  wait(24h * days)
  tab = open_tab("/review")
}

// What the open Review screen says: how many words are due, waiting and learned, and then the rows
// of its table.
pub fn read_review(tab: BrowserTab) -> List<Text> {
  [tab.texts(css(".counts dd")).join(" ")] + tab.texts(css("tbody tr"))
}

pub fn open_and_read_review(tab: BrowserTab) -> List<Text> {
  tab.visit("/review")
  read_review(tab)
}
