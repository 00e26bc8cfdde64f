// Steps that the page tests share.
import json
import test_tabs { BrowserTab, css, open_tab, wait }
import ./rules/recipes { Recipe }

pub const soup = "Đổ nước dừa vào nồi.\nCho 200 g cá và cà chua.\nHòa đường với muối."

// Opens the page with these recipes in place of the samples. Their ids are r1, r2 and so on.
pub fn open_with(texts: [Str], address: Str) -> BrowserTab {
  recipes = List.filled_by(texts.size, at => Recipe {
    id: "r{at + 1}",
    title: "Món {at + 1}",
    text: texts[at],
  })

  tab = open_tab("/")
  tab.store(:unsent, "recipes", json.encode(recipes))
  tab.visit(address)
  tab
}

// Pastes a new recipe and presses Save. Returns what the editor said of it before that.
pub fn paste_recipe(tab: BrowserTab, name: Str, text: Str) -> Text {
  tab.visit("/new")
  tab.type("Name of the dish", name)
  tab.paste("Recipe", text)
  said = tab.texts(css("#intake"))[0]
  tab.click("Save")
  said
}

pub fn asked(tab: BrowserTab) -> List<Text> { tab.texts(css(".asked")) }

pub fn tap_all(tab: BrowserTab, labels: [Str]) {
  for label in labels { tab.click(css(".pad button[aria-label^='{label}']")) }
}

// Restores the soup's first line, which has to be the one that's being asked.
pub fn restore_first_line(tab: BrowserTab) {
  tap_all(tab, ["đ", "ô", "hỏi", "ư", "ơ", "sắc", "ư", "huyền", "huyền", "ô", "huyền"])
  tab.click("Check")
}

pub fn answer(tab: BrowserTab, text: Str) {
  tab.click("Type it")
  tab.type(css("#typed"), text)
  tab.click("Check")
}

pub fn restore_line(tab: BrowserTab, text: Str) {
  tab.visit("/recipes/r1/practice")
  answer(tab, text)
}

// The page is closed meanwhile, so that its timer needn't run.
pub fn come_back(edit tab: BrowserTab, days: Int) {
  tab.close()
  wait(24h * days)
  tab = open_tab("/review")
}

// The words that are due, waiting and learned, and then the rows of the list.
pub fn on_show(tab: BrowserTab) -> List<Text> {
  [tab.texts(css(".counts dd")).join(" ")] + tab.texts(css("tbody tr"))
}

pub fn standing(tab: BrowserTab) -> List<Text> {
  tab.visit("/review")
  on_show(tab)
}
