// Steps that the page tests share.
import json
import test_tabs { BrowserTab, css, open_tab }
import ./rules/recipes { Recipe }

pub const soup = "Đổ nước dừa vào nồi.\nCho 200 g cá và cà chua.\nHòa đường với muối."

// Opens the page with these recipes in place of the samples. Their ids are r1, r2 and so on.
pub fn open_with(texts: [Str], address: Str) -> BrowserTab {
  recipes = List.filled_by(texts.size, at => Recipe {
    id: "r{at + 1}",
    title: "Món {at + 1}",
    text: texts[at],
  })

  tab = open_tab("/")
  tab.store(:unsent, "recipes", json.encode(recipes))
  tab.visit(address)
  tab
}

pub fn asked(tab: BrowserTab) -> List<Text> { tab.texts(css(".asked")) }

pub fn tap_all(tab: BrowserTab, labels: [Str]) {
  for label in labels { tab.click(css(".pad button[aria-label^='{label}']")) }
}

// Restores the soup's first line, which has to be the one that's being asked.
pub fn restore_first_line(tab: BrowserTab) {
  tap_all(tab, ["đ", "ô", "hỏi", "ư", "ơ", "sắc", "ư", "huyền", "huyền", "ô", "huyền"])
  tab.click("Check")
}
