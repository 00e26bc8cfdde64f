// Leaving a line out, from her side of the screen.
import test_tabs { BrowserTab, css, open_tab }
import ../helpers {
  answer, asked, beef, coconut, come_back, open_and_read_review, open_with, pineapple, pour,
}

with test_tabs

const hurried = "Con nho bo it duong thoi nhé, dung bo nhieu"
const canh = "{pour}\n{hurried}\n{beef}"

const bare_pour = "Do nuoc vao noi roi dun toi khi soi"
const bare_beef = "Tha thit bo vao noi, nho vot bot cho ky"

fn open_recipe_and_click(tab: BrowserTab, label: Str) {
  tab.visit("/recipes/r1")
  tab.click(label)
}

fn open_without_hurried() -> BrowserTab {
  tab = open_with([canh], "/recipes/r1")
  tab.click("Leave out line 2")
  tab
}

fn rows(tab: BrowserTab) -> List<Text> { tab.texts(css(".lines li")) }

fn count(tab: BrowserTab, id: Str = "r1") -> Text {
  tab.visit("/recipes/{id}")
  tab.texts(css(".count"))[0].replace(" restored", "")
}

fn lookalikes(tab: BrowserTab) -> List<Text> {
  tab.visit("/lookalikes")
  tab.texts(css(".family dt"))
}

fn badges(tab: BrowserTab) -> List<Text> { tab.texts(css("nav .badge")) }

// Every line that's on the card.
fn sheet(tab: BrowserTab) -> List<Text> { tab.texts(css(".sheet p")) }

test "a left-out line keeps its place and its marks, but isn't counted and has no lookalikes" {
  tab = open_with([canh], "/")
  expect count(tab) == "0 of 3 lines" and lookalikes(tab) == ["nho", "nhớ", "bo", "bò"]
  open_recipe_and_click(tab, "Leave out line 2")
  expect tab.is_focused("Bring back line 2")
  for _ in 0..2 {
    expect lookalikes(tab) == [] and count(tab) == "0 of 2 lines"
    expect rows(tab)
      == ["{bare_pour} Leave out", "{hurried} Left out Bring back", "{bare_beef} Leave out"]
    tab.reload()
  }

  tab.click("Show the original")
  expect tab.texts(css(".original")) == [canh.replace("\n", " ")]
  tab.click("Edit")
  expect tab.value("Recipe") == canh
}

test "a round neither asks nor shows a left-out line, which counts again once it's back" {
  tab = open_without_hurried()
  tab.click("Practice")
  for (bare, line) in [(bare_pour, pour), (bare_beef, beef)] {
    expect sheet(tab) == [bare]
    answer(tab, line)
    expect tab.is_visible("Đúng rồi! Just as it was written.") and sheet(tab).size == 1
    tab.click("Next")
  }

  expect tab.is_visible("Giỏi quá! 2 of 2 just as written") and count(tab) == "2 of 2 lines"
  tab.click("Bring back line 2")
  expect count(tab) == "2 of 3 lines" and lookalikes(tab) == ["nho", "nhớ", "bo", "bò"]
}

// The clock starts on the morning of 1 March.
fn correct_her_mother() -> BrowserTab {
  tab = open_with([canh], "/recipes/r1/practice")
  tab.click("Skip")
  answer(tab, hurried.replace("nho", "nhớ"))
  tab.click("Leave this round")
  tab
}

test "a left-out line's review word and mix-up are put aside, and come back as they stood" {
  var tab = correct_her_mother()
  come_back(edit tab, 1)
  expect badges(tab) == ["1 due", "1 mixed up"]
  saved = tab.stored(:local, "progress")
  open_recipe_and_click(tab, "Leave out line 2")
  expect badges(tab) == [] and open_and_read_review(tab) == ["0 0 0"]

  come_back(edit tab, 3)
  open_recipe_and_click(tab, "Bring back line 2")
  expect rows(tab)[1] == "Con nho bo it duong thoi nhe, dung bo nhieu Try again Leave out"
  expect badges(tab) == ["1 due", "1 mixed up"]
  expect saved is not none and tab.stored(:local, "progress") == saved

  // It had four to go, so a right answer leaves three.
  tab.visit("/review/practice")
  answer(tab, "nho")
  expect open_and_read_review(tab) == ["0 1 0", "nho Mar 8, 2027 3"]
}

test "a review card does without a left-out line" {
  var tab = open_without_hurried()
  tab.click("Practice")
  tab.click("Skip")
  answer(tab, beef.replace("bò", "bó"))
  come_back(edit tab, 1)
  tab.click("Start the review")
  expect sheet(tab) == [beef.replace("bò", "bo")] and tab.texts(css(".tile")) == ["bo"]
}

test "a pair's card does without a left-out line" {
  tab = open_with([canh, "Bó hành lại cho chặt rồi thả vào nồi"], "/recipes/r1")
  tab.click("Leave out line 2")
  tab.visit("/side-by-side/bo")
  expect sheet(tab).sorted() == ["Bo hành lại cho chặt rồi thả vào nồi", beef.replace("bò", "bo")]
}

test "lines with the same text are left out together, but only in their own recipe" {
  tab = open_with(["{canh}\n{hurried}", hurried], "/recipes/r1")
  tab.click("Leave out line 2")
  expect rows(tab).map(row => row.contains("Left out")) == [false, true, false, true]
  expect count(tab) == "0 of 2 lines" and count(tab, id: "r2") == "0 of 1 line"
  open_recipe_and_click(tab, "Bring back line 4")
  expect count(tab) == "0 of 4 lines" and not tab.is_visible("Left out")
}

test "with every line left out, there's nothing to practice" {
  tab = open_without_hurried()
  tab.click("Leave out line 1")
  expect tab.is_visible("Practice")
  tab.click("Leave out line 3")
  expect not tab.is_visible("Practice") and count(tab) == "0 of 0 lines"
  expect tab.texts(css(".lines button")) == ["Bring back", "Bring back", "Bring back"]
  tab.visit("/recipes/r1/practice")
  expect sheet(tab) == [] and tab.is_visible("Nothing was marked")
}

test "a recipe with every line left out still deals a mix-up that's due from other recipes" {
  names: List<Text> = ["Chè dừa", "Canh dứa", "Canh"]
  tab = open_with([coconut, pineapple, pour], "/recipes/r1/practice", names: names)
  answer(tab, coconut.replace("dừa", "dứa"))
  tab.click("Leave this round")
  tab.visit("/recipes/r3")
  tab.click("Leave out line 1")
  tab.visit("/recipes/r3/practice")
  expect tab.is_visible(css(".steps[aria-label='0 of 1 checked']"))
  expect tab.texts(css(".sheet article")).sorted() == [
    "Canh dua Cắt dua thành miếng nhỏ rồi để cho ráo",
    "Chè dua Cho dua vào nồi rồi nấu thêm năm phút",
  ]
}

test "a line that's too short without its left-out neighbor isn't asked, and says why" {
  tab = open_with(["Thêm muối\n{hurried}"], "/recipes/r1")
  tab.click("Leave out line 2")
  expect rows(tab)[0] == "Thêm muối Too little around it to ask Leave out"
  tab.click("Bring back line 2")
  expect count(tab) == "0 of 2 lines"
}

test "a round that's open in another tab drops a left-out line at once" {
  drill = open_with([canh], "/recipes/r1/practice")
  drill.click("Skip")
  expect asked(drill) == [hurried.replace("é", "e")]
  open_tab("/recipes/r1").click("Leave out line 2")
  expect sheet(drill) == [bare_pour]
}

test "a recipe that was saved before lines could be left out has none left out" {
  tab = open_tab("/")
  tab.store(:unsent, "recipes", `[{"id":"r1","title":"Canh","text":"` + hurried + `"}]`)
  expect count(tab) == "0 of 1 line" and tab.texts(css(".lines button")) == ["Leave out"]
}

test "a sample's line can be left out" {
  tab = open_tab("/recipes/pho-bo")
  tab.click("Leave out line 1")
  tab.reload()
  expect count(tab, id: "pho-bo") == "0 of 8 lines"
}

fn edit_to(tab: BrowserTab, text: Str) {
  open_recipe_and_click(tab, "Edit")
  tab.type("Recipe", text)
  tab.click("Save")
}

// The numbers of the lines that say "Left out".
fn left_out(tab: BrowserTab) -> List<Int> {
  all = rows(tab)
  List.filled_by(all.size, at => at + 1).filter(number => all[number - 1].contains("Left out"))
}

test "a zero-width character leaves a line's text the same, but a no-break space or a filler doesn't" {
  lines = [
    Text(pour),
    pour.replace("nước", "nư\u{200b}ớc"),
    pour.replace_first(" ", "\u{a0}"),
    pour.replace_first(" ", "\u{3164}"),
  ]
  tab = open_with([lines.join("\n")], "/recipes/r1")
  tab.click("Leave out line 1")
  expect left_out(tab) == [1, 2] and count(tab) == "0 of 2 lines"
}

const rinse = "Rửa rau cho sạch rồi để cho ráo nước"

test "a left-out line stays out when it moves, until she changes it" {
  tab = open_without_hurried()
  moved = "{rinse}\n{canh}"
  edit_to(tab, moved)
  expect left_out(tab) == [3] and count(tab) == "0 of 3 lines"
  edit_to(tab, moved.replace(hurried, "Con nhớ bỏ ít đường thôi nhé, đừng bỏ nhiều"))
  expect left_out(tab) == [] and count(tab) == "0 of 4 lines"
  edit_to(tab, moved)
  expect left_out(tab) == []
}

test "a left-out line stays out through Delete and Undo, and through Start over" {
  tab = open_without_hurried()
  tab.click("Delete")
  tab.click("Undo")
  expect count(tab) == "0 of 2 lines" and left_out(tab) == [2]
  tab.click("Practice")
  answer(tab, pour)
  expect count(tab) == "1 of 2 lines"
  tab.visit("/progress")
  tab.click("Start over")
  tab.click("Erase")
  expect count(tab) == "0 of 2 lines" and left_out(tab) == [2]
}

test "a sample that's brought back is whole, and Undo then leaves her line out again" {
  tab = open_tab("/recipes/pho-bo")
  tab.click("Leave out line 2")
  tab.click("Delete")
  tab.click("Bring back the samples")
  expect tab.texts(css(".dish small"))[5] == "0 of 9 lines restored"
  tab.click("Undo")
  expect tab.texts(css(".dish small"))[5..] == ["0 of 8 lines restored"]
}

test "lines that are left out while she edits in another tab stay out, in one version" {
  editor = open_without_hurried()
  editor.click("Edit")
  other = open_tab("/recipes/r1")
  other.click("Bring back line 2")
  other.click("Leave out line 3")
  editor.type("Recipe", "{rinse}\n{canh}")
  editor.click("Save")
  expect editor.address() == "/recipes/r1" and left_out(editor) == [4] and left_out(other) == [4]
  editor.visit("/")
  expect editor.count(css(".dish")) == 1
}

test "when a save keeps both versions, each keeps out the lines that it left alone" {
  stale = open_without_hurried()
  stale.click("Edit")
  other = open_tab("/")
  edit_to(other, canh.replace("Con nho", "Con nhớ"))
  stale.type("Recipe", "{rinse}\n{canh}")
  expect stale.texts(css("#intake")) == ["3 lines to restore, and 1 that won’t be asked."]
  stale.click("Save")
  expect stale.address() != "/recipes/r1" and left_out(stale) == [3] and left_out(other) == []
}

test "the editor counts a left-out line as one that won't be asked, and saves though none is" {
  tab = open_without_hurried()
  tab.click("Edit")
  expect tab.texts(css("#intake")) == ["2 lines to restore, and 1 that won’t be asked."]
  tab.type("Recipe", hurried)
  expect tab.texts(css("#intake")) == ["0 lines to restore, and 1 that won’t be asked."]
  tab.click("Save")
  expect tab.address() == "/recipes/r1" and left_out(tab) == [1]
}

test "the recipe's card on Recipes does without a left-out line" {
  tab = open_without_hurried()
  tab.visit("/")
  expect tab.texts(css(".opening p")) == [bare_pour, bare_beef]
  expect tab.texts(css(".dish small")) == ["0 of 2 lines restored"]
}

test "leaving a line out changes no past score, even the one for lookalikes" {
  tab = correct_her_mother()
  tab.visit("/progress")
  expect tab.texts(css(".totals li"))[3] == "Lookalikes 66% 2 of 3"
  scores = tab.texts(css("main"))
  open_recipe_and_click(tab, "Leave out line 2")
  tab.visit("/progress")
  expect tab.texts(css("main")) == scores
}

const paragraph = "{pour}. {hurried}."

test "a sentence stays out while she edits the others of its paragraph, until she corrects it" {
  tab = open_with([paragraph], "/recipes/r1")
  tab.click("Leave out line 2")
  tab.click("Edit")
  tab.type("Recipe", "{paragraph} Ăn nóng.")
  expect tab.texts(css("#intake")) == ["1 line to restore, and 1 that won’t be asked."]
  tab.click("Save")
  expect rows(tab)[1] == "{hurried}. Ăn nóng. Left out Bring back" and count(tab) == "0 of 1 line"
  tab.click("Practice")
  expect sheet(tab) == ["{bare_pour}."]
  tab.click("Skip")
  expect sheet(tab) == []

  edit_to(tab, paragraph)
  expect left_out(tab) == [2]
  edit_to(tab, "{pour}. Con nhớ bỏ ít đường thôi nhé, đừng bỏ nhiều.")
  expect left_out(tab) == [] and count(tab) == "0 of 2 lines"
}

test "a left-out sentence stays out when the one before it becomes too short to stand alone" {
  tab = open_with(["Thêm chút muối. {hurried}."], "/recipes/r1")
  tab.click("Leave out line 2")
  edit_to(tab, "Thêm muối. {hurried}.")
  expect rows(tab) == ["Thêm muối. {hurried}. Left out Bring back"]
  tab.click("Bring back line 1")
  expect count(tab) == "0 of 1 line"
}

test "a sentence of two words or fewer doesn't keep a corrected line out" {
  tab = open_with(["Bước 1. Cho it duong vao noi roi nau thêm nam phut."], "/recipes/r1")
  tab.click("Leave out line 1")
  edit_to(tab, "Bước 1. Cho ít đường vào nồi rồi nấu thêm năm phút.")
  expect left_out(tab) == [] and count(tab) == "0 of 1 line"
}
