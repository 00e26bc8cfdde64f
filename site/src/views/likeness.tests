// A line that could be taken for another, from her side of the screen.
import test_tabs { BrowserTab, css }
import ../helpers {
  answer, beef, coconut, come_back, open_and_read_review, open_with, paste_recipe, pour,
}

with test_tabs

const voi = """
  Do nuoc vao noi roi dun toi khi soi
  Tha thit bo vao noi, nho vot bot cho ky
  Nem muoi va duong cho vua an nhé
  """

const season = "Nêm muối và đường cho vừa ăn nhé"
const canh = """
  Đổ nước vào nồi rồi đun tới khi sôi
  Thả thịt bò vào nồi, nhớ vớt bọt cho kỹ
  {season}
  """

fn open(tab: BrowserTab, name: Str) {
  tab.visit("/")
  tab.click(css(".dish h3 a", text: name))
}

fn reasons(tab: BrowserTab) -> List<Text> { tab.texts(css(".line small")) }

test "a hurried copy holds back only the line that it has marks in" {
  tab = open_with([], "/")
  _ = paste_recipe(tab, "Vội", voi)
  expect paste_recipe(tab, "Canh", canh)
    == "2 lines to restore, and 1 that won’t be asked. “{season}” looks like a line in Vội."
  expect tab.is_visible("0 of 2 lines restored")
  expect tab.texts(css(".line"))[2] == "{season} Looks like a line in Vội"

  open(tab, "Vội")
  expect reasons(tab) == ["No marks to restore", "No marks to restore", "Looks like a line in Canh"]
  tab.click("Leave out line 3")
  open(tab, "Canh")
  expect tab.is_visible("0 of 2 lines restored") and reasons(tab) == ["Looks like a line in Vội"]

  open(tab, "Vội")
  tab.click("Delete")
  open(tab, "Canh")
  expect tab.is_visible("0 of 3 lines restored") and reasons(tab) == []
}

test "a recipe goes on working when a hurried copy is saved after it" {
  var tab = open_with([canh], "/recipes/r1/practice")
  answer(tab, "Đổ nuốc vào nồi rồi đun tới khi sôi")
  _ = paste_recipe(tab, "Vội", "Con ơi, mẹ gửi lại công thức nấu canh nè\n{voi}")
  tab.visit("/recipes/r1/edit")
  tab.type("Name of the dish", "Canh bò")
  tab.click("Save")
  expect tab.texts(css("h1")) == ["Canh bò"] and tab.is_visible("0 of 2 lines restored")
  expect open_and_read_review(tab) == ["0 1 0", "nước Mar 2, 2027 4"]
  come_back(edit tab, 1)
  expect open_and_read_review(tab) == ["1 0 0"]
}

test "a recipe is saved though every line of it looks like another's" {
  tab = open_with([canh], "/")
  expect paste_recipe(tab, "Canh lạ", canh.replace("nồi", "nôi").replace("nhé", "nhe"))
    == "0 lines to restore, and 3 that won’t be asked. "
      + "“Đổ nước vào nôi rồi đun tới khi sôi” looks like a line in Món 1. So do 2 more."
  expect reasons(tab) == List.filled(3, Text("Looks like a line in Món 1"))
}

const pasted =
  "Cho dứa vào nồi rồi nấu thêm năm phút\n{pour}\nThả thịt bỏ vào nồi, nhớ vớt bọt cho kỹ"

test "the editor quotes the first line that looks like another recipe's, and counts the rest" {
  tab = open_with(["{coconut}\n{pour}\n{beef}"], "/", names: ["Một"])
  expect paste_recipe(tab, "Ba", pasted)
    == "1 line to restore, and 2 that won’t be asked. "
      + "“Cho dứa vào nồi rồi nấu thêm năm phút” looks like a line in Một. So does 1 more."
}

test "the editor gives a likeness for each recipe that has one" {
  texts = [pasted.replace("dứa", "dừa"), pasted.replace("bỏ", "bò")]
  tab = open_with([texts[0], texts[1]], "/", names: ["Một", "Hai"])
  expect paste_recipe(tab, "Ba", pasted)
    == "1 line to restore, and 2 that won’t be asked. "
      + "“Cho dứa vào nồi rồi nấu thêm năm phút” looks like a line in Một. "
      + "“Thả thịt bỏ vào nồi, nhớ vớt bọt cho kỹ” looks like a line in Hai."
}

test "the recipe that's named has the twin, and not just a line with the same letters" {
  elsewhere = "Phi tỏi cho thơm rồi đổ nước vào nồi\nNêm muối và đường cho vừa ăn nhe"
  tab = open_with([elsewhere, voi, canh], "/recipes/r3")
  expect reasons(tab) == ["Looks like a line in Món 2"]
}

test "a line can look like another line of its own recipe" {
  stir = "Khuấy đều\n".repeat(7)
  tab = open_with([], "/")
  expect paste_recipe(tab, "Chè", "Cho dừa\n{stir}Cho dứa\n{stir}")
    == "15 lines to restore, and 1 that won’t be asked. “Cho dừa” looks like a line in this recipe."
  expect reasons(tab) == ["Looks like a line in Chè"]
}

test "a line that has too few words says so, though it has a twin as well" {
  tab = open_with(["Cho dừa vào nồi", "Cho dứa vào nồi"], "/recipes/r1")
  expect reasons(tab) == ["Too little around it to ask"]
}

test "a twin that only leaving a line out has made is named too" {
  tab = open_with(["Món kho\n{coconut}", "Món xào\n{coconut.replace("dừa", "dứa")}"], "/recipes/r1")
  tab.click("Leave out line 1")
  expect reasons(tab) == ["Left out", "Looks like a line in Món 2"]
}
