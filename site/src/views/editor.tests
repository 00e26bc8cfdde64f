import test_tabs { css, open_tab }
import unicode
import ../helpers { asked, open_with, restore_first_line, soup }

with test_tabs

test "a pasted recipe goes first, and its original is kept exactly" {
  tab = open_tab("/")
  tab.click("Paste a recipe")
  tab.type("Name of the dish", " Rau muống xào ")
  pasted = unicode.nfd("Rửa rau cho sạch.  Phi tỏi cho thơm.\n\nEnjoy!")
  tab.paste("Recipe", pasted)
  expect tab.texts(css("#intake")) == ["2 lines to restore, and 1 that won’t be asked."]
  tab.click("Save")
  expect tab.texts(css(".line"))
    == ["Rua rau cho sach.", "Phi toi cho thom.", "Enjoy! No marks to restore"]
  expect tab.browser_messages().is_empty()

  tab.reload()
  tab.click("Edit")
  expect tab.value("Recipe") == pasted
  tab.click("Cancel")
  expect tab.texts(css(".dish h3"))[..2] == ["Rau muống xào", "Canh chua cá"]
}

test "a recipe isn't saved until it has a name and something to restore" {
  tab = open_with([], "/new")
  tab.click("Save")
  expect tab.is_visible("Give it a name. That’s shown with each line.")
  expect tab.is_focused("Name of the dish")

  tab.type("Name of the dish", "Canh")
  for (text, start) in [
    ("", "Paste"), ("Do nuoc vao noi", "There are no"), ("Phở bò", "That’s too little"),
  ] {
    tab.type("Recipe", text)
    tab.click("Save")
    expect tab.texts(css("#intake.danger"))[0].starts_with(start) and tab.address() == "/new"
  }
}

test "leaving a half-filled form asks first" {
  tab = open_tab("/new")
  tab.type("Name of the dish", "Canh")
  tab.click("Cancel")
  expect tab.browser_messages().any(message => message.contains("Leave without saving"))
}

test "correcting one line keeps the progress of the others" {
  tab = open_with([soup], "/recipes/r1/practice")
  restore_first_line(tab)
  tab.visit("/recipes/r1/edit")
  tab.type("Recipe", "Rửa rau.\n{soup}")
  tab.click("Save")
  expect tab.texts(css(".line"))[..2] == ["Rua rau.", "Đổ nước dừa vào nồi. Restored"]
  expect tab.texts(css(".count")) == ["1 of 4 lines restored"]
}

test "a round in another tab is marked by the corrected text" {
  drill = open_with([soup], "/recipes/r1/practice")
  editor = open_tab("/recipes/r1/edit")
  editor.type("Recipe", soup.replace("dừa", "dứa"))
  editor.click("Save")
  expect asked(drill) == ["Do nuoc dua vao noi."]
  restore_first_line(drill)
  expect drill.texts(css(".is-wrong .original")) == ["dứa"]
}

test "the count leaves out a line that could be taken for another recipe's, but not for its old self" {
  tab = open_with([soup], "/new")
  tab.type("Recipe", soup.replace("dừa", "dứa"))
  expect tab.texts(css("#intake")) == [
    "2 lines to restore, and 1 that won’t be asked. “Đổ nước dứa vào nồi.” looks like a line in Món 1.",
  ]

  other = open_tab("/recipes/r1/edit")
  other.type("Recipe", soup.replace("dừa", "dứa"))
  expect other.texts(css("#intake")) == ["3 lines to restore."]
}

test "saving a recipe that another tab has changed keeps both versions" {
  stale = open_with([soup], "/recipes/r1/edit")
  other = open_tab("/recipes/r1/edit")
  other.type("Recipe", "{soup}\nMẹ dặn thêm ớt.")
  other.click("Save")
  stale.type("Name of the dish", "Canh")
  stale.click("Save")
  expect other.texts(css("h1")) == ["Món 1"] and other.is_visible("Me dan them ot.")
  expect stale.texts(css("h1")) == ["Canh"] and stale.count(css(".lines li")) == 3
  expect stale.is_visible("This recipe changed while you were editing, so both versions are kept.")
}

test "a recipe that another tab has deleted, or changed in the same way, is saved once" {
  stale = open_with([soup], "/recipes/r1/edit")
  other = open_tab("/recipes/r1/edit")
  other.type("Name of the dish", "Canh")
  other.click("Save")
  if each(false, true) { other.click("Delete") }
  stale.type("Name of the dish", "Canh")
  stale.click("Save")
  expect stale.address() == "/recipes/r1"
  stale.visit("/")
  expect stale.texts(css(".dish h3")) == ["Canh"]
}
