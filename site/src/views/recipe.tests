import test_tabs { css, open_tab }
import ../helpers { answer, beef, open_with, pour, soup, tap_all }

with test_tabs

test "a missed line stays bare, until she asks for the original" {
  tab = open_with([soup], "/recipes/r1/practice")
  tap_all(tab, ["đ"])
  tab.click("Check")
  tab.visit("/recipes/r1")
  expect tab.texts(css(".line"))
    == ["Do nuoc dua vao noi. Try again", "Cho 200 g ca va ca chua.", "Hoa duong voi muoi."]
  tab.click("Show the original")
  expect tab.texts(css(".original")) == [soup.replace("\n", " ")]
}

test "a line that a recipe repeats is dealt twice, and one right answer restores both" {
  tab = open_with(["{pour}\n{beef}\n{pour}"], "/recipes/r1/practice")
  expect tab.is_visible(css(".steps[aria-label='0 of 3 checked']"))
  answer(tab, pour)
  tab.click("Leave this round")
  tab.visit("/recipes/r1")
  expect tab.texts(css(".count")) == ["2 of 3 lines restored"]
  expect tab.texts(css(".line"))
    == ["{pour} Restored", "Tha thit bo vao noi, nho vot bot cho ky", "{pour} Restored"]
}

test "a line that can't be told from another recipe's says why it isn't asked" {
  tab = open_with([soup, soup.replace("dừa", "dứa")], "/recipes/r1")
  expect tab.texts(css(".line"))[0] == "Đổ nước dừa vào nồi. Looks like a line in Món 2"
  expect tab.texts(css(".count")) == ["0 of 2 lines restored"]
}

test "deleting can be undone, which puts the recipe back in its place" {
  tab = open_with([soup, soup, soup], "/recipes/r2")
  tab.click("Delete")
  expect tab.texts(css(".dish h3")) == ["Món 1", "Món 3"]
  tab.click("Undo")
  expect tab.texts(css(".dish h3")) == ["Món 1", "Món 2", "Món 3"]
}

test "a sample that's brought back and then undeleted is there once" {
  tab = open_tab("/recipes/pho-bo")
  tab.click("Delete")
  tab.click("Bring back the samples")
  tab.click("Undo")
  expect tab.count(css(".dish")) == 6 and not tab.is_visible("Bring back the samples")
}

test "with no recipes, every screen says what to do" {
  tab = open_with([], "/")
  expect tab.has_text(css(".empty"), "There are none yet.")
  for address in ["/recipes/r1", "/recipes/r1/edit", "/recipes/r1/practice"] {
    tab.visit(address)
    expect tab.is_visible(
      if address.ends_with("practice") { "Finish" } else { "Back to the recipes" }
    )
  }
}

test "her own version of a sample is undeleted, though the sample has been brought back" {
  tab = open_tab("/recipes/pho-bo/edit")
  tab.type("Name of the dish", "Phở của mẹ")
  tab.click("Save")
  tab.click("Delete")
  tab.click("Bring back the samples")
  tab.click("Undo")
  expect tab.texts(css(".dish h3"))[3..] == ["Phở của mẹ", "Cháo gà", "Chè chuối", "Phở bò"]
}
