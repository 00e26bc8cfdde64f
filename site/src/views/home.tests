import test_tabs { css, open_tab }
import ../helpers { asked, open_with, restore_first_line, soup, tap_all }

with test_tabs

test "the first visit has the samples, and one click starts the drill" {
  tab = open_tab("/")
  expect tab.texts(css(".dish h3"))
    == ["Canh chua cá", "Thịt kho trứng", "Nước mắm chua ngọt", "Phở bò", "Cháo gà", "Chè chuối"]
  tab.click("Start with Canh chua cá")
  expect asked(tab) == ["Mot con ca loc, cat khuc"]
}

test "a recipe's card gets its marks back as its lines are restored, and keeps them" {
  tab = open_with([soup], "/")
  tab.click("Practice Món 1")
  restore_first_line(tab)
  tab.click("Next")
  tap_all(tab, ["sắc"])
  tab.click("Check")
  tab.click("Leave this round")
  tab.reload()
  expect tab.texts(css(".opening p"))
    == ["Đổ nước dừa vào nồi.", "Cho 200 g ca va ca chua.", "Hoa duong voi muoi."]
  expect tab.texts(css(".dish small")) == ["1 of 3 lines restored"]
  expect tab.attribute(css(".meter div"), "style") == "width: 33%;"
  expect tab.is_visible("Go on with Món 1")
}

test "an address that's wrong leads back to the recipes" {
  tab = open_tab("/nowhere")
  tab.click("Back to the recipes")
  expect tab.address() == "/"
}

test "she's told if her recipes can't be read, or can't be saved" {
  tab = open_tab("/")
  tab.store(:unsent, "recipes", "[oops")
  expect tab.is_visible("Your saved recipes couldn’t be read, so these are the samples.")

  tab.set_storage_full(true)
  tab.click("Paste a recipe")
  tab.type("Name of the dish", "Canh")
  tab.type("Recipe", soup)
  tab.click("Save")
  expect tab.is_visible("Your changes couldn't be saved on this device.")
  expect tab.is_visible("0 of 3 lines restored")
}
