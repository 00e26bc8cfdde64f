import test_tabs { css, open_tab }
import ./helpers { open_with, soup }

with test_tabs

test "every screen fits a phone, even with a word that can't be broken" {
  set_time_limit(120s)
  long = "https://example.com/" + "x".repeat(80)
  tab = open_with(["{long} Đổ nước nghiêng nghiêng\n{soup}"], "/recipes/r1/practice")
  tab.resize(340, 700)
  tab.press("d")
  expect not tab.overflows_horizontally(css("html"))
  tab.press("enter")
  expect not tab.overflows_horizontally(css("html"))
  for address in [
    "/", "/recipes/r1", "/recipes/r1/edit", "/lookalikes", "/lookalikes/ca", "/side-by-side",
    "/progress",
  ] {
    tab.visit(address)
    expect not tab.overflows_horizontally(css("html"))
  }
}

test "no session of random steps breaks the page" {
  set_time_limit(120s)
  tab = open_tab(each("/", "/recipes/canh-chua/practice", "/side-by-side", "/recipes/pho-bo/edit"))
  tab.run_random_steps(80)
}
