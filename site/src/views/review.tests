import json
import test_tabs { BrowserTab, css, open_blank_tab, open_tab, wait }
import unicode
import ../helpers {
  answer, asked, come_back, open_and_read_review, open_with, pour, read_review, restore_line,
  tap_all,
}
import ../rules/recipes { Recipe }

with test_tabs

const salt = "Thêm một muỗng muối rồi khuấy cho đều tay"

// The clock starts on the morning of 1 March.
fn miss_spoon() -> BrowserTab {
  tab = open_with([salt], "/")
  restore_line(tab, salt.replace("muỗng", "muổng"))
  tab
}

test "with no words, Review says how they get there" {
  tab = open_with([salt], "/")
  tab.click("Review")
  expect tab.texts(css(".counts div")) == ["Due 0", "Waiting 0", "Learned 0"]
  expect tab.has_text(css(".empty"), "Get a word wrong on any card")
}

test "a word that's missed at 23:50 in Los Angeles is due by 00:01, with the page left open" {
  tab = open_blank_tab()
  tab.set_time_zone("America/Los_Angeles")
  wait(22h + 50m)
  tab.visit("/")
  tab.store(:unsent, "recipes", json.encode([Recipe { id: "r1", title: "Món 1", text: salt }]))
  restore_line(tab, salt.replace("muỗng", "muổng"))
  expect open_and_read_review(tab) == ["0 1 0", "muỗng Mar 2, 2027 4"]
    and tab.count(css(".empty")) == 0
  restore_line(tab, salt)
  expect open_and_read_review(tab) == ["0 1 0", "muỗng Mar 2, 2027 4"]

  wait(9m)
  expect tab.count(css(".badge")) == 0
  wait(2m)
  expect read_review(tab) == ["1 0 0"] and tab.texts(css("nav .badge")) == ["1 due"]
  expect not tab.screen().contains("muỗng")
}

test "a waiting word is listed, and a due one isn't" {
  var tab = miss_spoon()
  come_back(edit tab, 1)
  restore_line(tab, salt.replace("Thêm", "Them"))
  expect open_and_read_review(tab) == ["1 1 0", "thêm Mar 3, 2027 4"]
}

test "progress from before the review opens with its scores, and nothing to review" {
  var tab = open_with([salt], "/")
  tab.store(
    :local,
    "progress",
    `{"turn":1,"lines":{"thêm một muỗng muối rồi khuấy cho đều tay":{"standing":"missed","turn":1}},`
      + `"mixups":[],"recent":[["một","một"],["muỗng","muổng"]]}`,
  )
  tab.visit("/progress")
  expect tab.is_visible("From your last 2 syllables.") and tab.count(css(".alert")) == 0
  expect tab.texts(css("tbody tr")) == ["muỗng muổng Tone 1 1"]
  come_back(edit tab, 1)
  expect read_review(tab) == ["0 0 0"]
}

const praise = "Đúng rồi! Just as it was written."

fn review(tab: BrowserTab, text: Str, button: Str = "Start the review") {
  tab.visit("/review")
  tab.click(button)
  answer(tab, text)
}

test "a word's card has one blank in its line, and scores one syllable" {
  var tab = miss_spoon()
  come_back(edit tab, 1)
  tab.click("Start the review")
  expect asked(tab) == ["Thêm một muong muối rồi khuấy cho đều tay"]
  expect tab.texts(css(".tile")) == ["muong"]
  answer(tab, "muoongx")
  expect tab.is_visible(praise)
  tab.click("Next")
  expect tab.is_visible("Practice early") and not tab.is_visible("Another round")
  tab.click("Finish")
  expect read_review(tab) == ["0 1 0", "muỗng Mar 5, 2027 3"]
  tab.click("Progress")
  expect tab.is_visible("From your last 10 syllables.")
}

test "four right reviews make a word learned, and a miss starts it again" {
  var tab = miss_spoon()
  for (days, row) in [(1, "Mar 5, 2027 3"), (3, "Mar 12, 2027 2"), (7, "Apr 2, 2027 1")] {
    come_back(edit tab, days)
    review(tab, "muỗng")
    expect open_and_read_review(tab) == ["0 1 0", "muỗng {row}"]
  }

  come_back(edit tab, 21)
  review(tab, "muỗng")
  tab.click("Next")
  expect tab.texts(css(".actions > *")) == ["Finish"] and tab.is_focused("Finish")
  expect open_and_read_review(tab) == ["0 0 1"] and tab.count(css(".empty")) == 0

  come_back(edit tab, 1)
  restore_line(tab, salt.replace("muỗng", "muổng"))
  expect open_and_read_review(tab) == ["0 1 0", "muỗng Apr 4, 2027 4"]
}

test "a late review counts from its own day" {
  var tab = miss_spoon()
  come_back(edit tab, 9)
  review(tab, "muỗng")
  expect open_and_read_review(tab) == ["0 1 0", "muỗng Mar 13, 2027 3"]
}

test "one card in two tabs moves its word once, and early practice only counts a miss" {
  var tab = miss_spoon()
  come_back(edit tab, 1)
  tab.click("Start the review")
  other = open_tab("/review/practice")
  for each_tab in [tab, other] { answer(each_tab, "muỗng") }
  expect other.is_visible(praise) and open_and_read_review(tab) == ["0 1 0", "muỗng Mar 5, 2027 3"]

  other.close()
  come_back(edit tab, 1)
  review(tab, "muỗng", button: "Practice early")
  expect open_and_read_review(tab) == ["0 1 0", "muỗng Mar 5, 2027 3"]
  review(tab, "muổng", button: "Practice early")
  expect open_and_read_review(tab) == ["0 1 0", "muỗng Mar 4, 2027 4"]
}

test "an answer belongs to the day that it's checked on" {
  tab = open_with([salt], "/recipes/r1/practice")
  wait(15h + 1s)
  answer(tab, salt.replace("muỗng", "muổng"))
  expect open_and_read_review(tab) == ["0 1 0", "muỗng Mar 3, 2027 4"]
}

fn three_due() -> BrowserTab {
  var tab = open_with([salt], "/")
  restore_line(tab, "Thêm một muổng muối rồi khuây chó đều tay")
  tab.visit("/recipes/r1/practice")
  tab.click("Tap the marks")
  come_back(edit tab, 1)
  tab
}

test "on a review card the other due words are bare, a skipped one goes last, and cho needs no mark" {
  tab = three_due()
  expect read_review(tab) == ["3 0 0"]
  tab.click("Start the review")
  expect asked(tab) == ["Thêm một muong muối rồi khuay cho đều tay"]
  expect tab.texts(css(".tile")) == ["muong"]
  tab.click("Skip")
  tab.click("Leave this round")
  expect read_review(tab) == ["3 0 0"]

  tab.click("Start the review")
  expect tab.texts(css(".tile")) == ["khuay"]
  tap_all(tab, ["â", "sắc"])
  tab.click("Check")
  expect asked(tab) == ["Thêm một muong muối rồi khuấy cho đều tay"]
  tab.click("Next")
  expect asked(tab) == ["Thêm một muong muối rồi khuấy cho đều tay"]
  expect tab.texts(css(".tile")) == ["cho"]
  match each("click", "enter", "type") {
    "click" => tab.click("Check")
    "enter" => tab.press("enter")
    else => answer(tab, "cho")
  }

  expect tab.is_visible(praise)
  tab.click("Next")
  expect tab.texts(css(".tile")) == ["muong"]
}

test "a held Enter or a double click on Next doesn't check the next card" {
  tab = three_due()
  tab.click("Start the review")
  tab.click("Check")
  if each(true, false) {
    tab.key_down("enter")
    tab.key_repeat("enter")
    tab.key_up("enter")
  } else {
    // On a short screen, both buttons are held at its foot.
    tab.resize(390, 320)
    tab.double_click("Next")
  }

  expect tab.texts(css(".tile")) == ["khuay"]
  expect tab.is_visible(css(".steps[aria-label='1 of 3 checked']"))
}

test "a review card asks for its word's lookalikes too, and restores no line and sorts out no pair" {
  var tab = open_with(["Đun nước dừa với lá dứa cho dậy mùi thơm"], "/")
  restore_line(tab, "Đun nước dứa với lá dứa cho dậy mùi thơm")
  come_back(edit tab, 1)
  expect read_review(tab) == ["1 0 0"]
  tab.click("Start the review")
  expect tab.texts(css(".tile")) == ["dua", "dua"]
  if each(true, false) {
    answer(tab, "dừa dứa")
    expect open_and_read_review(tab) == ["0 1 0", "dừa Mar 5, 2027 3"]
    tab.click("Recipes")
    expect tab.texts(css(".dish small")) == ["0 of 1 line restored"]
    tab.visit("/lookalikes/dua")
    expect tab.has_text(css(".alert"), "Tell them apart 2 more times.")
  } else {
    answer(tab, "dừa dừa")
    tab.click("Next")
    expect tab.is_visible("Same letters, different words")
    expect open_and_read_review(tab) == ["0 2 0", "dứa Mar 3, 2027 4", "dừa Mar 5, 2027 3"]
  }
}

test "a word comes back in its other line, whatever its capitals and tone position" {
  var tab = open_with(
    ["Hòa đường với nước ấm rồi khuấy cho tan", "Hoà bột với chút nước lạnh rồi để yên"],
    "/",
    names: ["Nước đường", "Hoà bột"],
  )
  restore_line(tab, "Hoa đường với nước ấm rồi khuấy cho tan")
  come_back(edit tab, 1)
  expect read_review(tab) == ["1 0 0"]
  tab.click("Start the review")
  expect asked(tab) == ["Hoa bột với chút nước lạnh rồi để yên"]
  expect tab.texts(css(".sheet h2")) == ["Hoa bột"]
  answer(tab, "hòa")
  expect tab.is_visible(praise) and tab.texts(css(".sheet h2")) == ["Hoà bột"]

  come_back(edit tab, 3)
  tab.click("Start the review")
  expect asked(tab) == ["Hoa đường với nước ấm rồi khuấy cho tan"]
}

test "the lines around a review card hide its word until it's checked, and a due word even then" {
  var tab = open_with(["Thêm một muỗng muối\nMón này cần hai muỗng, thêm chút nước"], "/")
  restore_line(tab, "Them một muổng muối")
  tab.click("Next")
  answer(tab, "Mon này cần hai muỗng thêm chút nước")
  come_back(edit tab, 1)
  tab.click("Start the review")
  expect tab.texts(css(".sheet :is(h2, p)"))
    == ["Mon 1", "Them một muong muối", "Mon này cần hai muong, them chút nước"]
  answer(tab, "Mon này cần hai muong, thêm chút nước")
  expect tab.is_visible(praise)
  expect tab.texts(css(".sheet :is(h2, .around)")) == ["Mon 1", "Thêm một muong muối"]
}

test "a word is put aside with its recipe and comes back as it stood, until she starts over" {
  var tab = miss_spoon()
  come_back(edit tab, 1)
  review(tab, "muỗng")
  come_back(edit tab, 3)
  tab.visit("/recipes/r1")
  tab.click("Delete")
  tab.click("Review")
  expect read_review(tab) == ["0 0 0"]
  tab.click("Undo")
  expect read_review(tab) == ["1 0 0"]
  tab.reload()
  expect read_review(tab) == ["1 0 0"]
  review(tab, "muỗng")
  expect open_and_read_review(tab) == ["0 1 0", "muỗng Mar 12, 2027 2"]

  tab.click("Progress")
  tab.click("Start over")
  tab.click("Erase")
  expect open_and_read_review(tab) == ["0 0 0"]
}

test "a review has the eight words that are due earliest, and its end gives away none of the rest" {
  line = "Đổ nước vào nồi rồi đun tới khi sôi thì thả cá"
  var tab = open_with([line], "/")
  restore_line(tab, line.replace("cá", "ca"))
  come_back(edit tab, 1)
  restore_line(tab, "Do nuoc vao noi roi dun toi khi soi thi tha cá")
  come_back(edit tab, 1)
  expect read_review(tab) == ["11 0 0"]
  tab.click("Start the review")
  for text in ["cá", "đổ", "nước", "vào", "nồi", "rồi", "đun", "tới"] {
    answer(tab, text)
    tab.click("Next")
  }

  expect tab.texts(css(".summary h2")) == ["Giỏi quá! 8 of 8 just as written"]
  expect tab.texts(css(".done p"))
    == List.filled(8, Text("Đổ nước vào nồi rồi đun tới khi soi thi tha cá"))
  expect tab.is_visible("Another round")
  tab.click("Finish")
  expect read_review(tab)[0] == "3 8 0"
}

test "practicing early deals the same eight words each time, and moves none of them" {
  tab = open_with([pour], "/")
  restore_line(tab, "Đỗ nuóc váo nòi ròi dùn tói khí sòi")
  expect open_and_read_review(tab)[0] == "0 9 0"
  words = pour.words().list()
  for _ in 0..2 {
    tab.click("Practice early")
    for word in words[..8] {
      answer(tab, word)
      tab.click("Next")
    }

    expect tab.texts(css(".summary h2")) == ["Giỏi quá! 8 of 8 just as written"]
  }

  expect open_and_read_review(tab)[1..] == words.map(word => "{unicode.lower(word)} Mar 2, 2027 4")
}

test "Recipes offers the review first, for as long as a word is due" {
  var tab = miss_spoon()
  tab.visit("/")
  expect tab.texts(css(".welcome a.primary")) == ["Go on with Món 1"]
  come_back(edit tab, 1)
  tab.click("Recipes")
  expect tab.texts(css(".welcome a")) == ["Review 1 word", "Go on with Món 1"]
  expect tab.texts(css(".welcome a.primary")) == ["Review 1 word"]
  tab.click("Review 1 word")
  answer(tab, "muỗng")
  tab.visit("/")
  expect tab.texts(css(".welcome a")) == ["Go on with Món 1"]
}

test "the badges and the waiting words are in sight, on a desk and a phone" {
  set_time_limit(120s)
  line = "Đun nước dừa với lá dứa cho nghiêng mùi thơm"
  var tab = open_with([line], "/")
  restore_line(tab, line.replace("dừa", "dứa"))
  come_back(edit tab, 1)
  restore_line(tab, line.replace("nghiêng", "nghieng"))
  tab.visit("/review")
  expect tab.texts(css("nav .badge")) == ["1 due", "1 mixed up"]
  for width in [1280, 800, 340] {
    tab.resize(width, 800)
    expect not tab.overflows_horizontally(css("html"))
    (cell, card) = (tab.bounding_box(css("td:last-child")), tab.bounding_box(css(".card")))
    expect cell.x + cell.width < card.x + card.width
    for link in ["/review", "/lookalikes"] {
      badge = tab.bounding_box(css("nav a[href='{link}'] .badge"))
      expect badge.width >= 20 and badge.height >= 20 and badge.x + badge.width < F64(width)
    }
  }
}

test "no session of random steps breaks a review" {
  set_time_limit(120s)
  tab = three_due()
  tab.click("Start the review")
  tab.run_random_steps(60)
}
