import unicode
import ./helpers { all_syllables, word }

test "the tone goes where a dictionary puts it" {
  words = "cá của mía hòa khỏe thủy hoàn huỳnh xoài khuỷu ngoèo nước người rượu cửa cứu muối "
    + "chuyện khuấy thuở huệ hoặc quả quý quýt quế quạt gì gìn giá giữa giếng giò ấy ở yếu xoóng"
  for text in words.words() {
    expect word(text).with_tone(word(text).tone).written() == text
  }
}

test "a shape draws the tone to its vowel" {
  expect word("thủo").with_sign(3, :horn).written() == "thuở"
}

test "stripping keeps the capitals" {
  expect word("Đường").stripped().written() == "Duong"
  expect word("Đường").bare() == "duong"
}

test "capitals and the tone's position don't change the spelling" {
  expect word("Hoà").spelling() == "hòa" and word("THUỶ").spelling() == "thủy"
  expect word("hoá").spelling() != word("hoà").spelling()
}

test "every syllable is written back as it was, and no two have one spelling" {
  expect all_syllables().size > 20_000
  for text in all_syllables() {
    expect word(text).written() == text and word(text).spelling() == text
    expect word(unicode.upper(text)).written() == unicode.upper(text)
    expect word(unicode.upper(text)).spelling() == text
  }
}
