import ./helpers { all_syllables, answer, word }

// The outcomes for the shape, the tone and the crossed d.
fn marks(original: Str, given: Str) -> List<Outcome> {
  Skill.all.map(skill => answer(original, given).outcome(skill))
}

fn is_right(original: Str, given: Str) -> Bool { answer(original, given).is_right() }

test "each kind of mark can be wrong by itself" {
  expect marks("đường", "đường") == [:right, :right, :right]
  expect marks("đường", "đuòng") == [:wrong, :right, :right]
  expect marks("đường", "đưòng") == [:wrong, :right, :right]
  expect marks("đường", "đưởng") == [:right, :wrong, :right]
  expect marks("đường", "dường") == [:right, :right, :wrong]
  expect marks("đường", "duong") == [:wrong, :wrong, :wrong]
}

test "a mark that the original doesn't have is wrong" {
  expect marks("dao", "đấo") == [:wrong, :wrong, :wrong]
}

test "a syllable isn't marked for what it can't have" {
  expect marks("thịt", "thịt") == [:unasked, :right, :unasked]
  expect marks("đi", "di") == [:unasked, :right, :wrong]
}

test "both customary tone positions count, whichever the original has" {
  for (older, newer) in [("hòa", "hoà"), ("khỏe", "khoẻ"), ("tùy", "tuỳ"), ("ủy", "uỷ")] {
    expect is_right(older, newer) and is_right(newer, older)
  }

  expect not is_right("hòa", "hoá")
}

test "a tone position that nobody is taught is wrong" {
  pairs = [("của", "cuả"), ("hoàn", "hòan"), ("nước", "nứơc"), ("quý", "qúy"), ("giá", "gía")]
  for (original, given) in pairs { expect marks(original, given)[1] == :wrong }
}

test "the original's own tone position counts, even if nobody is taught it" {
  expect is_right("cuả", "cuả") and is_right("cuả", "của")
}

test "a missed shape doesn't cost the tone, though it moves the mark" {
  expect marks("thuở", "thủo") == [:wrong, :right, :unasked]
  expect marks("chuyện", "chuyẹn") == [:wrong, :right, :unasked]
}

test "capitals don't make an answer wrong" { expect is_right("Đổ", "đổ") and is_right("đổ", "ĐỔ") }

test "in every syllable, the tone only counts where it's customary" {
  for text in all_syllables() {
    original = word(text)
    if original.tone == :level { continue }
    bare = original.bare()
    has_two_places =
      ["oa", "oe", "uy"].any(end => bare.ends_with(end)) and not bare.starts_with("q")
    for tone_at in 0..bare.size {
      expect Answer { original, given: Syllable { ..original, tone_at } }.is_right()
        == (tone_at == original.tone_at or has_two_places and tone_at == bare.size - 1)
    }
  }
}
