import ./helpers { answer }

fn corrections(original: Str, given: Str) -> List<Text> {
  Skill.all.filter_map(skill => correction(answer(original, given), skill))
}

test "there's a correction for each skill that's wrong, and no other" {
  expect corrections("Đường", "Duong")
    == ["ư and ơ, not u and o", "huyền (falling), not ngang (level)", "đ, not d"]
  expect corrections("đường", "đưòng") == ["ơ, not o"]
  expect corrections("của", "cuả") == ["hỏi is right, but it goes on the u"]
  expect corrections("hòa", "hoà") == []
}

test "only a right answer is said to have the other tone position" {
  expect has_other_position(answer("hòa", "hoà"))
  expect not has_other_position(answer("hòa", "hòa"))
    and not has_other_position(answer("hòa", "hoá"))
}
