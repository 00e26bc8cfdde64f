import ./helpers { word }

fn pressed(bare: Str, keys: Str) -> Text {
  var syllable = word(bare)
  for key in keys.chars {
    syllable = toggled(syllable, stroke_of(key) else panic("not a key"))
  }

  syllable.written()
}

test "Telex and VNI give the same words" {
  for (expected, telex, vni) in [
    ("Đường", "dwf", "972"),
    ("muối", "os", "61"),
    ("mắm", "ws", "81"),
    ("nấu", "as", "61"),
    ("hoặc", "wj", "85"),
    ("quặn", "wj", "85"),
    ("dừa", "fw", "27"),
    ("cứu", "ws", "71"),
    ("thuở", "rw", "37"),
    ("rượu", "wj", "75"),
    ("quở", "wr", "73"),
    ("nhuyễn", "xe", "46"),
    ("giữa", "wx", "74"),
  ] {
    bare = word(expected).stripped().written()
    expect pressed(bare, telex) == expected and pressed(bare, vni) == expected
  }
}

test "a second press of a key takes its mark off, and leaves the others" {
  expect pressed("duong", "dwff") == "đương"
  expect pressed("duong", "dwfw") == "đuòng"
  expect pressed("duong", "dwfd") == "dường"
  expect pressed("duong", "dwfz") == "đương"
}

test "a shape or a tone takes the place of another" { expect pressed("muoi", "wfos") == "muối" }

test "a key that has no letter to go on does nothing" {
  expect pressed("thit", "dwaeo678") == "thit"
}

test "no keys change the letters" (syllable: Syllable, keys: List<u8>) {
  var marked = syllable
  for key in keys {
    marked = toggled(marked, stroke_of(Char("sfzaeow6789"[key % 11])) else continue)
  }

  expect has_same_letters(marked, syllable)
}
