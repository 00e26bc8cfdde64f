import ./helpers { answer, collection_of }

fn answers() -> List<Answer> {
  [
    answer("Đổ", "Dỗ"),
    answer("đổ", "đồ"),
    answer("nửa", "nữa"),
    answer("của", "cuả"),
    answer("đổ", "đổ"),
    answer("đỏ", "đổ"),
    answer("Ăn", "Ân"),
  ]
}

test "a tone is counted where the original has it, and a misplaced one is wrong" {
  expect tone_report(answers(), :dipping)
    == ToneReport { score: Score { right: 2, asked: 6 }, instead: :broken }
  expect tone_report(answers(), :broken)
    == ToneReport { score: Score { right: 0, asked: 0 }, instead: none }
}

test "a letter is counted whatever its case or tone" {
  crossed = letter_report(answers(), Letter { base: 'd', sign: :bar })
  expect crossed
    == LetterReport { score: Score { right: 3, asked: 4 }, instead: Letter { base: 'd' } }
  expect letter_report(answers(), Letter { base: 'a', sign: :breve }).instead?.written()
    == some("â")
  expect letter_report(answers(), Letter { base: 'a' }).score == Score { right: 2, asked: 2 }
  expect letters_of(:shape).map(letter => letter.written()).join("") == "aăâeêoôơuư"
}

test "only words that have a lookalike count toward the score for lookalikes" {
  collection = collection_of(["Đổ ớt đỏ vào nửa chén nước mắm"])
  expect lookalike_score(answers(), collection) == Score { right: 1, asked: 4 }
}

test "a word to watch has its counts and her latest slip" {
  rows = words_to_watch(answers())
    .map(it => "{it.spelling} {it.last.given.written()} {it.missed}/{it.asked}")
  expect rows == ["đổ đồ 2/3", "nửa nữa 1/1", "của cuả 1/1", "đỏ đổ 1/1", "ăn Ân 1/1"]
}
