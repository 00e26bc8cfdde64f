// What some common lookalikes mean in a kitchen. These are only hints, and nothing is marked by
// them.
const file: Str = embed "../samples/meanings.txt"

const meanings = Map.of(file.lines(), line => {
  (word, meaning) = line.cut_text(": ")
  (Text(word), Text(meaning else ""))
})

pub fn meaning_of(spelling: Str) -> Text? { meanings.get(spelling) }

expect meaning_of("dừa") == some("coconut") and meaning_of("dua") is none
