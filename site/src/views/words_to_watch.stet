// The words that she got wrong among her recent answers. They have no bearing on the review.
import fields
import unicode
import extra/data_table { column }
import ../rules/marking { Answer, Skill }
import ../rules/report { WordToWatch, words_to_watch }
import ./word_table { WordTable }

data Row { word: Text, written: Text, wrong: Text, missed: Int, asked: Int }
Row is fields.Fields

fn row_of(word: WordToWatch) -> Row {
  wrong = Skill.all.filter(skill => word.last.outcome(skill) == :wrong)
  Row {
    word: word.spelling,
    written: unicode.lower(word.last.given.written()),
    wrong: wrong.map(skill => skill.label).join(", "),
    missed: word.missed,
    asked: word.asked,
  }
}

pub view WordsToWatch(answers: [Answer]) {
  live rows = words_to_watch(answers).map(row_of)
  live columns = [
    column("word", "Word"),
    column("written", "Last slip", sortable: false),
    column("wrong", "What was wrong"),
    column("missed", "Missed", numeric: true),
    column("asked", "Asked", numeric: true),
  ]
  live table = data_table.table(@rows, row => row.word, @columns, default_sort: "-missed")

  if not @rows.is_empty() { <WordTable title="Words to watch" table={@table} cards/> }
}
