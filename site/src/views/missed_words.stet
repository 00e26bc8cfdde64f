// The table of the words that she has missed lately.
import fields
import unicode
import extra/data_table { column }
import ../rules/marking { Answer, Skill }
import ../rules/report { MissedWord, missed_words }
import ./ink { InkedText }

data Row { word: Text, written: Text, wrong: Text, missed: Int, asked: Int }
Row is fields.Fields

fn row_of(word: MissedWord) -> Row {
  wrong = Skill.all.filter(skill => word.last.outcome(skill) == :wrong)
  Row {
    word: word.spelling,
    written: unicode.lower(word.last.given.written()),
    wrong: wrong.map(skill => skill.label).join(", "),
    missed: word.missed,
    asked: word.asked,
  }
}

pub view MissedWords(answers: [Answer]) {
  live rows = missed_words(answers).map(row_of)
  live columns = [
    column("word", "Word"),
    column("written", "Last slip", sortable: false),
    column("wrong", "What was wrong"),
    column("missed", "Missed", numeric: true),
    column("asked", "Asked", numeric: true),
  ]
  live table = data_table.table(@rows, row => row.word, @columns, default_sort: "-missed")

  if @rows.is_empty() { return }
  <section class="stack">
    <header class="heading"><h2>"Words to watch"</h2></header>
    <div class="card paper stack">
      <data_table.Table table={@table} label="Words to watch">
        view cell(row, field) {
          match field {
            "word" => <span class="spelled" lang="vi"><InkedText text={row.word}/></span>
            "written" => <span class="spelled muted" lang="vi">{row.written}</span>
            else => "{@table.cell_text(row, field)}"
          }
        }
      </data_table.Table>
      if @table.page_count > 1 { <data_table.Footer table={@table}/> }
    </div>
  </section>
}
