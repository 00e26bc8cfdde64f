// How her missed words stand. Those that are due aren't listed, which would give them away.
import fields
import locale
import time
import extra/data_table { column }
import ../rules/review { Day, Waiting }
import ../state/library
import ../state/notebook
import ./layout { Layout }
import ./word_table { WordTable }

view ReviewScreen() at "/review" in Layout {
  live due = notebook.due_words.size
  live waiting = notebook.waiting_words
  live learned = notebook.progress.review.learned_count(library.collection)

  <title>"Review"</title>
  <header class="heading">
    <hgroup>
      <h1>"Review"</h1>
      <p>"Each word that you miss comes back over the days, until you know it."</p>
    </hgroup>
    if @due > 0 {
      <a class="button primary" href="/review/practice">"Start the review"</a>
    } else if not @waiting.is_empty() {
      <a class="button" href="/review/practice">"Practice early"</a>
    }
  </header>
  <dl class="counts">
    <Count label="Due" count={@due}/>
    <Count label="Waiting" count={@waiting.size}/>
    <Count label="Learned" count={@learned}/>
  </dl>
  if @due + @waiting.size + @learned == 0 {
    <div class="empty">
      <p>
        "Get a word wrong on any card, and it’s due here the next day. "
        "Four right answers, further and further apart, make it learned."
      </p>
      <a class="button primary" href="/">"Choose a recipe"</a>
    </div>
  }
  if not @waiting.is_empty() { <WaitingWords words={@waiting}/> }
}

view Count(label: Str, count: Size) {
  <div class="paper"><dt>{label}</dt><dd>{count}</dd></div>
}

data Row { word: Text, due: Text, needed: Int }
Row is fields.Fields

fn row_of(word: Waiting) -> Row {
  due = locale.date(time.Date.from_day_number(Day(word.due)))
  Row { word: word.term.spelling, due, needed: word.needed }
}

view WaitingWords(words: [Waiting]) {
  live rows = words.map(row_of)
  live columns = [
    column("word", "Word", sortable: false),
    column("due", "Due on", sortable: false),
    column("needed", "Right answers to go", sortable: false, numeric: true),
  ]
  live table = data_table.table(@rows, row => row.word, @columns)

  <WordTable title="Waiting words" table={@table} cards={false}/>
}
