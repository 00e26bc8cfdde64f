// Her scores, kept apart for each kind of mark.
import widgets/dialog
import ../rules/letters { Letter, Tone }
import ../rules/marking { Answer, Skill }
import ../rules/report { letter_report, letters_of, lookalike_score, tone_report }
import ../rules/scores { Score, skill_score }
import ../rules/syllable { Syllable }
import ../state/library
import ../state/notebook
import ./contour { Contour }
import ./ink { Inked }
import ./layout { Layout }
import ./lost_progress { LostProgress }
import ./meter { Meter }
import ./words_to_watch { WordsToWatch }

action start_over() {
  skip if running

  detail = "Your scores, restored lines, mix-ups and review will be erased. Your recipes stay."
  if await dialog.confirm("Start over?", detail: detail, accept: "Erase", is_destructive: true) {
    notebook.start_over()
  }
}

view ProgressScreen() at "/progress" in Layout {
  live answers = notebook.progress.recent_answers()

  // Leaving a line out mustn't change a past score.
  live collection = library.whole_collection()

  <title>"Progress"</title>
  <header class="heading">
    <hgroup>
      <h1>"Progress"</h1>
      if not @answers.is_empty() {
        <p>"From your last {@answers.size.with_noun("syllable", "syllables")}."</p>
      }
    </hgroup>
    if not @answers.is_empty() {
      <button class="ghost" on.click={start_over()}>"Start over"</button>
    }
  </header>
  <LostProgress/>
  if @answers.is_empty() {
    <div class="empty">
      <p>
        "Restore a line or two, and you’ll see here how each tone, vowel and lookalike is going."
      </p>
      <a class="button primary" href="/">"Choose a recipe"</a>
    </div>
  } else {
    <ul class="tiles totals">
      for skill in Skill.all {
        <Total label={skill.label} score={skill_score(@answers, skill)}/>
      }
      <Total label="Lookalikes" score={lookalike_score(@answers, @collection)}/>
    </ul>
    <Tones answers={@answers}/>
    <Letters answers={@answers}/>
    <WordsToWatch answers={@answers}/>
  }
}

view Total(label: Str, score: Score) {
  <li class="paper">
    <h2>{label}</h2>
    <strong>
      if score.percent() is some(percent) { "{percent}%" } else { "–" }
    </strong>
    <Meter score={score}/>
    <small>{fraction(score)}</small>
  </li>
}

fn fraction(score: Score) -> Text {
  if score.asked == 0 { "Not met yet" } else { "{score.right} of {score.asked}" }
}

view Tones(answers: [Answer]) {
  <section class="stack">
    <header class="heading"><h2>"Tone by tone"</h2></header>
    <ul class="tiles details tones">
      for tone in Tone.all {
        report = tone_report(answers, tone)
        <Detail
          glyph={Syllable { letters: [Letter { base: 'a' }], tone }}
          score={report.score}
          instead={report.instead?.title}
        >
          <p class="name"><span lang="vi">{tone.title}</span><Contour tone={tone}/></p>
        </Detail>
      }
    </ul>
  </section>
}

view Letters(answers: [Answer]) {
  <section class="stack">
    <header class="heading"><h2>"Letter by letter"</h2></header>
    <ul class="tiles details letters">
      for letter in letters_of(:shape) + letters_of(:crossing) key letter {
        report = letter_report(answers, letter)
        <Detail
          glyph={Syllable { letters: [letter] }}
          score={report.score}
          instead={report.instead?.written()}
        />
      }
    </ul>
  </section>
}

view Detail(glyph: Syllable, score: Score, instead: Str?, children: view()) {
  <li class="paper">
    <header><h3 lang="vi"><Inked syllable={glyph}/></h3>children()</header>
    <Meter score={score}/>
    <small>{fraction(score)}</small>
    if instead is some(slip) {
      <small class="slip">"Usual slip: " <b lang="vi">{slip}</b></small>
    }
  </li>
}
