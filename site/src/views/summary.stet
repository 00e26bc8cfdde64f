// The end of a round.
import icons { Icon }
import ../rules/cards { Card }
import ../rules/hiding { shown_line }
import ../state/notebook
import ./ink { InkedWords }
import ./skills { SkillScores }

// `again` is the label of the button that deals another round, if there's one to deal.
pub view Summary(done: [Card], exit: Href, again: Str?, on.again) {
  right = done.count(card => card.is_right())

  <section class="paper summary">
    if done.is_empty() {
      <h2>"Nothing was marked"</h2>
      <p class="muted">"There was no line to ask here, or you skipped them all."</p>
    } else {
      <h2>
        if right == done.size { "Giỏi quá! " }
        "{right} of {done.size} just as written"
      </h2>
      <SkillScores answers={done.flat_map(card => card.answers())}/>
      <ul class="done" lang="vi">
        for number, card in done key number {
          <li class.is-right={card.is_right()}>
            <span
              role="img"
              lang="en"
              aria-label={if card.is_right() { "Right" } else { "To try again" }}
            >
              <Icon name={if card.is_right() { icons.check } else { icons.rotate_ccw }}/>
            </span>
            <div>
              for at, passage in card.passages key at {
                words = shown_line(card, passage.line, :summary, notebook.due_words)
                <p><InkedWords words={words}/></p>
              }
            </div>
          </li>
        }
      </ul>
    }
  </section>
  <footer class="actions">
    <a class="button" href={exit} autofocus={again is none}>"Finish"</a>
    if again is some(label) {
      <button class="primary" autofocus on.click={if event.click_count < 2 { on.again() }}>
        {label}
      </button>
    }
  </footer>
}
