// A card once it's checked: the original, and how each syllable was marked.
import ../rules/cards { Card }
import ../rules/corrections { correction, has_other_position }
import ../rules/marking { Answer, Skill }
import ../rules/meanings { meaning_of }
import ../rules/pairs { confusion }
import ../rules/syllable { Syllable }
import ../state/library
import ./ink { Inked }
import ./sheet { Sheet }
import ./skills { Pip, SkillScores }

pub view Verdict(card: Card, on.next) {
  <div id="verdict" class="verdict" class.is-right={card.is_right()}>
    <h2>{headline(card)}</h2>
    <SkillScores answers={card.answers()}/>
  </div>
  <Sheet card={card} stage={:checked}>
    view blank(at) { <Marked answer={card.blanks[at].answer}/> }
  </Sheet>
  <Corrections answers={card.answers()}/>
  <footer class="actions">
    // This takes the place of Check, so the second half of a double click mustn't press it.
    <button
      class="primary"
      autofocus
      aria-describedby="verdict"
      on.click={if event.click_count < 2 { on.next() }}
    >
      "Next"
    </button>
  </footer>
}

fn headline(card: Card) -> Text {
  wrong = card.answers().count(answer => not answer.is_right())
  if wrong == 0 {
    "Đúng rồi! Just as it was written."
  } else {
    "{wrong.with_noun("word", "words")} to look at again"
  }
}

view Marked(answer: Answer) {
  <span class="marked-word" class.is-wrong={not answer.is_right()}>
    <span class="original"><Inked syllable={answer.original}/></span>
    <span class="pips" lang="en">
      for skill in Skill.all {
        outcome = answer.outcome(skill)
        if outcome != :unasked { <Pip skill={skill} outcome={outcome}/> }
      }
    </span>
  </span>
}

fn glossed(word: Syllable) -> Text {
  spelling = word.spelling()
  if meaning_of(spelling) is some(meaning) { "{spelling} ({meaning})" } else { spelling }
}

view Corrections(answers: [Answer]) {
  <ul class="corrections">
    for at, answer in answers key at {
      if answer.is_right() and not has_other_position(answer) { continue }
      <li>
        <p class="words">
          <span lang="vi"><Inked syllable={answer.original}/></span>
          <small>" you wrote " <span lang="vi">{answer.given.written()}</span></small>
        </p>
        <div class="viet">
          if answer.is_right() {
            <p>"That counts too. Yours is a customary place for the tone mark."</p>
          }
          for skill in Skill.all {
            text = correction(answer, skill) else continue
            <p><b>"{skill.label}: "</b> {text}</p>
          }
          if confusion(answer, library.collection) is not none {
            <p class="warning">
              <b>"Lookalike: "</b>
              "your recipes have both {glossed(answer.original)} and {glossed(answer.given)}. "
              "They’ll come back side by side."
            </p>
          }
        </div>
      </li>
    }
  </ul>
}
