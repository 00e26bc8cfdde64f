// Draws a card's passages, like a page from the recipe book.
import ../rules/cards { Card }
import ../rules/hiding { Stage, shown_line, shown_title }
import ../rules/lines { Line }
import ../state/notebook
import ./ink { InkedWords }

// `blank` draws the syllable that has that position among the card's blanks.
pub view Sheet(card: Card, stage: Stage = :unchecked, blank: view(Size)) {
  <div class="sheet" class.is-pair={card.passages.size > 1} lang="vi">
    for number, passage in card.passages key number {
      <article>
        <h2><InkedWords words={shown_title(card, number, stage, notebook.due_words)}/></h2>
        <Surroundings card={card} lines={passage.before} stage={stage}/>
        <p class="asked">
          for at, word in shown_line(card, passage.line, stage, notebook.due_words) key at {
            <span class="word">
              {word.before}
              if card.blank_at(number, at) is some(position) {
                blank(position)
              } else {
                {word.text}
              }
              {word.after.trim_end()}
            </span>
            if word.after != word.after.trim_end() { " " }
          }
        </p>
        <Surroundings card={card} lines={passage.after} stage={stage}/>
      </article>
    }
  </div>
}

view Surroundings(card: Card, lines: [Line], stage: Stage) {
  for at, line in lines key at {
    <p class="around">
      <InkedWords words={shown_line(card, line, stage, notebook.due_words)}/>
    </p>
  }
}
