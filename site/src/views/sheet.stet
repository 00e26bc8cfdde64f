// Draws a card's passages, like a page from the recipe book.
import ../rules/cards { Card }
import ../rules/lines { Line }
import ../state/notebook
import ./ink { InkedWords }

// `blank` draws the syllable that has that position among the card's blanks.
pub view Sheet(card: Card, is_checked: Bool = false, blank: view(Size)) {
  <div class="sheet" class.is-pair={card.passages.size > 1} lang="vi">
    for number, passage in card.passages key number {
      <article>
        <h2><InkedWords words={card.heading(number, is_checked, notebook.due_words)}/></h2>
        <Surroundings card={card} lines={passage.before} is_checked={is_checked}/>
        <p class="asked">
          for at, word in card.shown(passage.line.words, is_checked, notebook.due_words) key at {
            <span class="word">
              {word.before}
              if card.blank_at(number, at) is some(position) {
                blank(position)
              } else {
                {word.text}
              }
              {word.after.trim_end()}
            </span>
            if word.after != word.after.trim_end() { " " }
          }
        </p>
        <Surroundings card={card} lines={passage.after} is_checked={is_checked}/>
      </article>
    }
  </div>
}

// What the card asks for is bare in the lines around it too, or they'd give away the answer.
view Surroundings(card: Card, lines: [Line], is_checked: Bool) {
  for at, line in lines key at {
    <p class="around">
      <InkedWords words={card.shown(line.words, is_checked, notebook.due_words)}/>
    </p>
  }
}
