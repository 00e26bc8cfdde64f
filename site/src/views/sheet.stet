// Draws a card's passages, like a page from the recipe book.
import ../rules/cards { Card }
import ../rules/lines { Line }
import ./ink { InkedLine }

// `blank` draws the syllable that has that position among the card's blanks.
pub view Sheet(card: Card, blank: view(Size), ...div) {
  <div class="sheet" lang="vi" ...>
    for number, passage in card.passages key number {
      <article>
        <h2><InkedLine line={passage.title}/></h2>
        <Surroundings lines={passage.before}/>
        <p class="asked">
          for at, word in passage.line.words key at {
            <span class="word">
              {word.before}
              if card.blank_at(number, at) is some(position) {
                blank(position)
              } else {
                {word.text}
              }
              {word.after.trim_end()}
            </span>
            if word.after != word.after.trim_end() { " " }
          }
        </p>
        <Surroundings lines={passage.after}/>
      </article>
    }
  </div>
}

// The lines around are bare too, or they'd give away this answer and the next.
view Surroundings(lines: [Line]) {
  for at, line in lines key at {
    <p class="around"><InkedLine line={line} is_bare={true}/></p>
  }
}
