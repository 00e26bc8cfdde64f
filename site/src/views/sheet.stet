// Draws a card's passages, like a page from the recipe book.
import ../rules/cards { Card, Topic }
import ../rules/lines { Line }
import ./ink { InkedLine, InkedWords }

// `blank` draws the syllable that has that position among the card's blanks.
pub view Sheet(card: Card, is_checked: Bool = false, blank: view(Size)) {
  <div class="sheet" class.is-pair={card.passages.size > 1} lang="vi">
    for number, passage in card.passages key number {
      <article>
        <h2><InkedWords words={card.heading(number, is_checked, [])}/></h2>
        <Surroundings lines={passage.before} topic={card.topic}/>
        <p class="asked">
          for at, word in passage.line.words key at {
            <span class="word">
              {word.before}
              if card.blank_at(number, at) is some(position) {
                blank(position)
              } else {
                {word.text}
              }
              {word.after.trim_end()}
            </span>
            if word.after != word.after.trim_end() { " " }
          }
        </p>
        <Surroundings lines={passage.after} topic={card.topic}/>
      </article>
    }
  </div>
}

// What the card asks for is bare in the lines around it too, or they'd give away the answer.
view Surroundings(lines: [Line], topic: Topic) {
  for at, line in lines key at {
    <p class="around"><InkedLine line={line} hiding={topic}/></p>
  }
}
