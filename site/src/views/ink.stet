// Draws Vietnamese with its marked letters in another color, so that the eye goes to them.
import ../rules/cards { Topic }
import ../rules/lines { Line }
import ../rules/syllable { Syllable }
import ../rules/words { Word }

pub view Inked(syllable: Syllable) {
  for at, letter in syllable.letters key at {
    tone = syllable.tone_on(at)
    if letter.sign == :plain and tone == :level {
      {letter.written()}
    } else {
      <span class="marked">{letter.written(tone: tone)}</span>
    }
  }
}

// The syllables that `hiding` asks for are drawn bare.
pub view InkedWords(words: [Word], hiding: Topic? = none) {
  for at, word in words key at {
    {word.before}
    match word.syllable {
      some(syllable) if hiding?.asks_for(syllable) else false => "{syllable.stripped().written()}"
      some(syllable) => <Inked syllable={syllable}/>
      none => "{word.text}"
    }
    {word.after}
  }
}

pub view InkedLine(line: Line, hiding: Topic? = none) {
  <InkedWords words={line.words} hiding={hiding}/>
}

pub view InkedText(text: Str) { <InkedLine line={Line.of(text)}/> }
