// Draws Vietnamese with its marked letters in another color, so that the eye goes to them.
import ../rules/lines { Line }
import ../rules/syllable { Syllable }
import ../rules/words { Word }

pub view Inked(syllable: Syllable) {
  for at, letter in syllable.letters key at {
    tone = syllable.tone_on(at)
    if letter.sign == :plain and tone == :level {
      {letter.written()}
    } else {
      <span class="marked">{letter.written(tone: tone)}</span>
    }
  }
}

pub view InkedWords(words: [Word]) {
  for at, word in words key at {
    {word.before}
    match word.syllable {
      some(syllable) => <Inked syllable={syllable}/>
      none => "{word.text}"
    }
    {word.after}
  }
}

pub view InkedLine(line: Line) {
  <InkedWords words={line.words}/>
}

pub view InkedText(text: Str) { <InkedLine line={Line.of(text)}/> }
