// The buttons that put marks on a syllable, in a group for each skill.
import ../rules/letters { Letter, Tone }
import ../rules/marking { Skill }
import ../rules/syllable { Syllable }
import ./contour { Contour }
import ./ink { Inked }

// `on.finish` follows the choice of a tone, which is the last of a syllable's marks.
pub view MarkPad(syllable: Syllable, on.write: Syllable, on.finish) {
  fn choose(tone: Tone) {
    on.write(syllable.with_tone(tone))
    on.finish()
  }

  // A click leaves the focus on the line, so that the keys go on working.
  <div class="pad" on.mousedown={event.prevent_default()}>
    <Signs skill={:crossing} syllable={syllable} on.write={on.write(value)}/>
    <Signs skill={:shape} syllable={syllable} on.write={on.write(value)}/>
    <fieldset class="tones">
      <legend>"Tone " <small>"and on to the next word"</small></legend>
      <div class="keys">
        for tone in Tone.all {
          <button
            aria-label="{tone.title}, {tone.label}"
            aria-pressed={syllable.tone == tone}
            on.click={choose(tone)}
          >
            <span class="preview wide-only" lang="vi">
              <Inked syllable={syllable.with_tone(tone)}/>
            </span>
            <span class="preview narrow-only" lang="vi">
              <Inked syllable={toned_vowel(syllable, tone)}/>
            </span>
            <Contour tone={tone}/>
            <small lang="vi">{tone.title}</small>
          </button>
        }
      </div>
    </fieldset>
  </div>
}

// A phone has room for just the vowel that takes the tone.
fn toned_vowel(syllable: Syllable, tone: Tone) -> Syllable {
  Syllable { letters: [syllable.letters[syllable.with_tone(tone).tone_at]], tone }
}

view Signs(skill: Skill, syllable: Syllable, on.write: Syllable) {
  <fieldset class="signs-{skill.name}">
    <legend>{skill.label}</legend>
    <div class="keys">
      for at, letter in syllable.letters key at {
        if not skill.is_about(letter) { continue }
        <div class="choices">
          for sign in letter.signs() {
            choice = Letter { base: letter.base, sign }
            <button
              lang="vi"
              aria-label={choice.written()}
              aria-pressed={letter.sign == sign}
              on.click={on.write(syllable.with_sign(at, sign))}
            >
              <span><Inked syllable={Syllable { letters: [choice] }}/></span>
            </button>
          }
        </div>
      }
      if not syllable.letters.any(letter => skill.is_about(letter)) {
        <p>
          if skill == :crossing { "No d here" } else { "i and y have one shape" }
        </p>
      }
    </div>
  </fieldset>
}
