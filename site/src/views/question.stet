// A card while she's restoring it.
import icons { Icon }
import widgets/shortcuts
import ../rules/cards { Card }
import ../rules/keys { stroke_of, toggled }
import ../rules/syllable { Syllable }
import ./ink { Inked }
import ./key_help { KeyHelp, commands }
import ./mark_pad { MarkPad }
import ./sheet { Sheet }

pub view Question(dealt: Card, on.check: Card, on.skip) {
  var card = dealt
  var cursor = 0
  var listener = shortcuts.Listener()
  var shows_keys = false

  live syllable = @card.blanks[@cursor].answer.given

  // Every card has a mark to restore, so one that has none yet was checked by mistake.
  live is_begun = @card.answers().any(answer => answer.given.has_marks())

  fn move_to(position: Int) {
    @cursor = position.clamp(0, @card.blanks.size - 1)
    Window.focus("blank-{@cursor}")
  }

  fn write(given: Syllable) { @card.write(@cursor, given) }

  fn check() {
    if @is_begun { on.check(@card) }
  }

  fn press(key: KeyEvent) {
    move = @listener.press(key, commands) else return
    match move {
      :mark(mark) => write(toggled(@syllable, stroke_of(mark) else return))
      :previous => move_to(@cursor - 1)
      :next => move_to(@cursor + 1)
      :clear => write(@syllable.stripped())
    }
  }

  // The tabindex keeps the keys working after a click between the words.
  <div class="question" tabindex="-1" on.keydown={press(event)}>
    <Sheet card={@card}>
      view blank(at) {
        <button
          id="blank-{at}"
          class="plain tile"
          aria-current={at == @cursor}
          tabindex={if at == @cursor { 0 } else { -1 }}
          autofocus={at == 0}
          on.click={move_to(at)}
          on.keydown.space.prevent={move_to(@cursor + 1)}
          on.keydown.enter.prevent={check()}
        >
          <Inked syllable={@card.blanks[at].answer.given}/>
        </button>
      }
    </Sheet>
    <MarkPad syllable={@syllable} on.write={write(value)} on.finish={move_to(@cursor + 1)}/>
    <footer class="actions">
      <button class="ghost help wide-only" on.click={@shows_keys = true}>
        <Icon name={icons.keyboard}/>
        "Keys"
      </button>
      <button class="ghost" on.click={on.skip()}>"Skip"</button>
      <button class="primary" disabled={not @is_begun} on.click={check()}>"Check"</button>
    </footer>
    if @shows_keys { <KeyHelp on.close={@shows_keys = false}/> }
  </div>
}
