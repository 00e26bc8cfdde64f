// Restores a card a syllable at a time, with the buttons or with single keys.
import widgets/shortcuts
import ../rules/cards { Card }
import ../rules/keys { stroke_of, toggled }
import ../rules/syllable { Syllable }
import ./ink { Inked }
import ./key_help { KeysButton, commands }
import ./mark_pad { MarkPad }
import ./sheet { Sheet }

pub view Tapping(edit card: Card, on.check, on.skip) {
  var cursor = 0
  var listener = shortcuts.Listener()

  live syllable = @card.blanks[@cursor].answer.given

  fn move_to(position: Int) {
    @cursor = position.clamp(0, @card.blanks.size - 1)
    Window.focus("blank-{@cursor}")
  }

  fn write(given: Syllable) { @card.write(@cursor, given) }

  fn check() {
    if @card.can_be_checked() { on.check() }
  }

  fn press(key: KeyEvent) {
    move = @listener.press(key, commands) else return
    match move {
      :mark(mark) => write(toggled(@syllable, stroke_of(mark) else return))
      :previous => move_to(@cursor - 1)
      :next => move_to(@cursor + 1)
      :clear => write(@syllable.stripped())
    }
  }

  // The tabindex keeps the keys working after a click between the words. An Enter that's still held
  // from Next mustn't check a card that she hasn't looked at.
  <div class="tapping" tabindex="-1" on.keydown={press(event)}>
    <Sheet card={@card}>
      view blank(at) {
        <button
          id="blank-{at}"
          class="plain tile"
          aria-current={at == @cursor}
          tabindex={if at == @cursor { 0 } else { -1 }}
          autofocus={at == 0}
          on.click={move_to(at)}
          on.keydown.space.prevent={move_to(@cursor + 1)}
          on.keydown.enter.prevent={if not event.repeat { check() }}
        >
          <Inked syllable={@card.blanks[at].answer.given}/>
        </button>
      }
    </Sheet>
    <MarkPad syllable={@syllable} on.write={write(value)} on.finish={move_to(@cursor + 1)}/>
    <footer class="actions">
      <KeysButton/>
      <button class="ghost" on.click={on.skip()}>"Skip"</button>
      <button class="primary" disabled={not @card.can_be_checked()} on.click={check()}>
        "Check"
      </button>
    </footer>
  </div>
}
