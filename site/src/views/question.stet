// A card while she's restoring it.
import ../rules/cards { Card }
import ./ink { Inked }
import ./mark_pad { MarkPad }
import ./sheet { Sheet }

pub view Question(dealt: Card, on.check: Card, on.skip) {
  var card = dealt
  var cursor = 0

  live syllable = @card.blanks[@cursor].answer.given

  // Every card has a mark to restore, so one that has none yet was checked by mistake.
  live is_begun = @card.answers().any(answer => answer.given.has_marks())

  fn move_to(position: Int) { @cursor = position.clamp(0, @card.blanks.size - 1) }

  <Sheet card={@card}>
    view blank(at) {
      given = @card.blanks[at].answer.given
      <button
        class="plain tile"
        aria-current={at == @cursor}
        tabindex={if at == @cursor { 0 } else { -1 }}
        autofocus={at == @cursor}
        on.click={move_to(at)}
      >
        <Inked syllable={given}/>
      </button>
    }
  </Sheet>
  <MarkPad
    syllable={@syllable}
    on.write={@card.write(@cursor, value)}
    on.finish={move_to(@cursor + 1)}
  />
  <footer class="actions">
    <button class="ghost" on.click={on.skip()}>"Skip"</button>
    <button class="primary" disabled={not @is_begun} on.click={on.check(@card)}>"Check"</button>
  </footer>
}
