// Restores a card from a text field, and shows how each word was read as she goes.
import ../rules/examples { Example, example_for }
import ../rules/typing { Typed }
import ../state/notebook
import ./ink { Inked }
import ./key_help { KeysButton }
import ./sheet { Sheet }

pub view TypedLine(edit text: Text, typed: Typed, on.check, on.skip) {
  var was_refused = false

  fn check() {
    @was_refused = problem(typed) is not none
    if @was_refused { Window.focus("typed") } else { on.check() }
  }

  <form on.submit={check()}>
    <Sheet card={typed.card}>
      view blank(at) {
        <span class="tile" aria-current={at == typed.filled}>
          <Inked syllable={typed.card.blanks[at].answer.given}/>
        </span>
      }
    </Sheet>
    <label>
      "The underlined words, with their marks"
      <input
        id="typed"
        lang="vi"
        autofocus
        autocomplete="off"
        autocapitalize="off"
        autocorrect="off"
        spellcheck="false"
        aria-describedby="typing-hint"
        value={edit @text}
        on.input={@was_refused = false}
      />
    </label>
    if @was_refused and problem(typed) is some(message) {
      <p class="danger viet" role="alert">{message}</p>
    }
    <Hint example={example_for(typed.card, notebook.due_words)}/>
    <footer class="actions">
      <KeysButton/>
      <button type="button" class="ghost" on.click={on.skip()}>"Skip"</button>
      <button class="primary">"Check"</button>
    </footer>
  </form>
}

// No English word here can be copied into a blank, as "in" could, or "as", which is Telex for á.
view Hint(example: Example?) {
  <p id="typing-hint" class="muted">
    "Any Vietnamese keyboard works. Without one, "
    if example is some(shown) {
      "both " <kbd>{shown.telex}</kbd> " (Telex) and " <kbd>{shown.vni}</kbd> " (VNI) give "
      <b lang="vi">{shown.word.written()}</b> "."
    } else {
      "type each tone after your word. For rising, falling, dipping, broken and heavy, Telex takes "
      <kbd>"s f r x j"</kbd> " and VNI takes " <kbd>"1 2 3 4 5"</kbd> ". "
      "Press Keys for all other marks."
    }
  </p>
}

fn problem(typed: Typed) -> Text? {
  next = typed.card.blanks.get(typed.filled)?.answer.given.bare()
  match (typed.stray, next) {
    (some(stray), some(bare)) => "“{stray}” doesn’t have the letters of “{bare}”, which comes next."
    (some(stray), none) => "“{stray}” is one word too many."
    (none, some(bare)) => "Keep going. The next word is “{bare}”."
    (none, none) => if typed.card.can_be_checked() { none } else { "There are no marks on it yet." }
  }
}
