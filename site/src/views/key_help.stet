// The drill's keys, and the sheet that lists them.
import icons { Icon }
import widgets/dialog
import widgets/shortcuts { Command }

// `mark` has a key of Telex or VNI.
pub type Move = mark(Char) | previous | next | clear

fn mark(key: Char, label: Str) -> Command<Move> {
  keys = shortcuts.Keys.of("{key}") else panic("not a key")
  Command { id: :mark(key), label, keys }
}

const telex = [
  mark('s', "á, sắc"),
  mark('f', "à, huyền"),
  mark('r', "ả, hỏi"),
  mark('x', "ã, ngã"),
  mark('j', "ạ, nặng"),
  mark('z', "a, ngang"),
  mark('a', "â"),
  mark('e', "ê"),
  mark('o', "ô"),
  mark('w', "ư, ơ or ă"),
  mark('d', "đ"),
]

const vni = [
  mark('1', "á, sắc"),
  mark('2', "à, huyền"),
  mark('3', "ả, hỏi"),
  mark('4', "ã, ngã"),
  mark('5', "ạ, nặng"),
  mark('0', "a, ngang"),
  mark('6', "â, ê or ô"),
  mark('7', "ư or ơ"),
  mark('8', "ă"),
  mark('9', "đ"),
]

const moves = [
  Command { id: Move.previous, label: "Previous word", keys: "left" },
  Command { id: Move.next, label: "Next word", keys: "right" },
  Command { id: Move.clear, label: "Clear the word", keys: "backspace" },
]

// These two are heard by the line itself, so that they still press a button that has the focus.
const line_keys = [
  Command { id: (), label: "Next word", keys: "space" },
  Command { id: (), label: "Check", keys: "enter" },
]

// It's natural to hold Shift for a capital, though the capitals stay the recipe's.
fn with_shift(command: Command<Move>) -> Command<Move> {
  Command { ..command, keys: shortcuts.Keys.of("shift+{command.keys}") else panic("not a key") }
}

pub const commands = telex[..] + telex.map(with_shift) + vni + moves

pub view KeysButton() {
  var is_open = false

  <button type="button" class="ghost keys-button" on.click={@is_open = true}>
    <Icon name={icons.keyboard}/>"Keys"
  </button>
  if @is_open { <KeyHelp on.close={@is_open = false}/> }
}

view KeyHelp(on.close) {
  <dialog.Dialog class="key-help" aria-label="Keys" on.close={on.close()}>
    <header class="heading">
      <h2>"Keys"</h2>
      <button type="button" on.click={on.close()}>"Close"</button>
    </header>
    <p>
      "These are the keys of a real Vietnamese keyboard, so they’ll work in a message home too. "
      "While you’re tapping, a second press takes the mark off again."
    </p>
    <div class="key-columns">
      <section><h3>"Telex"</h3><shortcuts.Sheet class="viet" commands={telex}/></section>
      <section><h3>"VNI"</h3><shortcuts.Sheet class="viet" commands={vni}/></section>
      <section>
        <h3>"While tapping"</h3>
        <shortcuts.Sheet commands={moves}/>
        <shortcuts.Sheet commands={line_keys}/>
      </section>
    </div>
  </dialog.Dialog>
}
