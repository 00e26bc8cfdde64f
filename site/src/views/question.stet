// A card while she's restoring it, by whichever method she likes.
import widgets/tabs
import ../rules/cards { Card }
import ../rules/typing { fill }
import ../state/notebook { Method }
import ./tapping { Tapping }
import ./typed_line { TypedLine }

pub view Question(dealt: Card, on.check: Card, on.skip) {
  var method = notebook.method
  var tapped = dealt
  var text = ""

  live typed = fill(dealt, @text)

  // The marks that she has made go with her.
  fn switch_to(other: Method) {
    if other == @method { return }
    if other == :tapping {
      @tapped = @typed.card
    } else if @tapped.answers() != @typed.card.answers() {
      @text = @tapped.answers().map(answer => answer.given.written()).join(" ")
    }

    @method = other
    notebook.choose_method(other)
  }

  <tabs.Tabs
    id="method"
    aria-label="How to answer"
    items={Method.all}
    selected={@method}
    on.select={switch_to(value)}
  >
    view label(choice) {
      if choice == :tapping { "Tap the marks" } else { "Type it" }
    }
  </tabs.Tabs>
  <tabs.Panel id="method" class="method">
    match @method {
      :tapping => <Tapping card={edit @tapped} on.check={on.check(@tapped)} on.skip={on.skip()}/>
      :typing => <TypedLine
        text={edit @text}
        typed={@typed}
        on.check={on.check(@typed.card)}
        on.skip={on.skip()}
      />
    }
  </tabs.Panel>
}
