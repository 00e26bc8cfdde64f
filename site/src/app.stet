// A drill for writing Vietnamese marks. rules/ has what's proved and tested without a page, state/
// has what's saved, and views/ has the screens.
import calls { CallError }
import ./rules/rounds { Round }
import ./state/notebook
import ./views/editor
import ./views/home
import ./views/layout { Layout, Missing }
import ./views/lookalikes
import ./views/practice
import ./views/progress
import ./views/recipe
import ./views/review

// No screen moves on from a card without recording it, and so any pair that she confused on it.
claim before Round.check(card: checked) { notebook.record(card: checked) returned _ }

view NotFound(error: CallError) at else in Layout { <Missing>{error.message}</Missing> }
