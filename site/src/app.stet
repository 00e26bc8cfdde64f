// A drill for writing Vietnamese marks. rules/ has what's proved and tested without a page, state/
// has what's saved, and views/ has the screens.
import calls { CallError }
import ./views/home
import ./views/layout { Layout, Missing }
import ./views/practice

view NotFound(error: CallError) at else in Layout { <Missing>{error.message}</Missing> }
