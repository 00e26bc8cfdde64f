// A drill for writing Vietnamese marks. rules/ has what's proved and tested without a page, state/
// has what's saved, and views/ has the screens.
import calls { CallError }
import ./views/practice

view Start() at "/" {
  <a href="/recipes/canh-chua/practice">"Start"</a>
}

view NotFound(error: CallError) at else { <h1>{error.message}</h1> }
