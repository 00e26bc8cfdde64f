// One recipe, with as many of its marks as she has put back.
import icons { Icon }
import router
import widgets/toasts
import ../rules/collection { Collection }
import ../rules/dishes { Place }
import ../rules/hiding { unrestored_text }
import ../rules/lines { Line }
import ../rules/scores { dish_score }
import ../state/library
import ../state/notebook
import ./ink { InkedLine }
import ./layout { Layout, Missing }
import ./meter { Meter }

view RecipeScreen(id: Text) at "/recipes/{id}" in Layout {
  match library.collection.position_of(id) {
    some(at) => <Recipe at={at}/>
    none => <Missing>"That recipe isn’t in this browser."</Missing>
  }
}

action delete(id: Text) {
  overlap if running

  router.replace("/")
  (at, recipe) = library.remove(id) else return
  if await toasts.show_with_button("Deleted “{recipe.title}”.", "Undo") {
    library.put_back(at, recipe)
  }
}

view Recipe(at: Size) {
  var shows_original = false

  dish = library.collection.dishes.get(at) else return
  score = dish_score(library.collection, notebook.progress, at)

  <title>{dish.title.text}</title>
  <div class="recipe">
    <header class="heading">
      <h1 lang="vi"><InkedLine line={dish.title}/></h1>
      <div class="row">
        <button class="ghost" on.click={delete(dish.id)}><Icon name={icons.trash}/>"Delete"</button>
        <a class="button ghost" href="/recipes/{dish.id}/edit"><Icon name={icons.pencil}/>"Edit"</a>
        if score.asked > 0 {
          <a class="button primary" href="/recipes/{dish.id}/practice">"Practice"</a>
        }
      </div>
    </header>
    <Meter score={score}/>
    <div class="heading">
      <p class="count">"{score.right} of {score.asked.with_noun("line", "lines")} restored"</p>
      <label>
        <input type="checkbox" role="switch" checked={edit @shows_original}/>
        "Show the original"
      </label>
    </div>
    if @shows_original {
      <p class="paper original" lang="vi">{library.find(dish.id)?.text else ""}</p>
    } else {
      <ol class="paper lines">
        for number, line in dish.lines key number {
          <LineRow
            line={line}
            number={number + 1}
            reason={why_not_asked(library.collection, Place { dish: at, line: number })}
            is_left_out={dish.leaves_out(line)}
            on.choose={library.set_left_out(dish.id, line, value)}
          />
        }
      </ol>
    }
  </div>
}

fn why_not_asked(collection: Collection, place: Place) -> Text? {
  match try collection.reason(place) {
    :left_out => "Left out"
    :unmarked => "No marks to restore"
    :too_few_words => "Too little around it to ask"
    :looks_like(dish) => "Looks like a line in {collection.dishes[dish].title.text}"
  }
}

// A line that's asked has no `reason`. `on.choose` is told whether it's to be left out.
view LineRow(line: Line, number: Int, reason: Text?, is_left_out: Bool, on.choose: Bool) {
  standing = notebook.progress.standing(line)
  is_bare = reason is none and standing != :restored
  choice = if is_left_out { "Bring back" } else { "Leave out" }

  <li>
    <div class="line" class.is-bare={is_bare}>
      <span lang="vi">
        if is_bare { {unrestored_text(line)} } else { <InkedLine line={line}/> }
      </span>
      if reason is some(why) {
        <small>{why}</small>
      } else if standing == :restored {
        <span class="badge success">"Restored"</span>
      } else if standing == :missed {
        <span class="badge warning">"Try again"</span>
      }
    </div>
    <button class="small" aria-label="{choice} line {number}" on.click={on.choose(not is_left_out)}>
      {choice}
    </button>
  </li>
}
