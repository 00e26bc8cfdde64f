// The form for pasting a recipe, or correcting one.
import page
import router
import unicode
import widgets/toasts
import ../rules/intake { intake_of }
import ../rules/invisible { looks_blank }
import ../rules/recipes { Recipe, left_out_once_saved }
import ../state/library
import ./layout { Layout, Missing }

view NewRecipe() at "/new" in Layout {
  var id = page.uuid()

  <Editor key={@id} heading="Paste a recipe" recipe={Recipe { id: @id, title: "", text: "" }}/>
}

view EditRecipe(id: Text) at "/recipes/{id}/edit" in Layout {
  // It's read once, so that her typing outlasts whatever another tab does to the recipe.
  var found = library.find(id)

  match @found {
    some(recipe) => <Editor key={id} heading="Edit the recipe" recipe={recipe}/>
    none => <Missing>"That recipe isn’t in this browser."</Missing>
  }
}

view Editor(heading: Str, recipe: Recipe) {
  var title = recipe.title
  var text = recipe.text
  var was_refused = false

  live others = library.collection.dishes.filter(dish => dish.id != recipe.id)
  live left_out = left_out_once_saved(library.recipes, recipe, Recipe { ..recipe, text: @text })
  live intake = intake_of(@text, others: @others, left_out: @left_out)
  live has_title = not looks_blank(@title)

  task guard_typing {
    run while @title != recipe.title or @text != recipe.text

    await router.ask_before_leaving("Leave without saving this recipe?")
  }

  fn save() {
    @was_refused = not @has_title or @intake is not :ready(..)
    if @was_refused {
      return Window.focus(if @has_title { "text" } else { "title" })
    }

    id = library.save(recipe, Recipe { ..recipe, title: unicode.trim(@title), text: @text })
    router.replace("/recipes/{id}")
    if id != recipe.id {
      message = "This recipe changed while you were editing, so both versions are kept."
      toasts.show(message, kind: :warning, duration: 0s)
    }
  }

  <title>{heading}</title>
  <form on.submit={save()}>
    <header class="heading"><h1>{heading}</h1></header>
    <p class="muted">
      "Whatever you paste is the answer key, family spellings and all. It stays in this browser."
    </p>
    <label>
      "Name of the dish"
      <input
        id="title"
        lang="vi"
        autofocus
        autocomplete="off"
        aria-invalid={@was_refused and not @has_title}
        value={edit @title}
      />
    </label>
    if @was_refused and not @has_title {
      <p class="danger" role="alert">"Give it a name. That’s shown with each line."</p>
    }
    <label>
      "Recipe"
      <textarea
        id="text"
        lang="vi"
        spellcheck="false"
        aria-describedby="intake"
        value={edit @text}
      ></textarea>
    </label>
    <p
      id="intake"
      role="status"
      class={if @was_refused and @intake is not :ready(..) { "danger" } else { "muted" }}
    >
      {@intake.message()}
    </p>
    <footer class="actions">
      <a class="button ghost" href="/">"Cancel"</a>
      <button class="primary">"Save"</button>
    </footer>
  </form>
}
