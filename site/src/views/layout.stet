// The frame around every screen but the drill.
import icons { Icon }
import router
import widgets/dialog
import widgets/toasts
import ../state/library
import ../state/notebook

pub view Layout(children: view()) {
  live section = router.segments().first() else "recipes"
  live mixed_up = notebook.progress.due_pairs(library.collection).size

  <div class="shell">
    <header>
      <a class="brand viet" href="/">
        <span class="logo" aria-hidden="true">"ắ"</span>
        "Putting the Accents Back"
      </a>
      <nav>
        <a href="/" aria-current={if @section == "recipes" { "page" }}>
          <Icon name={icons.book_open}/>
          "Recipes"
        </a>
        <a href="/review" aria-current={if @section == "review" { "page" }}>
          <Icon name={icons.calendar_check}/>
          "Review"
          <Badge count={notebook.due_words.size} meaning="due"/>
        </a>
        <a href="/lookalikes" aria-current={if @section == "lookalikes" { "page" }}>
          <Icon name={icons.columns_2}/>
          "Lookalikes"
          <Badge count={@mixed_up} meaning="mixed up"/>
        </a>
        <a href="/progress" aria-current={if @section == "progress" { "page" }}>
          <Icon name={icons.chart_no_axes_column}/>
          "Progress"
        </a>
      </nav>
    </header>
    <main class="page">children()</main>
    <toasts.ToastList/>
    <dialog.ConfirmDialog/>
  </div>
}

view Badge(count: Size, meaning: Str) {
  if count > 0 {
    <span class="badge">{count}<span class="sr-only">" {meaning}"</span></span>
  }
}

pub view Missing(children: view()) {
  <title>"Nothing here"</title>
  <div class="empty">
    <h1>"Nothing here"</h1>
    <p>children()</p>
    <a class="button" href="/">"Back to the recipes"</a>
  </div>
}
