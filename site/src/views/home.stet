// The first screen: what the page is for, and her recipes.
import icons { Icon }
import ../rules/hiding { unrestored_text }
import ../rules/rounds { suggested_dish }
import ../rules/scores { dish_score }
import ../state/library
import ../state/notebook
import ./ink { InkedLine, InkedText }
import ./layout { Layout }
import ./lost_progress { LostProgress }
import ./meter { Meter }

view Home() at "/" in Layout {
  <title>"Putting the Accents Back"</title>
  <LostProgress/>
  <Welcome/>
  <section class="stack">
    <header class="heading">
      <h2>"Your recipes"</h2>
      <div class="row">
        if not library.missing_samples.is_empty() {
          <button class="ghost" on.click={library.restore_samples()}>
            "Bring back the samples"
          </button>
        }
        <a class="button" href="/new"><Icon name={icons.clipboard_paste}/>"Paste a recipe"</a>
      </div>
    </header>
    if library.is_unreadable {
      <p class="alert danger" role="alert">
        "Your saved recipes couldn’t be read, so these are the samples."
      </p>
    }
    if library.recipes.is_empty() {
      <p class="empty">
        "There are none yet. Paste one in, with its marks, or bring back the samples."
      </p>
    }
    <ul class="tiles">
      for at, dish in library.collection.dishes key dish.id { <DishCard at={at}/> }
    </ul>
  </section>
}

const dua = [("dừa", "coconut"), ("dứa", "pineapple"), ("dưa", "pickles"), ("đũa", "chopsticks")]

view Welcome() {
  live due = notebook.due_words.size

  <section class="welcome">
    <div class="stack">
      <h1>"You can already say it. Now learn to write it."</h1>
      <p>
        "Your family’s recipes, stripped to bare letters. Put the marks back a line at a time, "
        "and see which vowel shapes, tones and lookalike words catch you out."
      </p>
      <div class="row">
        if @due > 0 {
          <a class="button primary" href="/review/practice">
            "Review {@due.with_noun("word", "words")}"
            <Icon name={icons.arrow_right}/>
          </a>
        }
        if suggested_dish(library.collection, notebook.progress) is some(at) {
          dish = library.collection.dishes[at]
          <a class="button" class.primary={@due == 0} href="/recipes/{dish.id}/practice">
            <span>
              if notebook.progress.turn == 0 { "Start with " } else { "Go on with " }
              <span lang="vi">{dish.title.text}</span>
            </span>
            <Icon name={icons.arrow_right}/>
          </a>
        }
      </div>
    </div>
    <figure class="paper">
      <figcaption>
        "Go and fetch the " <b lang="vi">"dua"</b> ". Which one?"
      </figcaption>
      <dl>
        for (word, meaning) in dua key word {
          <div><dt lang="vi"><InkedText text={word}/></dt><dd>{meaning}</dd></div>
        }
      </dl>
    </figure>
  </section>
}

const lines_on_card = 3

view DishCard(at: Size) {
  dish = library.collection.dishes.get(at) else return
  score = dish_score(library.collection, notebook.progress, at)
  lines = dish.less_left_out(dish.lines)

  <li class="paper dish">
    <h3 lang="vi"><a href="/recipes/{dish.id}"><InkedLine line={dish.title}/></a></h3>
    <div class="opening" lang="vi">
      for number, line in lines[..min(lines_on_card, lines.size)] key number {
        is_restored = notebook.progress.standing(line) == :restored
        <p class.restored={is_restored}>
          if is_restored { <InkedLine line={line}/> } else { {unrestored_text(line)} }
        </p>
      }
    </div>
    <Meter score={score}/>
    <footer>
      <small>"{score.right} of {score.asked.with_noun("line", "lines")} restored"</small>
      if score.asked > 0 {
        <a
          class="button small"
          href="/recipes/{dish.id}/practice"
          aria-label="Practice {dish.title.text}"
        >
          "Practice"
        </a>
      }
    </footer>
  </li>
}
