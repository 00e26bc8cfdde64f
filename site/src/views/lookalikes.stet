// The words in her recipes that are the same when bare, and the sentences that they're in.
import ../rules/families { Entry, Family }
import ../rules/meanings { meaning_of }
import ../rules/pairs { pairs_in }
import ../rules/progress { FamilyStanding, passes_needed }
import ../state/library
import ../state/notebook
import ./ink { InkedText }
import ./layout { Layout, Missing }

view Lookalikes() at "/lookalikes" in Layout {
  live families = notebook.progress.ranked_families(library.collection)
  live due = notebook.progress.due_pairs(library.collection).size

  <title>"Lookalikes"</title>
  <header class="heading">
    <hgroup>
      <h1>"Lookalikes"</h1>
      <p>
        "Your recipes have {@families.size.with_noun("set", "sets")} of words that are the same when bare. "
        "Write one for another, and the two come back side by side."
      </p>
    </hgroup>
    if not @families.is_empty() {
      <a class="button primary" href="/side-by-side">
        if @due > 0 { "Sort out {@due.with_noun("mix-up", "mix-ups")}" } else { "Try a few pairs" }
      </a>
    }
  </header>
  if @families.is_empty() {
    <p class="empty">"Paste more recipes, and some are sure to turn up."</p>
  }
  <ul class="tiles families">
    for family in @families { <FamilyCard family={family}/> }
  </ul>
}

view FamilyCard(family: Family) {
  standing = notebook.progress.family_standing(family)

  <li class="paper family" class.is-due={standing == :mixed_up}>
    <header>
      <a href="/lookalikes/{family.bare}" lang="vi">{family.bare}</a>
      <Standing standing={standing}/>
    </header>
    <dl>
      for entry in family.entries {
        <div>
          <dt lang="vi"><InkedText text={entry.spelling}/></dt>
          <dd>{meaning_of(entry.spelling) else ""}</dd>
        </div>
      }
    </dl>
  </li>
}

view Standing(standing: FamilyStanding) {
  if standing == :mixed_up { <span class="badge warning">"Mixed up"</span> }
  if standing == :told_apart { <span class="badge success">"Sorted out"</span> }
}

view FamilyScreen(bare: Text) at "/lookalikes/{bare}" in Layout {
  match library.collection.families.get(bare) {
    some(family) => <FamilySentences family={family}/>
    none => <Missing>"Your recipes have no lookalikes with those letters."</Missing>
  }
}

view FamilySentences(family: Family) {
  <title>"Lookalikes: {family.bare}"</title>
  <div class="sentences">
    <header class="heading">
      <h1>"{family.entries.size} ways to write " <mark lang="vi">{family.bare}</mark></h1>
      <a class="button primary" href="/side-by-side/{family.bare}">"Practice side by side"</a>
    </header>
    for pair in pairs_in(family) key pair {
      mixup = notebook.progress.mixups.get(pair) else continue
      <p class="alert viet" class.warning={notebook.progress.is_due(pair)}>
        "You’ve mixed up {pair.first} and {pair.second} on {mixup.times.with_noun("card", "cards")}. "
        if notebook.progress.is_due(pair) {
          "Tell them apart {(passes_needed - mixup.passes).with_noun("more time", "more times")}."
        } else {
          "That’s sorted out now."
        }
      </p>
    }
    for entry in family.entries { <Sentences entry={entry}/> }
  </div>
}

const sentences_shown = 4

view Sentences(entry: Entry) {
  shown = entry.places[..min(sentences_shown, entry.places.size)]

  <section class="paper entry">
    <header>
      <h2 lang="vi"><InkedText text={entry.spelling}/></h2>
      <p>{meaning_of(entry.spelling) else ""}</p>
    </header>
    <ul>
      for place in shown key place {
        dish = library.collection.dishes.get(place.dish) else continue
        line = dish.lines.get(place.line) else continue
        <li lang="vi">
          <p>
            for at, word in line.words key at {
              {word.before}
              if word.spelling() == entry.spelling { <mark>{word.text}</mark> } else { {word.text} }
              {word.after}
            }
          </p>
          <a href="/recipes/{dish.id}">{dish.title.text}</a>
        </li>
      }
      if entry.places.size > shown.size {
        <li class="muted">"and {entry.places.size - shown.size} more"</li>
      }
    </ul>
  </section>
}
