// The screens that run a round.
import icons { Icon }
import ../rules/cards { Card }
import ../rules/rounds { Round, Subject }
import ../state/calendar
import ../state/library
import ../state/notebook
import ./question { Question }
import ./summary { Summary }
import ./verdict { Verdict }

view DishPractice(id: Text) at "/recipes/{id}/practice" { <Practice subject={:dish(id)}/> }

view LookalikePractice() at "/side-by-side" { <Practice subject={:lookalikes}/> }

view FamilyPractice(bare: Text) at "/side-by-side/{bare}" { <Practice subject={:family(bare)}/> }

view ReviewPractice() at "/review/practice" { <Practice subject={:review}/> }

// The round starts over if another tab changes the recipes, so it never marks by an old text.
view Practice(subject: Subject) {
  <Drill key={(subject, library.recipes)} subject={subject}/>
}

fn deal(subject: Subject) -> Round {
  Round(subject, library.collection, notebook.progress, calendar.today)
}

view Drill(subject: Subject) {
  var round = deal(subject)

  // The card whose marks are on show, until she goes on.
  var checked: Card? = none

  live instruction = match (@checked else @round.waiting.first())?.topic {
    some(:line) => "Put the marks back"
    some(:lookalikes(_)) => "Same letters, different words"
    some(:review(_)) => "A word that you missed"
    none => "End of the round"
  }

  live exit: Href = match subject {
    :dish(_) => "/"
    :family(_) | :lookalikes => "/lookalikes"
    :review => "/review"
  }

  // With none due, another round would be of the waiting words, where only a miss counts.
  live again: Text? = if subject is not :review or not notebook.due_words.is_empty() {
    "Another round"
  } else if not notebook.waiting_words.is_empty() {
    "Practice early"
  } else {
    none
  }

  fn check(card: Card) {
    notebook.record(card, library.collection)
    @round.check(card, library.collection, notebook.progress)
    @checked = card
  }

  fn skip(card: Card) {
    notebook.skip(card)
    @round.skip()
  }

  <title>"Practice"</title>

  // Enter both checks and goes on, so if it's held down it would rush past the marks.
  <main class="drill" on.keydown.enter={if event.repeat { event.prevent_default() }}>
    <header>
      <a class="button ghost icon" href={@exit} aria-label="Leave this round">
        <Icon name={icons.x}/>
      </a>
      <h1>{@instruction}</h1>
      <Steps round={@round}/>
    </header>
    if @checked is some(card) {
      <Verdict card={card} on.next={@checked = none}/>
    } else if @round.waiting.first() is some(card) {
      <Question
        key={(@round.done.size, @round.waiting.size)}
        dealt={card}
        on.check={check(value)}
        on.skip={skip(card)}
      />
    } else {
      <Summary done={@round.done} exit={@exit} again={@again} on.again={@round = deal(subject)}/>
    }
  </main>
}

view Steps(round: Round) {
  total = round.done.size + round.waiting.size

  <div class="steps" role="img" aria-label="{round.done.size} of {total} checked">
    for at, card in round.done key at {
      <span class={if card.is_right() { "step-right" } else { "step-wrong" }}></span>
    }
    for _ in 0..round.waiting.size { <span></span> }
  </div>
}
