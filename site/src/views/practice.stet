// The screens that run a round.
import icons { Icon }
import ../rules/cards { Card }
import ../rules/rounds { Round }
import ../state/library
import ../state/notebook
import ./question { Question }

view DishPractice(id: Text) at "/recipes/{id}/practice" {
  <title>"Practice"</title>
  if library.collection.position_of(id) is some(dish) {
    <Drill first={Round.of_dish(library.collection, notebook.progress, dish)}/>
  }
}

view Drill(first: Round) {
  var round = first

  fn check(card: Card) {
    notebook.record(card)
    @round.check(card)
  }

  <main class="drill">
    <header>
      <a class="button ghost icon" href="/" aria-label="Leave this round"><Icon name={icons.x}/></a>
      <h1>"Put the marks back"</h1>
    </header>
    if @round.waiting.first() is some(card) {
      <Question
        key={(@round.done.size, @round.waiting.size)}
        dealt={card}
        on.check={check(value)}
        on.skip={@round.skip()}
      />
    }
  </main>
}
