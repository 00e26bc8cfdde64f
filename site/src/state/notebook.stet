// Her progress, which is saved in this browser after every card, and how she likes to answer.
import json { Json }
import storage
import ../rules/cards { Card }
import ../rules/collection { Collection }
import ../rules/progress { Progress }
import ./calendar
import ./library

live saved = storage.slot("progress", Progress {})

pub live progress = @saved.value.brought_up_to_date()
pub live due_words = @progress.review.due_words(library.collection, calendar.today)
pub live waiting_words = @progress.review.waiting_words(library.collection, calendar.today)

// A save writes over progress that couldn't be read. If the page opened on a round, that's before
// she has been told, so the loss is remembered until the first save after she has.
var was_told = false
var is_loss_untold = false

pub live is_lost = @saved.is_unreadable or @is_loss_untold

pub fn note_told() { @was_told = true }

// Every save of her progress goes through here.
fn change(apply: fn(edit Progress)) {
  @is_loss_untold = @is_lost and not @was_told
  @was_told = false
  @saved.change(progress => {
    progress = progress.brought_up_to_date()
    apply(edit progress)
  })
}

pub fn record(card: Card, collection: Collection) {
  today = calendar.refresh()
  change(progress => progress.record(card, collection, today))
}

pub fn skip(card: Card) {
  today = calendar.refresh()
  change(progress => progress.skip(card, today))
}

pub fn start_over() { change(progress => progress = Progress {}) }

pub type Method = tapping | typing
Method is Json

live chosen_method = storage.slot("method", Method.tapping)

pub live method = @chosen_method.value

pub fn choose_method(method: Method) { @chosen_method.set(method) }
