// Her progress, which is saved in this browser after every card, and how she likes to answer.
import json { Json }
import storage
import ../rules/cards { Card }
import ../rules/collection { Collection }
import ../rules/progress { Progress }

live saved = storage.slot("progress", Progress {})

pub live progress = @saved.value

pub fn record(card: Card, collection: Collection) {
  @saved.change(progress => progress.record(card, collection))
}

pub fn skip(card: Card) { @saved.change(progress => progress.skip(card)) }

pub fn start_over() { @saved.set(Progress {}) }

pub type Method = tapping | typing
Method is Json

live chosen_method = storage.slot("method", Method.tapping)

pub live method = @chosen_method.value

pub fn choose_method(method: Method) { @chosen_method.set(method) }
