// Her progress, which is saved in this browser after every card.
import storage
import ../rules/cards { Card }
import ../rules/progress { Progress }

live saved = storage.slot("progress", Progress {})

pub live progress = @saved.value

pub fn record(card: Card) { @saved.change(progress => progress.record(card)) }
