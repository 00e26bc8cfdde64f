// How the syllables that a topic asks for add up, as a line's words go by.
part of typing

proof fn skipping_asks_nothing(topic: Topic, shown: [Word], from: Int, to: Int) {
  require 0 <= from <= to <= shown.size
  require every at in from..to { topic.asked_of(shown[at]) is none }

  claim topic.asked_in(shown[..to]) == topic.asked_in(shown[..from])

  if to > from { skipping_asks_nothing(topic, shown, from, to - 1) }
}

proof fn asking_goes_on(topic: Topic, shown: [Word], at: Int) {
  require 0 <= at < shown.size

  claim if topic.asked_of(shown[at]) is some(original) {
    topic.asked_in(shown[..at + 1]) == topic.asked_in(shown[..at]) + [original]
  }

  claim topic.asked_in(shown[..at + 1]).is_prefix_of(topic.asked_in(shown))
}
