// How the syllables that a topic asks for add up, as a line's words go by.
part of typing

proof fn skipping_asks_nothing(topic: Topic, shown: [Word], from: Int, to: Int) {
  require 0 <= from <= to <= shown.size
  require every at in from..to { topic.asked_of(shown[at]) is none }

  claim topic.asked_in(shown[..to]) == topic.asked_in(shown[..from])

  if to > from { skipping_asks_nothing(topic, shown, from, to - 1) }
}

proof fn asking_goes_on(topic: Topic, shown: [Word], at: Int) {
  require 0 <= at < shown.size

  claim if topic.asked_of(shown[at]) is some(original) {
    topic.asked_in(shown[..at + 1]) == topic.asked_in(shown[..at]) + [original]
  }

  claim topic.asked_in(shown[..at + 1]).is_prefix_of(topic.asked_in(shown))
}

proof fn answers_so_far(typed: [Word], shown: [Word], topic: Topic, size: Int) {
  require 0 <= size <= typed.size

  claim if answers_in(typed, shown, topic) is not none {
    typed.size == shown.size and answers_in(typed[..size], shown[..size], topic) is not none
  }

  if size < typed.size == shown.size {
    answers_so_far(typed[..typed.size - 1], shown[..shown.size - 1], topic, size)
  }
}
