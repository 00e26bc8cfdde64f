// The words that she has missed, and when each comes back.
import json { Json }
import time
import ./cards { Blank, Card }
import ./collection { Collection, is_asked_in }
import ./dishes { Place }
import ./syllable { Term }

// A date on her device's calendar, counted from the start of 1970.
pub type Day = time.DayNumber

// The days to wait after a miss, and after each right answer but the last.
const waits = [1, 3, 7, 21]
const answers_needed = 4

// How a word has gone since the day that she last `missed` it. `passed` has the days on which she
// moved it on, and `line` is the spelling of the line that she last missed or reviewed it in.
pub type Study { missed: Day, passed: List<Day> = [], line: Text, skipped_to: Rank? = none }
  // The right answers come after the miss, and no two are on one day.
  claim @passed.size <= answers_needed
  claim every at, day in @passed {
    day > if at == 0 { @missed } else { @passed[at - 1] }
  }

pub Study is Json

// A word's place in the queue: a day, and then its order among the words of that day.
type Rank = (Int, Int)

pub fn Study.needed(self) -> Int { answers_needed - @passed.size }

// It's none once the word is learned.
pub fn Study.due(self) -> Int? {
  claim result == match @passed {
    [] => some(@missed + 1)
    [first] => some(first + 3)
    [_, second] => some(second + 7)
    [_, _, third] => some(third + 21)
    else => none
  }

  (@passed.last() else @missed) + (try waits.get(@passed.size))
}

pub proof fn learning_takes_four_days(study: Study) {
  claim (study.due() is none) == (study.needed() == 0)
  claim if study.needed() == 0 {
    study.passed is [a, b, c, d] and study.missed < a < b < c < d
  }
}

fn Study.is_due(self, today: Int) -> Bool { @due() is some(day) and day <= today }

fn Study.rank(self) -> Rank? { @skipped_to else (try @due(), 0) }

pub type Review { pub readonly studies: Map<Term, Study> = Map() }
pub Review is Json

pub fn Review.new() -> Review { Review {} }

pub fn Review.is_due(self, term: Term, today: Day) -> Bool {
  @studies.get(term) is some(study) and study.is_due(today)
}

fn Review.due_on(self, term: Term) -> Int? { (try @studies.get(term)).due() }

fn Review.rank(self, term: Term) -> Rank { @studies.get(term)?.rank() else (0, 0) }

pub fn Review.last_line(self, term: Term) -> Text? { @studies.get(term)?.line }

pub fn Review.record(edit self, card: Card, today: Day) {
  // Each word that has a wrong blank is due tomorrow and needs four, however it stood.
  claim every blank in card.blanks {
    blank.answer.is_right() or @is_restarted(blank.answer.original.term(), card, today)
  }

  // Her own word moves on if it's due, and otherwise only its line is noted.
  claim if card.topic is :review(term)
      and not has_missed(card.blanks, term)
      and (old @studies).get(term) is some(was) {
    @studies.get(term) is some(now)
      and now.missed == was.missed
      and now.line == card.passages[0].line.spelling
      and if was.is_due(today) {
        now.passed == was.passed + [today] and now.skipped_to is none
      } else {
        now.passed == was.passed and now.skipped_to == was.skipped_to
      }
  }

  // No other word changes, comes or goes.
  claim every term: Term {
    has_missed(card.blanks, term)
      or (card.topic == :review(term) and (old @studies).has(term))
      or @studies.get(term) == (old @studies).get(term)
  }

  // No word gains an answer but by its own card, when it's due, with none of its blanks wrong.
  claim every term, study in @studies {
    if study.needed() < ((old @studies).get(term)?.needed() else 4) {
      card.topic == :review(term)
        and old @is_due(term, today)
        and not has_missed(card.blanks, term)
        and study.needed() + 1 == (old @studies).get(term)?.needed()
    }
  }

  // A due word stays due, on every later day, unless she missed it or this was its card.
  claim every term: Term, later: Day {
    if later >= today and old @is_due(term, today) and not @is_due(term, later) {
      has_missed(card.blanks, term) or card.topic == :review(term)
    }
  }

  // If she missed the card's own word, the loop below starts it again.
  if card.topic is :review(term) and edit @studies.get(term) is some(study) {
    study.pass(card.passages[0].line.spelling, today)
  }

  for blank in card.blanks {
    if blank.answer.is_right() { continue }
    line = card.passages[blank.passage].line.spelling
    @studies[blank.answer.original.term()] = Study { missed: today, line }
  }
}

fn Study.pass(edit self, line: Str, today: Day) {
  @line = line
  if not @is_due(today) { return }
  @passed.push(today)
  @skipped_to = none
}

spec fn has_missed(blanks: [Blank], term: Term) -> Bool {
  any blank in blanks {
    blank.answer.original.term() == term and not blank.answer.is_right()
  }
}

spec fn Review.is_restarted(self, term: Term, card: Card, today: Day) -> Bool {
  @studies.get(term) is some(study)
    and study.due() == today + 1
    and study.needed() == 4
    and study.skipped_to is none
    and any blank in card.blanks {
      has_missed([blank], term) and study.line == card.passages[blank.passage].line.spelling
    }
}

// A word that's skipped early only goes behind those that are due by its own date.
pub fn Review.skip(edit self, term: Term, today: Day) {
  claim every other: Term {
    @due_on(other) == old @due_on(other)
      and @studies.get(other)?.passed == (old @studies).get(other)?.passed
      and @last_line(other) == old @last_line(other)
      and (other == term or @rank(other) == old @rank(other))
  }

  claim every other: Term {
    if other != term and @is_due(term, today) and @is_due(other, today) {
      @rank(other) < @rank(term)
    }
  }

  until = max(today, @due_on(term) else return)
  var (day, order) = @rank(term)
  for other, study in @studies {
    invariant every seen, it in @studies {
      _rest.has(seen) or not it.is_due(until) or @rank(seen) <= (day, order)
    }

    if study.is_due(until) and @rank(other) > (day, order) { (day, order) = @rank(other) }
  }

  if edit @studies.get(term) is some(study) { study.skipped_to = (day, order + 1) }
}

// In the order that they're dealt.
pub fn Review.due_words(self, collection: Collection, today: Day) -> List<Term> {
  claim every term: Term {
    result.has(term) == (@is_due(term, today) and collection.has(term))
  }

  claim every later in 0..result.size {
    every earlier in 0..later {
      result[earlier] != result[later] and @rank(result[earlier]) <= @rank(result[later])
    }
  }

  // Among those that she hasn't skipped, the earliest date is first.
  claim every later in 0..result.size {
    every earlier in 0..later {
      if @unskipped_date(result[earlier]) is some(one)
          and @unskipped_date(result[later]) is some(other) {
        one <= other
      }
    }
  }

  due = @studies.keys().filter(term => @is_due(term, today) and collection.has(term))
  due.sorted_by(term => @rank(term))
}

spec fn Review.unskipped_date(self, term: Term) -> Int? {
  if @studies.get(term)?.skipped_to is none { @due_on(term) } else { none }
}

pub data Waiting { term: Term, due: Int, needed: Int }

// The soonest come first.
pub fn Review.waiting_words(self, collection: Collection, today: Day) -> List<Waiting> {
  claim every word in result { not @is_due(word.term, today) and collection.has(word.term) }
  claim every at in 1..result.size { result[at - 1].due <= result[at].due }

  waiting = @studies.keys().filter_map(term => {
    study = try @studies.get(term)
    due = try study.due()
    if due > today and collection.has(term) {
      Waiting { term, due, needed: study.needed() }
    } else {
      none
    }
  })

  waiting.sorted_by(word => (word.due, @rank(word.term)))
}

pub fn Review.learned_count(self, collection: Collection) -> Size {
  @studies.count((term, study) => study.needed() == 0 and collection.has(term))
}

// It's none if the word is in no line that can be asked.
pub fn Review.card(self, term: Term, collection: Collection) -> Card? {
  claim (result is none) == not collection.has(term)
  claim if result is some(card) {
    card.topic == :review(term) and card.passages.size == 1 and card.passages[0].line.has_word(term)
  }

  // It's only the line that she last had if no other wording has the word.
  claim if result is some(card) and card.passages[0].line.spelling == @last_line(term) {
    every place: Place {
      if is_asked_in(collection.dishes, place, term) {
        collection.line_at(place).spelling == @last_line(term)
      }
    }
  }

  places = collection.places_of(term)
  if places.is_empty() { return none }
  spellings = places.map(place => collection.line_at(place).spelling)
  prove every place in places { spellings.has(collection.line_at(place).spelling) }
  card_at(places[next_line(spellings, @last_line(term))], term, collection)
}

fn card_at(place: Place, term: Term, collection: Collection) -> Card {
  proved require is_asked_in(collection.dishes, place, term)
  claim result.topic == :review(term) and result.passages.size == 1
  claim result.passages[0].line == collection.line_at(place)
  claim result.passages[0].line.has_word(term)

  Card(:review(term), [collection.passage(place)])
}

// Taking the next line after the `last` brings each of them round in turn.
fn next_line(spellings: [Text], last: Text?) -> Size {
  require not spellings.is_empty()
  claim result < spellings.size
  claim spellings[result] != last or every spelling in spellings { spelling == last }

  from = spellings.find_where(spelling => spelling == last) else return 0
  from + (spellings[from..].find_where(spelling => spelling != last) else return 0)
}
