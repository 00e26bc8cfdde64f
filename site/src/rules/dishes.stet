// A recipe once it has been cut into lines, and the place of each line.
import ./lines { Line }

// The lines that are left out keep their places.
pub data Dish { id: Text, title: Line, lines: List<Line>, left_out: List<Text> }

pub fn Dish.leaves_out(self, line: Line) -> Bool {
  claim result == @left_out.has(line.canonical_text())

  not @left_out.is_empty() and @left_out.has(line.canonical_text())
}

pub fn Dish.less_left_out(self, lines: [Line]) -> List<Line> {
  claim result == lines.filter(line => not @left_out.has(line.canonical_text()))

  lines.filter(line => not @leaves_out(line))
}

// The line that's `asked`, and those that would be shown around it.
pub data Excerpt { before: List<Line>, asked: read Line, after: List<Line> }

// It goes `reach` lines to each side of the one `at`, and does without any that are left out.
pub fn Dish.excerpt(self, at: Size, reach: Size) -> Excerpt {
  require at < @lines.size

  Excerpt {
    before: @less_left_out(@lines[max(0, at - reach)..at]),
    asked: @lines[at],
    after: @less_left_out(@lines[at + 1..min(@lines.size, at + 1 + reach)]),
  }
}

// Whether it's a stretch of `lines` around the one `at`, with none skipped.
pub fn Excerpt.is_unbroken_in(self, lines: [Line], at: Size) -> Bool {
  at < lines.size
    and @before.size <= at
    and @after.size < lines.size - at
    and @before == lines[at - @before.size..at]
    and @after == lines[at + 1..at + 1 + @after.size]
}

// A line of the collection, by the position of its dish and its position in that.
pub data Place { dish: Size, line: Size }

pub fn has_place(dishes: [Dish], place: Place) -> Bool {
  place.dish < dishes.size and place.line < dishes[place.dish].lines.size
}
