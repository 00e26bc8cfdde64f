// A recipe once it has been cut into lines, and the place of each line.
import ./lines { Line }

// The lines that are left out keep their places.
pub data Dish { id: Text, title: Line, lines: List<Line>, left_out: List<Text> }

pub fn Dish.leaves_out(self, line: Line) -> Bool {
  claim result == @left_out.has(line.visible_text())

  not @left_out.is_empty() and @left_out.has(line.visible_text())
}

pub fn Dish.less_left_out(self, lines: [Line]) -> List<Line> {
  claim result == lines.filter(line => not @left_out.has(line.visible_text()))

  lines.filter(line => not @leaves_out(line))
}

// A line of the collection, by the position of its dish and its position in that.
pub data Place { dish: Size, line: Size }

pub fn has_place(dishes: [Dish], place: Place) -> Bool {
  place.dish < dishes.size and place.line < dishes[place.dish].lines.size
}
