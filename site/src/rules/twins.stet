// Finds whether a card could be taken for another place in her recipes, which has another answer.
//
// A *rival* of the asked line is any line that has marks, the same bare letters and another
// spelling. That alone does no harm, since the lines around the two can tell them apart. A *twin*
// is a rival that they don't tell apart, and only a twin holds a line back. Left-out lines count
// on the rival's side, since they're still in her recipes.
//
// There are three searches, and a rival is a twin if any of them finds the card's other lines:
// 1. Next to it, line for line. This always applies. A line with no words, whether it has a link or
//    stars, looks like any other such line here.
// 2. Next to it, once the lines that are only links are taken from both sides. This always applies
//    too, since she can't tell two places apart by a link that one of them lacks.
// 3. Anywhere before and after it. This applies only if the card skips a left-out line. It doesn't
//    say where, so it could have come from lines that are any distance apart.
import ./dishes { Dish, Excerpt, Place, has_place }
import ./lines { Line }

// The position of the first dish that has a twin of this excerpt, which is of the line at `place`.
pub fn find_twin(dishes: [Dish], place: Place, excerpt: Excerpt) -> Size? {
  require has_place(dishes, place)

  skips = not excerpt.is_unbroken_in(dishes[place.dish].lines, place.line)
  dishes.find_where(dish => has_twin(excerpt, skips, dish.lines))
}

fn has_twin(excerpt: Excerpt, skips: Bool, lines: [Line]) -> Bool {
  // Few dishes have a rival, and the others needn't be looked at again.
  lines.any(line => is_rival(line, excerpt.asked))
    and (has_adjacent_twin(excerpt, lines, :counted)
      or has_adjacent_twin(excerpt, lines, :ignored)
      or skips and has_scattered_twin(excerpt, lines))
}

// A line with no marks is never an answer, so it's no rival.
fn is_rival(line: Line, asked: Line) -> Bool {
  line.bare == asked.bare and line.spelling != asked.spelling and line.has_marks()
}

// What a search makes of the lines that are only links.
pub type Links = counted | ignored

// Searches 1 and 2.
fn has_adjacent_twin(excerpt: Excerpt, lines: [Line], links: Links) -> Bool {
  claim result or has_one_answer(excerpt, lines, links)

  before = outlines(excerpt.before, excerpt.asked, links)
  after = outlines(excerpt.after, excerpt.asked, links)
  searched = outlines(lines, excerpt.asked, links)
  for at in before.size..searched.size - after.size {
    if searched[at].is_rival
        and look_alike(searched[at - before.size..at], before)
        and look_alike(searched[at + 1..at + 1 + after.size], after) {
      return true
    }
  }

  // Lines that read as the excerpt have outlines that look like its own.
  prove every at in 0..searched.size {
    if reads_as(excerpt, compared(lines, links), at, links) {
      look_alike(searched[at - before.size..at], before)
        and look_alike(searched[at + 1..at + 1 + after.size], after)
    }
  }

  false
}

// What a line is compared by. A list of these is much cheaper to make than one of lines.
data Outline { bare: Str, is_rival: Bool }

fn outline(line: Line, asked: Line) -> Outline {
  Outline { bare: line.bare, is_rival: is_rival(line, asked) }
}

fn outlines(lines: [Line], asked: Line, links: Links) -> List<Outline> {
  claim result == compared(lines, links).map(line => outline(line, asked))

  lines.filter_map(line => if links == :ignored and line.is_only_links {
    none
  } else {
    outline(line, asked)
  })
}

fn look_alike(a: [Outline], b: [Outline]) -> Bool {
  a.map(line => line.bare) == b.map(line => line.bare)
}

// Search 3.
fn has_scattered_twin(excerpt: Excerpt, lines: [Line]) -> Bool {
  claim result or has_one_scattered_answer(excerpt, lines)

  for at, line in lines {
    if is_rival(line, excerpt.asked)
        and are_among(excerpt.before, lines[..at])
        and are_among(excerpt.after, lines[at + 1..]) {
      return true
    }
  }

  false
}

fn are_among(shown: [Line], lines: [Line]) -> Bool {
  shown.all(line => line.is_only_links or lines.any(other => other.bare == line.bare))
}

// The rest is the spec. It uses none of the functions above, so that one slip can't change both.

pub spec fn has_rival(dishes: [Dish], line: Line) -> Bool {
  any dish in dishes { has_rival_in(dish.lines, line) }
}

pub spec fn has_rival_in(lines: [Line], line: Line) -> Bool {
  any other in lines {
    other.has_marks() and other.bare == line.bare and other.spelling != line.spelling
  }
}

// Wherever `lines` read as the excerpt when they're bare, they have its answer, or no marks.
pub spec fn has_one_answer(excerpt: Excerpt, lines: [Line], links: Links) -> Bool {
  opaque

  every at, line in compared(lines, links) {
    if line.has_marks() and reads_as(excerpt, compared(lines, links), at, links) {
      line.spelling == excerpt.asked.spelling
    }
  }
}

spec fn compared(lines: [Line], links: Links) -> [Line] {
  if links == :ignored { lines.filter(line => not line.is_only_links) } else { lines }
}

// Whether someone who sees the excerpt bare could take it for the lines around `at`.
spec fn reads_as(excerpt: Excerpt, lines: [Line], at: Int, links: Links) -> Bool {
  (before, after) = (compared(excerpt.before, links), compared(excerpt.after, links))
  start = at - before.size
  start >= 0
    and at + after.size < lines.size
    and lines[at].bare == excerpt.asked.bare
    and (every i, line in before { lines[start + i].bare == line.bare })
    and (every i, line in after { lines[at + 1 + i].bare == line.bare })
}

// However far apart `lines` has the excerpt's lines, it has its answer there, or no marks.
pub spec fn has_one_scattered_answer(excerpt: Excerpt, lines: [Line]) -> Bool {
  every at, line in lines {
    if line.has_marks()
        and line.bare == excerpt.asked.bare
        and occur_in(excerpt.before, lines[..at])
        and occur_in(excerpt.after, lines[at + 1..]) {
      line.spelling == excerpt.asked.spelling
    }
  }
}

spec fn occur_in(shown: [Line], lines: [Line]) -> Bool {
  every line in shown {
    line.is_only_links or any other in lines { other.bare == line.bare }
  }
}
