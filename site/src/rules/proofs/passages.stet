// Why searching the outlines of lines is as good as searching the lines.
part of passages

proof fn no_twin_means_one_answer(
  before: [Line],
  asked: Line,
  after: [Line],
  lines: [Line],
  above: [Outline],
  below: [Outline],
  all: [Outline],
) {
  require above == before.map(outline) and below == after.map(outline) and all == lines.map(outline)
  require not has_twin(above, asked, below, all)

  claim has_one_answer(before, asked, after, lines)

  // A run of lines that reads as the passage has outlines that look the same as its own.
  prove every at in 0..lines.size {
    if reads_as(before, asked, after, lines, at) {
      looks_the_same(all[at - above.size..at], above)
        and looks_the_same(all[at + 1..at + 1 + below.size], below)
    }
  }
}
