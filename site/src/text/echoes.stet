// Keeps the newest text in step with the earlier ones. Where syllables repeat, the cheapest match
// can put two texts that have the same words in different columns, and they'd seem to differ.
import ./grid { Grid, Row }

// In the columns from `start` up to `end`, the newest text has the same syllables as the one in an
// earlier row.
data Echo { earlier: Int, start: Int, end: Int }

// The newest text is the last row. It follows every echo, and the longest last, so that one wins.
pub fn keep_in_step(edit grid: Grid) {
  newest = grid.rows.size - 1
  var found = List<Echo>()
  for earlier in 0..newest { found.append(echoes(grid, earlier, newest)) }

  for echo in found.sorted_by(it => it.end - it.start) { follow(edit grid, echo, newest) }

  grid.drop_empty_columns()
}

// An echo ends where either text is lost, since the same words may be on either side of a loss.
fn echoes(grid: Grid, earlier: Int, newest: Int) -> List<Echo> {
  (their_row, our_row) = (grid.rows[earlier], grid.rows[newest])
  var found = List<Echo>(), echo = Echo { earlier, start: 0, end: 0 }
  var theirs = List<Str>(), ours = List<Str>()
  for at in 0..grid.width() {
    if their_row.cells[at] is some(cell) { theirs.push(cell.letters) }
    if our_row.cells[at] is some(cell) { ours.push(cell.letters) }
    shared = min(theirs.size, ours.size)
    differs = shared > 0 and theirs[shared - 1] != ours[shared - 1]
    if not differs and theirs.size == ours.size { echo.end = at + 1 }
    if differs or their_row.is_lost[at + 1] or our_row.is_lost[at + 1] {
      ended = replace(edit echo, Echo { earlier, start: at + 1, end: at + 1 })
      if ended.start < ended.end { found.push(ended) }
      theirs.clear()
      ours.clear()
    }
  }

  found + [echo]
}

fn follow(edit grid: Grid, echo: Echo, newest: Int) {
  Echo { earlier, start, end } = echo
  (theirs, ours) = (grid.rows[earlier], grid.rows[newest])
  if every at in start..end { (theirs.cells[at] is none) == (ours.cells[at] is none) } { return }

  // Following a shorter echo may have moved a syllable across this one's edge.
  if theirs.letters_in(start, end) != ours.letters_in(start, end) { return }
  shape = theirs.shape(start, end)
  grid.rows[newest].reshape(start, shape)
}
