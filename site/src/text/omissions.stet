// Mends the alignment by one rule. Wherever a text is just another that lacks one stretch, it's set
// against that other with one gap. Matching the texts in turn can't see to this: the fuller one may
// come last, and a text is drawn to a gap that's there already.
import ./grid { Grid, Row }

// Some columns, or some syllables of a text, from `start` up to `end`.
data Span { start: Int, end: Int }

pub fn put_in_one_piece(edit grid: Grid) {
  for fuller in 0..grid.rows.size {
    for text in 0..grid.rows.size {
      if text == fuller { continue }
      for span in scattered_omissions(grid.rows[text], grid.rows[fuller]) {
        mend(edit grid.rows, text, fuller, span)
      }
    }
  }

  grid.drop_empty_columns()
}

// The spans where ours is theirs without one stretch, but isn't lined up so. Neither text has a
// loss in any of them.
fn scattered_omissions(ours: Row, theirs: Row) -> List<Span> {
  all = differences(ours, theirs, Span { start: 0, end: ours.cells.size })
  var reaches = List<Int>()
  for it in all {
    reaches.push(max(reaches.last() else 0, first_unmatched(ours, theirs, it.start, 1)))
  }

  var found = List<Span>()
  for it in reverse all {
    if found.last() is some(later) and later.start < it.end { continue }

    // From the first difference forward and from the last backward, all of ours has to match.
    unmatched = first_unmatched(ours, theirs, it.end - 1, -1)
    first = all.get(reaches.partition_point(reach => reach <= unmatched)) else continue
    if first.start > it.start { continue }
    span = Span { start: first.start, end: it.end }
    if size_in(ours, span) < size_in(theirs, span) and not is_one_gap(ours, theirs, span) {
      found.push(span)
    }
  }

  found
}

// The runs of columns where the two differ, and neither is by a loss.
fn differences(ours: Row, theirs: Row, span: Span) -> List<Span> {
  var found = List<Span>(), is_open = false
  for at in span.start..span.end {
    if ours.has_gap(at) and theirs.has_gap(at) { continue }
    differs = ours.cells[at]?.letters != theirs.cells[at]?.letters
      and not ours.is_by_loss(at)
      and not theirs.is_by_loss(at)
    if differs and not is_open { found.push(Span { start: at, end: at }) }
    if differs { found[found.size - 1].end = at + 1 }
    is_open = differs
  }

  found
}

// Reads both from a column, forward or backward and with no regard to gaps. Gives the column of the
// first of our syllables that doesn't match, and stops at a loss.
fn first_unmatched(ours: Row, theirs: Row, from: Int, step: Int) -> Int {
  var our_next = from, their_next = from
  loop {
    while ours.has_gap(our_next) and not theirs.is_by_loss(our_next) { our_next += step }
    while theirs.has_gap(their_next) { their_next += step }
    letters = letters_clear_of_loss(ours, our_next) else return our_next
    if theirs.is_by_loss(our_next) or letters_clear_of_loss(theirs, their_next) != letters {
      return our_next
    }

    our_next += step
    their_next += step
  }
}

fn letters_clear_of_loss(row: Row, at: Int) -> Str? {
  some(some(cell)) = row.cells.get(at) else return none
  if row.is_by_loss(at) { none } else { cell.letters }
}

fn size_in(row: Row, span: Span) -> Int {
  row.cells[span.start..span.end].count(cell => cell is not none)
}

fn has_loss_in(row: Row, span: Span) -> Bool { row.is_lost[span.start..=span.end].has(true) }

fn is_one_gap(ours: Row, theirs: Row, span: Span) -> Bool {
  differences(ours, theirs, span) is [only] and size_in(ours, only) == 0
}

// Those that are between the text and the fuller one move with it, so that it stays in one piece
// against them too. Nothing moves if it's in one piece against any text that's as full.
fn mend(edit rows: [Row], text: Int, fuller: Int, span: Span) {
  whole = rows[fuller].letters_in(span.start, span.end)
  between = List
    .filled_by(rows.size, other => other)
    .filter(
      other => not has_loss_in(rows[other], span) and is_one_gap(rows[text], rows[other], span)
    )
  if between.any(other => size_in(rows[other], span) >= whole.size) { return }

  fuller_shape = rows[fuller].shape(span.start, span.end)
  outer = lacking(rows[text].letters_in(span.start, span.end), whole, whole.size)
    else panic("it lacks just one stretch")
  for moving in between + [text] {
    gap = lacking(rows[moving].letters_in(span.start, span.end), whole, outer.end) else continue
    reshape_all_alike(edit rows, moving, span.start, without(fuller_shape, gap))
  }
}

// The one stretch of the whole that a part lacks. It's as late as it can be, up to `limit`.
fn lacking(part: [Text], whole: [Text], limit: Int) -> Span? {
  size = whole.size - part.size
  var start = 0
  while start < part.size and start + size < limit and part[start] == whole[start] { start += 1 }

  if part[start..] == whole[start + size..] { Span { start, end: start + size } } else { none }
}

// The shape that's left when some of its syllables are taken out.
fn without(shape: [Bool], syllables: Span) -> List<Bool> {
  filled = List.filled_by(shape.size, at => at).filter(at => shape[at])
  var left = shape.list()
  for at in filled[syllables.start..syllables.end] { left[at] = false }

  left
}

// Gives a text a new shape. Every text that agrees with it where that changes moves along with it.
fn reshape_all_alike(edit rows: [Row], text: Int, start: Int, shape: [Bool]) {
  was = rows[text].shape(start, start + shape.size)
  changes = List.filled_by(shape.size, at => at).filter(at => shape[at] != was[at])
  (first, last) = (changes.first() else return, changes[changes.size - 1])
  span = Span { start: start + first, end: start + last + 1 }
  is_alike =
    rows.map(row => not has_loss_in(row, span) and differences(row, rows[text], span).is_empty())
  for other, edit row in rows {
    if is_alike[other] { row.reshape(span.start, shape[first..=last]) }
  }
}
