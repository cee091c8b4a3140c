// Mends the alignment by one rule. Wherever a text is just another with one stretch left out, it's
// set against that other with one gap. Matching the texts in turn can't see to this: the fuller one
// may come last, and a text is drawn to a gap that's there already.
import ./alignment { Column }
import ./marks { Cell }

// A text's cells are compared as numbers, with one for each different syllable.
const no_syllable = 0
const by_a_loss = -1

// Some columns, from `start` up to `end`.
data Span { start: Int, end: Int }

// `starts_lost` has an item for each text. Some columns may be left empty.
pub fn put_in_one_piece(edit columns: [Column], starts_lost: [Bool]) {
  var rows = numbered(columns, starts_lost)
  for fuller in 0..rows.size {
    for text in 0..rows.size {
      for span in scattered_omissions(rows[text], rows[fuller]) {
        mend(edit columns, edit rows, text, fuller, span)
      }
    }
  }
}

fn numbered(columns: [Column], starts_lost: [Bool]) -> List<List<Int>> {
  var numbers = Map<Text, Int>(), rows = List<List<Int>>()
  for text, starts in starts_lost {
    var row = List<Int>(), is_lost = starts
    for column in columns {
      var number = if is_lost { by_a_loss } else { no_syllable }
      if column.cells[text] is some(cell) {
        (number, is_lost) = if is_lost or cell.ends_in_loss() {
          (by_a_loss, cell.ends_in_loss())
        } else {
          (numbers.get_or_insert(cell.letters, numbers.size + 1), false)
        }
      }

      row.push(number)
    }

    rows.push(row)
  }

  rows
}

// The spans where ours is theirs with one stretch left out, but isn't lined up so.
fn scattered_omissions(ours: [Int], theirs: [Int]) -> List<Span> {
  all = differences(ours, theirs)
  var reaches = List<Int>()
  for it in all {
    reaches.push(max(reaches.last() else 0, first_unmatched(ours, theirs, it.start, 1)))
  }

  var found = List<Span>()
  for it in reverse all {
    if found.last() is some(later) and later.start < it.end { continue }

    // From the first difference forward and from the last backward, all of ours has to match.
    unmatched = first_unmatched(ours, theirs, it.end - 1, -1)
    first = all.get(reaches.partition_point(reach => reach <= unmatched)) else continue
    if first.start > it.start { continue }
    (part, whole) = (ours[first.start..it.end], theirs[first.start..it.end])
    if size_of(part) < size_of(whole) and not is_one_gap(part, whole) {
      found.push(Span { start: first.start, end: it.end })
    }
  }

  found
}

// The runs of columns where the two differ, and neither is by a loss.
fn differences(ours: [Int], theirs: [Int]) -> List<Span> {
  var found = List<Span>(), is_open = false
  for at, number in ours {
    if number == no_syllable and theirs[at] == no_syllable { continue }
    differs = number != theirs[at] and number != by_a_loss and theirs[at] != by_a_loss
    if differs and not is_open { found.push(Span { start: at, end: at }) }
    if differs { found[found.size - 1].end = at + 1 }
    is_open = differs
  }

  found
}

// Reads both from a column, forward or backward and with no regard to gaps. Gives the column of the
// first of our syllables that doesn't match, and stops at a loss.
fn first_unmatched(ours: [Int], theirs: [Int], from: Int, step: Int) -> Int {
  var our_next = from, their_next = from
  loop {
    while ours.get(our_next) == no_syllable and theirs[our_next] != by_a_loss { our_next += step }
    while theirs.get(their_next) == no_syllable { their_next += step }
    number = ours.get(our_next) else return our_next
    if number <= no_syllable or theirs[our_next] == by_a_loss or theirs.get(their_next) != number {
      return our_next
    }

    our_next += step
    their_next += step
  }
}

fn size_of(row: [Int]) -> Int { row.count(number => number != no_syllable) }

fn is_one_gap(ours: [Int], theirs: [Int]) -> Bool {
  differences(ours, theirs) is [only] and size_of(ours[only.start..only.end]) == 0
}

// Those that are between the text and the fuller one move with it, so that it stays in one piece
// against them too. Nothing moves if it's in one piece against any text that's as full.
fn mend(edit columns: [Column], edit rows: [List<Int>], text: Int, fuller: Int, span: Span) {
  parts = rows.map(row => row[span.start..span.end].list())
  whole = parts[fuller].filter(number => number != no_syllable)
  between = List
    .filled_by(rows.size, other => other)
    .filter(other => not parts[other].has(by_a_loss) and is_one_gap(parts[text], parts[other]))
  if between.any(other => size_of(parts[other]) >= whole.size) { return }

  targets = filled_columns(rows[fuller], span)
  outer = gap_in(parts[text], whole, whole.size) else panic("it lacks just one stretch")
  for moving in between + [text] {
    gap = gap_in(parts[moving], whole, outer.end) else continue
    (sources, kept) =
      (filled_columns(rows[moving], span), targets[..gap.start] + targets[gap.end..])
    moves = List.filled_by(kept.size, i => (sources[i], kept[i])).filter(it => it.0 != it.1)
    move_all_alike(edit columns, edit rows, moving, moves)
  }
}

fn filled_columns(row: [Int], span: Span) -> List<Int> {
  List.filled_by(span.end - span.start, i => span.start + i).filter(at => row[at] != no_syllable)
}

// Moves a text's syllables from column to column, and those of every text that agrees with it
// there.
fn move_all_alike(edit columns: [Column], edit rows: [List<Int>], text: Int, moves: [(Int, Int)]) {
  (first, last) = (moves.first() else return, moves[moves.size - 1])
  (start, end) = (min(first.0, first.1), max(last.0, last.1) + 1)
  pattern = rows[text][start..end].list()
  for other, edit row in rows {
    if row[start..end] != pattern { continue }
    var taken = List<(Int, Cell?)>()
    for (from, _) in moves {
      taken.push((replace(edit row[from], no_syllable), columns[from].cells[other].take()))
    }

    for i, (_, to) in moves { (row[to], columns[to].cells[other]) = taken[i] }
  }
}

// The one stretch of the whole that a part lacks. It's as late as it can be, up to `limit`.
fn gap_in(part: [Int], whole: [Int], limit: Int) -> Span? {
  kept = part.filter(number => number != no_syllable)
  size = whole.size - kept.size
  var start = 0
  while start < kept.size and start + size < limit and kept[start] == whole[start] { start += 1 }

  if kept[start..] == whole[start + size..] { Span { start, end: start + size } } else { none }
}
