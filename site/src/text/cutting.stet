// Proposes where to cut aligned texts, so that each stretch holds one difference or none. A dropped
// line is then one question for the editor and one piece of evidence, however long it is.
// No stretch runs over the start or end of a loss.
import ./alignment
import ./grid { Row }
import ./marks { Cell }

// A stretch has a piece of each text. `split` says which texts agree in its letters.
data Stretch { pieces: List<Text>, letters: List<List<Text>>, split: List<Int>, kind: Kind }

type Kind = agreed | punctuation | wording

// Two differences that are this many syllables apart may be halves of one change of order.
pub const longest_move = 6

// A stretch ends at these bytes in the texts, and a loss's mark ends at that one.
pub type Cut = stretch(ends: List<Int>) | leaves_off(text: Int, end: Int) | takes_up(text: Int)

// The cuts so far. They've reached this column, and these bytes in the texts.
data Cutter { rows: [Row], cuts: List<Cut> = [], reached: Int = 0, ends: List<Int> }

pub fn cuts(texts: [Text]) -> List<Cut> {
  grid = alignment.align(texts)
  var cutter = Cutter { rows: grid.rows, ends: List.filled(texts.size, 0) }
  for at in 0..grid.width() { cutter.cut_at_losses(at) }

  cutter.cut_up_to(grid.width())
  for text, row in grid.rows {
    if row.is_lost[grid.width()] { cutter.take_up(text, grid.width()) }
  }

  cutter.cuts
}

// Cuts wherever a loss begins or ends on either side of a column.
fn Cutter.cut_at_losses(edit self, at: Int) {
  rows = @rows
  for text, row in rows {
    // A text that opens with its mark is lost for the others' opening too.
    if row.cells[at] is some(cell) and cell.text.is_empty() { @leave_off(text, at, cell.mark) }
    if row.is_lost[at] and survives(row, at) { @take_up(text, at) }
  }

  for text, row in rows {
    if row.cells[at] is some(cell) and cell.ends_in_loss() and survives(row, at) {
      @leave_off(text, at + 1, cell.mark)
    }
  }
}

fn survives(row: Row, at: Int) -> Bool {
  if row.cells[at] is some(cell) { not cell.text.is_empty() } else { row.has_gap(at) }
}

fn Cutter.leave_off(edit self, text: Int, column: Int, mark: Str) {
  @cut_up_to(column)
  @ends[text] += mark.size
  @cuts.push(:leaves_off(text, @ends[text]))
}

fn Cutter.take_up(edit self, text: Int, column: Int) {
  @cut_up_to(column)
  @cuts.push(:takes_up(text))
}

// No loss begins or ends on the way, so the same texts survive in all of these columns.
fn Cutter.cut_up_to(edit self, column: Int) {
  start = replace(edit @reached, column)
  if start == column { return }
  surviving = List.filled_by(@rows.size, text => text).filter(text => survives(@rows[text], start))
  for stretch in with_moves_joined(stretches(@rows, surviving, start, column)) {
    for i, piece in stretch.pieces { @ends[surviving[i]] += piece.size }
    @cuts.push(:stretch(@ends))
  }
}

// Compares some of the texts, in the columns from `start` up to `end`.
fn stretches(rows: [Row], texts: [Int], start: Int, end: Int) -> List<Stretch> {
  var found = List<Stretch>()
  for at in start..end {
    cells = texts.map(text => rows[text].cells[at])
    if cells.all(cell => cell is none) { continue }
    next = stretch_for(cells)
    if edit found.last() is some(last) and last.goes_on_with(next, cells.has(none)) {
      last.add(next)
    } else {
      found.push(next)
    }
  }

  found
}

fn stretch_for(cells: [Cell?]) -> Stretch {
  pieces: List<Text> = cells.map(cell => cell?.text else "")
  letters: List<Text> = cells.map(cell => cell?.letters else "")
  kind: Kind = if letters.any(it => it != letters[0]) {
    :wording
  } else if pieces.any(it => it != pieces[0]) {
    :punctuation
  } else {
    :agreed
  }

  Stretch {
    pieces,
    letters: letters.map(it => if it.is_empty() { List<Text>() } else { [it] }),
    split: split_of(letters),
    kind,
  }
}

// For each item, gives the position of the first one that equals it.
fn split_of(items: [Text]) -> List<Int> {
  items.map(item => items.find(item) else panic("an item is in its own list"))
}

fn Stretch.goes_on_with(self, next: Stretch, has_gap: Bool) -> Bool {
  match (@kind, next.kind) {
    (:agreed, :agreed) => true
    (:wording, :wording) => @split == next.split

    // A copy that drops the end of a sentence has its shad a syllable early.
    (:punctuation, :wording) => has_gap and split_of(@pieces) == next.split
    else => false
  }
}

fn Stretch.add(edit self, next: Stretch) {
  for i, piece in next.pieces {
    @pieces[i].add(piece)
    @letters[i].extend(next.letters[i])
  }

  (@split, @kind) = (next.split, next.kind)
}

// Syllables that changed places are aligned as an omission, some agreement and an addition. Asked
// about separately, those could end up in the edition twice or not at all.
fn with_moves_joined(take stretches: List<Stretch>) -> List<Stretch> {
  var joined = List<Stretch>()
  for next in take stretches {
    if joined.last_items(2) is [first, between] and is_move(first, between, next) {
      var whole = copy first
      whole.add(between)
      whole.add(next)
      joined.truncate(joined.size - 2)
      joined.push(whole)
    } else {
      joined.push(next)
    }
  }

  joined
}

fn is_move(first: Stretch, between: Stretch, last: Stretch) -> Bool {
  if first.kind != :wording or between.kind != :agreed or first.split != last.split { return false }
  moved = List.filled_by(first.letters.size, i => (first.letters[i] + last.letters[i]).sorted())
  between.letters[0].size <= longest_move and moved.all(it => it == moved[0])
}
