// Proposes where to cut aligned texts, so that each stretch holds one difference or none. A dropped
// line is then one question for the editor and one piece of evidence, however long it is.
// No stretch runs over the start or end of a loss.
import ./alignment { Column }
import ./marks { Cell }

// A stretch has a piece of each text. `split` says which texts agree in its letters.
data Stretch { pieces: List<Text>, letters: List<List<Text>>, split: List<Int>, kind: Kind }

type Kind = agreed | punctuation | wording

// Two differences that are this many syllables apart may be halves of one change of order.
pub const longest_move = 6

// A stretch ends at these bytes in the texts, and a loss's mark ends at that one.
pub type Cut = stretch(ends: List<Int>) | leaves_off(text: Int, end: Int) | takes_up(text: Int)

// The cuts so far, and the columns since a loss last began or ended. Those have cells only for the
// texts that survive.
data Cutter {
  cuts: List<Cut> = [],
  ends: List<Int>,
  is_lost: List<Bool>,
  columns: List<Column> = [],
}

pub fn cuts(texts: [Text]) -> List<Cut> {
  var cutter = Cutter { ends: List.filled(texts.size, 0), is_lost: List.filled(texts.size, false) }
  for column in take alignment.align(texts) { cutter.add(column) }

  for text in 0..texts.size { cutter.take_up(text) }

  cutter.cut_columns()
  cutter.cuts
}

fn Cutter.add(edit self, take column: Column) {
  var cells = List<Cell?>(), marks = List<(Int, Text)>()
  for text, found in column.cells {
    cell = found else continue

    // A text that opens with its mark is lost for the others' opening too.
    if cell.text.is_empty() { @leave_off(text, cell.mark) } else { @take_up(text) }
  }

  for text, found in column.cells {
    if @is_lost[text] { continue }
    if found is some(cell) and cell.ends_in_loss() { marks.push((text, cell.mark)) }
    cells.push(found.map(cell => Cell { ..cell, mark: "" }))
  }

  if cells.any(cell => cell is not none) { @columns.push(Column { cells }) }
  for (text, mark) in marks { @leave_off(text, mark) }
}

fn Cutter.leave_off(edit self, text: Int, mark: Str) {
  @cut_columns()
  @ends[text] += mark.size
  @is_lost[text] = true
  @cuts.push(:leaves_off(text, @ends[text]))
}

fn Cutter.take_up(edit self, text: Int) {
  if not @is_lost[text] { return }
  @cut_columns()
  @is_lost[text] = false
  @cuts.push(:takes_up(text))
}

fn Cutter.cut_columns(edit self) {
  surviving = List.filled_by(@ends.size, text => text).filter(text => not @is_lost[text])
  for stretch in with_moves_joined(stretches(@columns.take())) {
    for i, piece in stretch.pieces { @ends[surviving[i]] += piece.size }
    @cuts.push(:stretch(@ends))
  }
}

fn stretches(columns: [Column]) -> List<Stretch> {
  var found = List<Stretch>()
  for column in columns {
    next = stretch_for(column)
    if edit found.last() is some(last) and last.goes_on_with(next, column.has_gap()) {
      last.add(next)
    } else {
      found.push(next)
    }
  }

  found
}

fn stretch_for(column: Column) -> Stretch {
  (pieces, letters) = (column.texts(), column.letters())
  kind: Kind = if letters.any(it => it != letters[0]) {
    :wording
  } else if pieces.any(it => it != pieces[0]) {
    :punctuation
  } else {
    :agreed
  }

  Stretch {
    pieces,
    letters: letters.map(it => if it.is_empty() { List<Text>() } else { [it] }),
    split: split_of(letters),
    kind,
  }
}

// For each item, gives the position of the first one that equals it.
fn split_of(items: [Text]) -> List<Int> {
  items.map(item => items.find(item) else panic("an item is in its own list"))
}

fn Stretch.goes_on_with(self, next: Stretch, has_gap: Bool) -> Bool {
  match (@kind, next.kind) {
    (:agreed, :agreed) => true
    (:wording, :wording) => @split == next.split

    // A copy that drops the end of a sentence has its shad a syllable early.
    (:punctuation, :wording) => has_gap and split_of(@pieces) == next.split
    else => false
  }
}

fn Stretch.add(edit self, next: Stretch) {
  for i, piece in next.pieces {
    @pieces[i].add(piece)
    @letters[i].extend(next.letters[i])
  }

  (@split, @kind) = (next.split, next.kind)
}

// Syllables that changed places are aligned as a loss, some agreement and a gain. Asked about
// separately, those could end up in the edition twice or not at all.
fn with_moves_joined(take stretches: List<Stretch>) -> List<Stretch> {
  var joined = List<Stretch>()
  for next in take stretches {
    if joined.last_items(2) is [first, between] and is_move(first, between, next) {
      var whole = copy first
      whole.add(between)
      whole.add(next)
      joined.truncate(joined.size - 2)
      joined.push(whole)
    } else {
      joined.push(next)
    }
  }

  joined
}

fn is_move(first: Stretch, between: Stretch, last: Stretch) -> Bool {
  if first.kind != :wording or between.kind != :agreed or first.split != last.split { return false }
  moved = List.filled_by(first.letters.size, i => (first.letters[i] + last.letters[i]).sorted())
  between.letters[0].size <= longest_move and moved.all(it => it == moved[0])
}
