// Lines several texts up syllable by syllable. Each text in turn is matched against the columns
// that the earlier ones made. Nothing relies on the result being the best one: a poor alignment
// makes awkward places, but can't lose a letter.
import ./marks { Cell, cells_of }
import ./matching
import ./omissions
import ./slots { Holes, Slot }

// A column has a cell for each text, which is none where that text has no syllable. A text is lost
// from a cell that has a mark until its next cell.
pub data Column { cells: List<Cell?> }

// The marks that open a text have no letters, so they get a column of their own.
data Row { opening: Cell?, cells: List<Cell> }

// In the columns from `start` up to `end`, the newest text has the same syllables as an earlier
// one.
data Echo { earlier: Int, start: Int, end: Int }

pub fn align(texts: [Text]) -> List<Column> {
  rows = texts.map(text => row_for(text))
  var columns = List<Column>(), placed = List<Int>()
  for text in turns(rows) {
    if placed.find(text) is some(at) {
      _ = placed.remove(at)
      for edit column in columns { _ = column.cells.remove(at) }

      drop_empty(edit columns)
    }

    starts_lost = placed.map(it => rows[it].starts_lost())
    columns = with_text(columns, starts_lost, rows[text])
    keep_in_step(edit columns, starts_lost + [rows[text].starts_lost()])
    placed.push(text)
  }

  if placed != placed.sorted() {
    for edit column in columns {
      cells = column.cells.take()
      column.cells = List.filled(texts.size, none)
      for at, text in placed { column.cells[text] = cells[at] }
    }
  }

  omissions.put_in_one_piece(edit columns, rows.map(row => row.starts_lost()))
  drop_empty(edit columns)
  openings = rows.map(row => row.opening)
  if openings.any(cell => cell is not none) { columns.insert(0, Column { cells: openings }) }
  columns
}

fn row_for(text: Str) -> Row {
  var cells = cells_of(text)
  opening: Cell? = if cells.first()?.letters == "" { cells.remove(0) } else { none }
  Row { opening, cells }
}

fn Row.starts_lost(self) -> Bool { @opening?.ends_in_loss() == true }

fn Row.is_whole(self) -> Bool {
  not @starts_lost() and not @cells.any(it => it.ends_in_loss())
}

// The texts keep their order as far as they can, so that marking one loss moves no place elsewhere.
// But a whole text comes before two losses can meet, and fragments come last. If none is whole,
// each has a second turn, when those that bridge its losses are all there.
fn turns(rows: [Row]) -> List<Int> {
  all = List.filled_by(rows.size, text => text)
  longest = rows.map(row => row.cells.size).max() else 0
  var order = all.sorted_by(it => not rows[it].is_whole() and rows[it].cells.size * 2 < longest)
  bridge = order.find_where(it => rows[it].is_whole()) else return order + all
  if bridge > 1 { order.insert(1, order.remove(bridge)) }
  order
}

pub fn Column.has_gap(self) -> Bool { @cells.any(cell => cell is none) }

pub fn Column.texts(self) -> List<Text> {
  @cells.map(it => if it is some(cell) { cell.text + cell.mark } else { "" })
}

pub fn Column.letters(self) -> List<Text> { @cells.map(cell => cell?.letters else "") }

// `starts_lost` has an item for each of the texts in the columns.
fn with_text(take columns: List<Column>, starts_lost: [Bool], row: Row) -> List<Column> {
  (count, added) = (starts_lost.size, row.cells)
  var slots = List<Slot>(), is_lost = starts_lost.list()
  var holes = Holes { slots: [], syllables: if row.starts_lost() { [0] } else { [] } }
  by_size = List
    .filled_by(count, text => text)
    .sorted_by(text => -columns.count(column => column.cells[text] is not none))
  for at in 0..=columns.size {
    if count > 0 and not is_lost.has(false) { holes.slots.push(at) }
    if columns.get(at) is some(column) { slots.push(slot_for(column, by_size, edit is_lost)) }
  }

  for at, cell in added {
    if cell.ends_in_loss() { holes.syllables.push(at + 1) }
  }

  steps = matching.cheapest_steps(slots, added.map(cell => cell.letters), holes)
  var merged = List<Column>(), next_column = 0, next_syllable = 0
  for step in steps {
    var cells = List<Cell?>()
    if step == :insert {
      cells.grow_by(count, none)
    } else {
      cells = columns[next_column].cells.take()
      next_column += 1
    }

    if step == :skip {
      cells.push(none)
    } else {
      cells.push(added[next_syllable])
      next_syllable += 1
    }

    merged.push(Column { cells })
  }

  merged
}

// Where syllables repeat, the cheapest match can put two texts that have the same words in
// different columns, and they'd seem to differ. So the newest follows the earlier, and the longest
// echo wins.
fn keep_in_step(edit columns: List<Column>, starts_lost: [Bool]) {
  newest = starts_lost.size - 1
  var found = List<Echo>()
  for earlier in 0..newest { found.append(echoes(columns, earlier, newest, starts_lost)) }

  for echo in found.sorted_by(it => it.end - it.start) {
    follow(edit columns[echo.start..echo.end], echo.earlier, newest)
  }

  drop_empty(edit columns)
}

fn drop_empty(edit columns: List<Column>) {
  columns.retain(column => column.cells.any(cell => cell is not none))
}

// An echo ends where either text is lost, since the same words may be on either side of a loss.
fn echoes(columns: [Column], earlier: Int, newest: Int, starts_lost: [Bool]) -> List<Echo> {
  var found = List<Echo>(), echo = Echo { earlier, start: 0, end: 0 }
  var theirs = List<Str>(), ours = List<Str>()
  var are_they_lost = starts_lost[earlier], are_we_lost = starts_lost[newest]
  for at, column in columns {
    if column.cells[earlier] is some(cell) {
      theirs.push(cell.letters)
      are_they_lost = cell.ends_in_loss()
    }

    if column.cells[newest] is some(cell) {
      ours.push(cell.letters)
      are_we_lost = cell.ends_in_loss()
    }

    shared = min(theirs.size, ours.size)
    differs = shared > 0 and theirs[shared - 1] != ours[shared - 1]
    if not differs and theirs.size == ours.size { echo.end = at + 1 }
    if differs or are_they_lost or are_we_lost {
      ended = replace(edit echo, Echo { earlier, start: at + 1, end: at + 1 })
      if ended.start < ended.end { found.push(ended) }
      theirs.clear()
      ours.clear()
    }
  }

  found + [echo]
}

fn follow(edit columns: [Column], earlier: Int, newest: Int) {
  if columns.all(it => (it.cells[earlier] is none) == (it.cells[newest] is none)) { return }

  // Following a shorter echo may have moved a syllable across this one's edge.
  if letters_in(columns, earlier) != letters_in(columns, newest) { return }
  var moved = Deque<Cell>()
  for edit column in columns {
    if column.cells[newest].take() is some(syllable) { moved.push_back(syllable) }
  }

  for edit column in columns {
    if column.cells[earlier] is not none { column.cells[newest] = moved.pop_front() }
  }
}

fn letters_in(columns: [Column], text: Int) -> List<Text> {
  columns.filter_map(column => column.cells[text]?.letters)
}

// Moves `is_lost` on past the column. A text that's lost there has no gap.
fn slot_for(column: Column, by_size: [Int], edit is_lost: List<Bool>) -> Slot {
  var slot = Slot { spellings: [], lead: none, has_gap: false }
  for text in by_size {
    if column.cells[text] is some(cell) {
      if slot.spellings.is_empty() and not slot.has_gap { slot.lead = cell.letters }
      slot.spellings.push_unique(cell.letters)
      is_lost[text] = cell.ends_in_loss()
    } else if not is_lost[text] {
      slot.has_gap = true
    }
  }

  slot
}
