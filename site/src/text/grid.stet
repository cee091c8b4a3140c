// Texts that are lined up: a row for each text, and a column for each syllable that any of them
// has. A row's cells always keep their order, so to align is only to choose the columns that
// they're in.
import ./marks { Cell, cells_of }

// `text` is the position of the row's text among those being aligned. `opening` has any marks
// before its first syllable. `cells` has an item for each column, which is none if the text has no
// syllable there. `is_lost` says whether the text is lost just before each column, and after the
// last.
pub type Row {
  pub readonly text: Int,
  pub readonly opening: Cell?,
  pub readonly cells: List<Cell?> = [],
  pub readonly is_lost: List<Bool> = [],
}

// All the rows have the same number of columns.
pub data Grid { rows: List<Row> = [] }

// A text by itself, with a syllable in every column.
pub fn Row.new(text: Int, typed: Str) -> Row {
  var cells = cells_of(typed)
  opening: Cell? = if cells.first()?.letters == "" { cells.remove(0) } else { none }
  var row = Row { text, opening }
  row.set_cells(cells.map(cell => some(cell)))
  row
}

fn Row.set_cells(edit self, take cells: List<Cell?>) {
  @is_lost = List.filled(cells.size + 1, @opening?.ends_in_loss() == true)
  @cells = cells
  @find_losses(0, @cells.size)
}

// A text is lost from a cell that has a mark until its next cell. This works that out for the
// columns from `start` up to `end`.
fn Row.find_losses(edit self, start: Int, end: Int) {
  for at in start..end {
    @is_lost[at + 1] = if @cells[at] is some(cell) { cell.ends_in_loss() } else { @is_lost[at] }
  }
}

pub fn Row.is_whole(self) -> Bool { not @is_lost.has(true) }

// The text has no syllable in this column, though it isn't lost there.
pub fn Row.has_gap(self, at: Int) -> Bool { @cells.get(at) is some(none) and not @is_lost[at] }

// The text is lost in this column, or its syllable there is beside a loss.
pub fn Row.is_by_loss(self, at: Int) -> Bool { @is_lost[at] or @is_lost[at + 1] }

// Says of each column from `start` up to `end` whether the text has a syllable there.
pub fn Row.shape(self, start: Int, end: Int) -> List<Bool> {
  @cells[start..end].map(cell => cell is not none)
}

pub fn Row.letters_in(self, start: Int, end: Int) -> List<Text> {
  @cells[start..end].filter_map(cell => cell?.letters)
}

// Moves the syllables in the columns from `start` on, so that those columns have this shape.
pub fn Row.reshape(edit self, start: Int, shape: [Bool]) {
  end = start + shape.size
  for i, cell in spread(@cells[start..end].filter(it => it is not none), shape) {
    @cells[start + i] = cell
  }

  @find_losses(start, end)
}

// Puts an empty column into the row wherever the shape has false.
pub fn Row.widen(edit self, shape: [Bool]) { @set_cells(spread(@cells.take(), shape)) }

fn Row.keep_columns(edit self, is_kept: [Bool]) {
  var kept = List<Cell?>()
  for at, edit cell in @cells {
    if is_kept[at] { kept.push(cell.take()) }
  }

  @set_cells(kept)
}

fn spread(take cells: List<Cell?>, shape: [Bool]) -> List<Cell?> {
  require shape.count(is_filled => is_filled) == cells.size

  var found = List<Cell?>(), next = 0
  for is_filled in shape {
    found.push(if is_filled { cells[next].take() } else { none })
    if is_filled { next += 1 }
  }

  found
}

pub fn Grid.width(self) -> Int { @rows.first()?.cells.size else 0 }

// What each text has in a column, as it was typed.
pub fn Grid.texts_at(self, at: Int) -> List<Text> {
  @rows.map(row => if row.cells[at] is some(cell) { cell.text + cell.mark } else { "" })
}

// Takes a text's row out, and gives it back as it was by itself.
pub fn Grid.withdraw(edit self, text: Int) -> Row {
  var row = @rows.remove(@rows.find_where(it => it.text == text) else panic("it has no row"))
  @drop_empty_columns()
  row.keep_columns(row.shape(0, row.cells.size))
  row
}

pub fn Grid.drop_empty_columns(edit self) {
  is_used = List.filled_by(@width(), at => @rows.any(row => row.cells[at] is not none))
  if not is_used.has(false) { return }
  for edit row in @rows { row.keep_columns(is_used) }
}

// Makes the openings the first column, if there are any.
pub fn Grid.take_in_openings(edit self) {
  if @rows.all(row => row.opening is none) { return }
  for edit row in @rows {
    var cells = row.cells.take()
    cells.insert(0, row.opening.take())
    row.set_cells(cells)
  }
}
