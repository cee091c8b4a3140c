// Lines several texts up syllable by syllable. Each text in turn is matched against the columns
// that the earlier ones made. Nothing relies on the result being the best one: a poor alignment
// makes awkward places, but can't lose a letter.
import ./matching
import ./syllables { Syllable, syllables }

// A column has a cell for each text, which is none where that text has no syllable.
pub data Column { cells: List<Syllable?> }

// In the columns from `start` up to `end`, the newest text has the same syllables as an earlier
// one.
data Echo { earlier: Int, start: Int, end: Int }

pub fn align(texts: [Text]) -> List<Column> {
  // The marks that open a text have no letters, so they get a column of their own.
  var columns = List<Column>(), openings = List<Syllable?>()
  for count, text in texts {
    var found = syllables(text)
    openings.push(if found.first()?.letters == "" { found.remove(0) } else { none })
    columns = with_text(columns, count, found)
    keep_in_step(edit columns, count)
  }

  if openings.any(cell => cell is not none) { columns.insert(0, Column { cells: openings }) }
  columns
}

pub fn Column.has_gap(self) -> Bool { @cells.any(cell => cell is none) }

pub fn Column.texts(self) -> List<Text> { @cells.map(cell => cell?.text else "") }

pub fn Column.letters(self) -> List<Text> { @cells.map(cell => cell?.letters else "") }

fn with_text(take columns: List<Column>, count: Int, added: [Syllable]) -> List<Column> {
  steps = matching.cheapest_steps(columns.map(slot_for), added.map(syllable => syllable.letters))
  var merged = List<Column>(), next_column = 0, next_syllable = 0
  for step in steps {
    var cells = List<Syllable?>()
    if step == :insert {
      cells.grow_by(count, none)
    } else {
      cells = columns[next_column].cells.take()
      next_column += 1
    }

    if step == :skip {
      cells.push(none)
    } else {
      cells.push(added[next_syllable])
      next_syllable += 1
    }

    merged.push(Column { cells })
  }

  merged
}

// Where syllables repeat, the cheapest match can put two texts that have the same words in
// different columns, and they'd seem to differ. So the newest follows the earlier, and the longest
// echo wins.
fn keep_in_step(edit columns: List<Column>, newest: Int) {
  var found = List<Echo>()
  for earlier in 0..newest { found.append(echoes(columns, earlier, newest)) }

  for echo in found.sorted_by(it => it.end - it.start) {
    follow(edit columns[echo.start..echo.end], echo.earlier, newest)
  }

  columns.retain(column => column.cells.any(cell => cell is not none))
}

fn echoes(columns: [Column], earlier: Int, newest: Int) -> List<Echo> {
  var found = List<Echo>(), echo = Echo { earlier, start: 0, end: 0 }
  var theirs = List<Str>(), ours = List<Str>()
  for at, column in columns {
    if column.cells[earlier] is some(syllable) { theirs.push(syllable.letters) }
    if column.cells[newest] is some(syllable) { ours.push(syllable.letters) }
    shared = min(theirs.size, ours.size)
    if shared > 0 and theirs[shared - 1] != ours[shared - 1] {
      found.push(replace(edit echo, Echo { earlier, start: at + 1, end: at + 1 }))
      theirs.clear()
      ours.clear()
    } else if theirs.size == ours.size {
      echo.end = at + 1
    }
  }

  found + [echo]
}

fn follow(edit columns: [Column], earlier: Int, newest: Int) {
  if columns.all(it => (it.cells[earlier] is none) == (it.cells[newest] is none)) { return }

  // Following a shorter echo may have moved a syllable across this one's edge.
  if letters_in(columns, earlier) != letters_in(columns, newest) { return }
  var moved = Deque<Syllable>()
  for edit column in columns {
    if column.cells[newest].take() is some(syllable) { moved.push_back(syllable) }
  }

  for edit column in columns {
    if column.cells[earlier] is not none { column.cells[newest] = moved.pop_front() }
  }
}

fn letters_in(columns: [Column], text: Int) -> List<Text> {
  columns.filter_map(column => column.cells[text]?.letters)
}

fn slot_for(column: Column) -> matching.Slot {
  var spellings = List<Text>()
  for cell in column.cells {
    if cell is some(syllable) { spellings.push_unique(syllable.letters) }
  }

  matching.Slot { spellings, has_gap: column.has_gap() }
}
