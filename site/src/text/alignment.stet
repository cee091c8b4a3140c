// Lines several texts up syllable by syllable. Each text in turn is matched against the columns
// that the earlier ones made. Nothing relies on the result being the best one: a poor alignment
// makes awkward places, but can't lose a letter.
import ./matching
import ./syllables { Syllable, syllables }

// A column has a cell for each text, which is none where that text has no syllable.
pub data Column { cells: List<Syllable?> }

pub fn align(texts: [Text]) -> List<Column> {
  // The marks that open a text have no letters, so they get a column of their own.
  var columns = List<Column>(), openings = List<Syllable?>()
  for count, text in texts {
    var found = syllables(text)
    openings.push(if found.first()?.letters == "" { found.remove(0) } else { none })
    columns = with_text(columns, count, found)
  }

  if openings.any(cell => cell is not none) { columns.insert(0, Column { cells: openings }) }
  columns
}

pub fn Column.has_gap(self) -> Bool { @cells.any(cell => cell is none) }

pub fn Column.texts(self) -> List<Text> { @cells.map(cell => cell?.text else "") }

pub fn Column.letters(self) -> List<Text> { @cells.map(cell => cell?.letters else "") }

fn with_text(take columns: List<Column>, count: Int, added: [Syllable]) -> List<Column> {
  steps = matching.cheapest_steps(columns.map(slot_for), added.map(syllable => syllable.letters))
  var merged = List<Column>(), next_column = 0, next_syllable = 0
  for step in steps {
    var cells = List<Syllable?>()
    if step == :insert {
      cells.grow_by(count, none)
    } else {
      cells = columns[next_column].cells.take()
      next_column += 1
    }

    if step == :skip {
      cells.push(none)
    } else {
      cells.push(added[next_syllable])
      next_syllable += 1
    }

    merged.push(Column { cells })
  }

  merged
}

fn slot_for(column: Column) -> matching.Slot {
  var spellings = List<Text>()
  for cell in column.cells {
    if cell is some(syllable) { spellings.push_unique(syllable.letters) }
  }

  matching.Slot { spellings, has_gap: column.has_gap() }
}
