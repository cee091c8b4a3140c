// Lines several texts up syllable by syllable. Nothing relies on the result being the best one: a
// poor alignment makes awkward places, but can't lose a letter. It goes in these stages.
//
// 1. The marks that open each text are set aside, since they have no letters to match.
// 2. Each text takes a turn, since matching them all at once would be far too slow. In its turn:
//    a. It's matched against the columns that the earlier texts made (matching.stet).
//    b. It's put in step with any earlier text that has the same words (echoes.stet). Where
//       syllables repeat, the cheapest match may have put those words in other columns.
// 3. Each omission is put in one piece (omissions.stet). That has to wait for all the texts, since
//    the one that has the passage may come last.
// 4. The openings are put back, in a column of their own.
import ./echoes
import ./grid { Grid, Row }
import ./matching
import ./omissions
import ./slots { holes_in, slots_of }

// The rows are in the order of the texts.
pub fn align(texts: [Text]) -> Grid {
  var waiting = List.filled_by(texts.size, text => Row(text, texts[text])), grid = Grid {}
  order = turns(waiting)
  for text in order {
    // For its second turn, a text is taken out of the grid again.
    row = if waiting.find_where(it => it.text == text) is some(at) {
      waiting.remove(at)
    } else {
      grid.withdraw(text)
    }

    add_matched(edit grid, row)
    echoes.keep_in_step(edit grid)
  }

  grid.rows.sort_by(row => row.text)
  omissions.put_in_one_piece(edit grid)
  grid.take_in_openings()
  grid
}

// The texts keep their order as far as they can, so that marking one loss moves no place elsewhere.
// But a whole text comes before two losses can meet, and fragments come last. If none is whole,
// each has a second turn, when those that bridge its losses are all there.
fn turns(rows: [Row]) -> List<Int> {
  all = List.filled_by(rows.size, text => text)
  longest = rows.map(row => row.cells.size).max() else 0
  var order = all.sorted_by(it => not rows[it].is_whole() and rows[it].cells.size * 2 < longest)
  bridge = order.find_where(it => rows[it].is_whole()) else return order + all
  if bridge > 1 { order.insert(1, order.remove(bridge)) }
  order
}

// Adds a row, with a new column for each of its syllables that matches no slot.
fn add_matched(edit grid: Grid, take row: Row) {
  syllables = row.letters_in(0, row.cells.size)
  steps = matching.cheapest_steps(slots_of(grid), syllables, holes_in(grid, row))
  is_earlier_column = steps.map(step => step != :insert)
  for edit earlier in grid.rows { earlier.widen(is_earlier_column) }

  row.widen(steps.map(step => step != :skip))
  grid.rows.push(row)
}
