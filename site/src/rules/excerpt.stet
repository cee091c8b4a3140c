// The aligned syllables at one place and on either side of it.
import ../text/alignment
import ../text/syllables { syllables }
import ./breaks { Break, none_lost }
import ./place { losses_in }
import ./work { Work }

// A column has a cell for each copy, which is empty where that copy has no syllable, and none where
// it's lost. `place` is none where the copies agree.
pub data Column { cells: List<Text?>, place: Int? }

// `hidden_count` is how many columns are missing from the middle of `at`.
pub data Excerpt { before: List<Column>, at: List<Column>, hidden_count: Int, after: List<Column> }

// Each side has up to `reach` columns, and so does each end of the place itself.
pub fn excerpt(work: Work, index: Int, reach: Size) -> Excerpt {
  // There's only so much to draw, however long the text or the place.
  claim result.before.size + result.at.size + result.after.size <= 4 * reach

  var before = shared_before(work, index), earlier = index - 1
  while before.size < reach and earlier >= 0 {
    before = shared_before(work, earlier) + columns_at(work, earlier) + before
    earlier -= 1
  }

  var after = shared_before(work, index + 1), later = index + 1
  while after.size < reach and later < work.places.size {
    after.append(columns_at(work, later) + shared_before(work, later + 1))
    later += 1
  }

  var at = columns_at(work, index)
  hidden_count = max(0, at.size - 2 * reach)
  if hidden_count > 0 { at.remove_range(reach, reach + hidden_count) }
  Excerpt {
    before: before.last_items(reach).list(),
    at,
    hidden_count,
    after: after.first_items(reach).list(),
  }
}

fn columns_at(work: Work, index: Int) -> List<Column> {
  readings = work.places[index].readings
  grid = alignment.align(readings.map(it => it else ""))
  List.filled_by(grid.width(), at => {
    texts = grid.texts_at(at)
    Column {
      cells: List.filled_by(texts.size, it => readings[it].map(_ => texts[it])),
      place: index,
    }
  })
}

// What comes before the place after the last one is the text's ending.
fn shared_before(work: Work, index: Int) -> List<Column> {
  place = work.places.get(index)
    else return shared(work.breaks, work.ending, none_lost(work.witnesses.size))
  shared(place.breaks, place.before, losses_in(place.readings))
}

fn shared(breaks: [Break], rest: Str, is_lost: [Bool]) -> List<Column> {
  breaks.flat_map(edge => agreed(edge.before, edge.is_lost)) + agreed(rest, is_lost)
}

fn agreed(text: Str, is_lost: [Bool]) -> List<Column> {
  syllables(text).map(syllable => Column {
    cells: is_lost.map(it => if it { none } else { some(syllable.text) }),
    place: none,
  })
}
