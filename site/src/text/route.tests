import random
import ./alignment { align }

// With so few syllables, none is unique, and short phrases come again and again.
fn drawn(size: Int, seed: u64) -> List<Text> {
  var rng = random.new(seed)
  List.filled_by(size, _ => "s{rng.below(12)}")
}

// One formula over and over, with a term that changes.
fn litany(size: Int) -> List<Text> {
  formula = drawn(40, 7)
  List.filled_by(size, at => if at % 40 == 39 { "term{at / 40}" } else { formula[at % 40] })
}

// A copy of just these stretches, with a slip in every fifty syllables.
fn remains(source: [Text], stretches: [(Int, Int)], slip: Int) -> Text {
  var words = List<Text>(), reached = 0
  for (from, to) in stretches {
    if from > reached { words.push("[...]") }
    for at in from..to {
      words.push(if at % 50 == slip { "slip" } else { source[at] })
    }

    reached = to
  }

  if reached < source.size { words.push("[...]") }
  words.join(" ")
}

// Gives the stretches of columns in which each copy has syllables.
fn found_at(source: [Text], copies: [List<(Int, Int)>]) -> List<List<(Int, Int)>> {
  texts = List.filled_by(copies.size, i => remains(source, copies[i], 7 + 11 * i))
  grid = align(texts)
  columns = List
    .filled_by(grid.width(), at => grid.rows.map(row => row.cells[at]))
    .filter(cells => cells.any(it => it is some(cell) and cell.letters != ""))
  List.filled_by(copies.size, text => {
    var found = List<(Int, Int)>()
    for at, cells in columns {
      if cells[text] is none { continue }
      if edit found.last() is some(last) and last.1 == at {
        last.1 += 1
      } else {
        found.push((at, at + 1))
      }
    }

    found
  })
}

test "each piece of a long text is set against its own stretch, whichever copy is first" {
  set_time_limit(2m)
  source = each(drawn(2000, 1), litany(2000))
  var copies: List<List<(Int, Int)>> = each(
    [[(0, 2000)], [(900, 1200)]],
    [[(0, 2000)], [(0, 605), (1285, 2000)]],
    [[(0, 2000)], [(100, 300), (700, 790), (1500, 1900)]],
    [[(0, 1100)], [(900, 2000)]],
    [[(0, 500), (900, 2000)], [(0, 1300), (1700, 2000)], [(400, 1000)]],
    [[(1300, 2000)], [(0, 800)], [(700, 1400)]],
  )

  if each(false, true) { copies.reverse() }
  expect found_at(source, copies) == copies
}

test "long pieces that have nothing in common are kept apart, in the order of their copies" {
  source = drawn(700, 1) + ["end", "start"] + drawn(698, 2)
  expect found_at(source, [[(701, 1400)], [(0, 701)]]) == [[(701, 1400)], [(0, 701)]]
  expect found_at(source, [[(100, 701)], [(701, 1300)]]) == [[(0, 601)], [(601, 1200)]]
  expect found_at(source, [[(701, 1300)], [(100, 701)]]) == [[(0, 599)], [(599, 1200)]]
}

type Length = Int where 0 <= it <= 150

test "a route runs from the start to the end, wherever the holes are" (
  ours: List<(Length, Bool)>,
  theirs: List<(Length, Bool)>,
) {
  texts = [ours, theirs].map(pieces => {
    pieces.first_items(4)
      .map(
        ((size, is_lost)) => drawn(size, u64(size % 5)).join(" ")
          + (if is_lost { " [...] " } else { " " })
      )
      .join("")
  })

  grid = align(texts)
  for row, text in texts {
    expect List.filled_by(grid.width(), at => grid.texts_at(at)[row]).join("") == text
  }
}
