import ./helpers { work_of }

const texts: List<Text> = ["a b c d e f g h", "a x c f y h"]

fn row(columns: [Column], witness: Int) -> List<Text?> { columns.map(it => it.cells[witness]) }

test "an excerpt runs on through the places next to it" {
  found = excerpt(work_of(texts), 1, 2)
  expect row(found.before, 1) == ["x ", "c "] and found.before.map(it => it.place) == [0, none]
  expect row(found.at, 0) == ["d ", "e "] and row(found.at, 1) == ["", ""]
  expect row(found.after, 1) == ["f ", "y "]
}

test "an excerpt stops at the ends of the text" {
  expect row(excerpt(work_of(texts), 0, 9).before, 0) == ["a "]
  expect row(excerpt(work_of(texts), 2, 9).after, 0) == ["h"]
}

test "a copy has no cells where it's lost" {
  found = excerpt(work_of(["a b c d e f", "a b x d e f", "a [...] e f", "[...] c d [...]"]), 0, 9)
  columns = found.before + found.at + found.after
  expect row(columns, 2) == ["a ", none, none, none, "e ", "f"]
  expect row(columns, 3) == [none, none, "c ", "d ", none, none]
}
