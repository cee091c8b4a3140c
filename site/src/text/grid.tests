// Writes a row with a dash for a gap, and a dot where the text is lost.
fn drawn(row: Row) -> Text {
  List
    .filled_by(row.cells.size, at => {
      row.cells[at]?.letters else if row.has_gap(at) { "-" } else { "." }
    })
    .join(" ")
}

fn shape_of(picture: Str) -> List<Bool> { picture.char_list().map(c => c == 'x') }

test "an empty column is lost after a mark, and is otherwise a gap" {
  var row = Row(0, "[...] ka kha [...] ga")
  row.widen(shape_of("_x_x_x_"))
  expect drawn(row) == ". ka - kha . ga -"
  expect List.filled_by(7, at => at).filter(at => not row.is_by_loss(at)) == [2, 6]
}

test "a loss moves with the syllable that has its mark" {
  var row = Row(0, "ka kha [...] ga")
  row.widen(shape_of("x__xx"))
  expect drawn(row) == "ka - - kha ga"
  row.reshape(1, shape_of("x__"))
  expect drawn(row) == "ka kha . . ga"
}
