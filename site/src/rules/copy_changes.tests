import ./helpers { Piece, Small, typed, work_of }

type Change = add(List<Piece>) | correct(Small, List<Piece>) | remove(Small)

const alphabet = "ABCDEFGHIJKLMNOPQRSTUVWXYZ"

// The model has a row for each letter, which is none while that letter is free.
test "the copies agree with a plain list, whatever is added, corrected or removed" (
  changes: List<Change>,
) {
  var work = work_of([]), model = List<NewCopy?>()
  model.grow_by(26, none)
  for step, change in changes.first_items(12) {
    name = " The copy that was typed at step {step} "
    match change {
      :add(pieces) => {
        work = with_added(work, [NewCopy { name, text: typed(pieces) }])
        model[model.find(none) else panic("there's room")] = NewCopy { name, text: typed(pieces) }
      }
      :correct(number, pieces) => {
        (row, fair) = (number % 4, NewCopy { name, text: typed(pieces) })
        work = corrected(work, alphabet[row..=row], fair) else work
        if model[row] is not none { model[row] = fair }
      }
      :remove(number) => {
        row = number % 4
        work = without(work, alphabet[row..=row])
        model[row] = none
      }
    }

    var expected = List<Transcript>()
    for row, entry in model {
      NewCopy { name: its_name, text } = entry else continue
      expected.push(Transcript {
        witness: Witness { siglum: alphabet[row..=row], name: its_name },
        text,
      })
    }

    expect transcripts_of(work) == expected
  }
}

test "there's a letter for each of 26 copies" {
  work = with_added(work_of([]), List.filled(26, NewCopy { name: "Same", text: "ka" }))
  expect work.witnesses.map(it => it.siglum).join("") == alphabet
  expect free_siglum(work.witnesses) is none
}
