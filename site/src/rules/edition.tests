import ./helpers { Act, Piece, edited, typed, work_of }
import ./place { Verdict }

const texts: List<Text> = ["ka kha ga", "ka khi ga", "ka khi ga", "ka khu ga", "ka khi ga"]

test "an open place prints nothing, however many copies agree" {
  [entry] = edition_of(work_of(texts)).entries else panic("there should be one place")
  expect entry.printed is none
  expect entry.variants.map(variant => variant.holders) == [[0], [1, 2, 4], [3]]
}

test "the note has every reading but the printed one" {
  var work = work_of(texts)
  work.decide(0, Verdict { printed: "kha ", spellings: ["khu"] })
  entry = edition_of(work).entries[0]
  expect entry.printed == "kha " and entry.agreeing(5) == [0]
  expect entry.variants == [
    Variant { text: "khi ", holders: [1, 2, 4], standing: :rejected },
    Variant { text: "khu ", holders: [3], standing: :spelling },
  ]
}

test "every copy is rebuilt, whatever the verdicts" (copies: List<List<Piece>>, acts: List<Act>) {
  edition = edition_of(edited(copies, acts))
  for witness in 0..edition.witnesses.size {
    expect edition.rebuild(witness) == typed(copies[witness])
  }
}
