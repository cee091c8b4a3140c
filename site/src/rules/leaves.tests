import ../text/syllables { letters_of }
import ./collation { Collation }
import ./edition { edition_of }
import ./helpers { following, work_of }
import ./place { Place, Verdict }
import ./work { Work }

fn leaves_of(texts: [Text]) -> List<Leaf> { leaves(edition_of(work_of(texts))) }

test "a short text is one leaf, and no text is none" {
  expect leaves_of(["ka\nkha ga", "ka\nkhi ga"])
    == [Leaf { runs: [:shared("ka\n"), :entry(0), :shared("ga")] }]
  expect leaves_of([]).is_empty()
}

test "a full leaf ends with its line, and keeps its own notes" {
  line = "ka ".repeat(95)
  found = leaves_of(["{line}kha ga\nkha ga", "{line}khi ga\nkhi ga"])
  expect found == [
    Leaf { runs: [:shared(line), :entry(0), :shared("ga\n")] },
    Leaf { runs: [:entry(1), :shared("ga")] },
  ]
  expect found[1].entries() == [1]
}

test "a text with no line breaks is still divided" {
  expect leaves_of(["ka kha/ ".repeat(300)]).size == 3
  expect leaves_of(["ka ".repeat(800)]).size == 2
}

// What the leaves print, if no place is open.
fn edited_text(work: Work) -> Text {
  edition = edition_of(work)
  var text = ""
  for run in leaves(edition).flat_map(leaf => leaf.runs) {
    match run {
      :shared(shared) => text.add(shared)
      :entry(index) => text.add(edition.entries[index].printed else panic("a place is open"))
      :supplied(mark) => text.add(mark)
    }
  }

  text
}

fn choosing(copies: [Text], witnesses: [Int]) -> Work {
  var work = work_of(copies)
  for index, witness in witnesses {
    work.decide(index, Verdict { printed: work.places[index].text_of(witness) })
  }

  work
}

test "one mark parts two syllables, though an omission is printed between them" {
  expect edited_text(choosing(["ka", "ka kha ga", "ki ga"], [0, 0, 1])) == "ka ga"
}

test "a shad that's left too early stays, and gets nothing after it" {
  expect edited_text(choosing(["ka/", "ka kha/", "ki kha/"], [0, 1])) == "ka/kha/"
}

test "nothing is supplied before an open place" {
  expect leaves(edition_of(choosing(["ka", "ka kha", "ki kha"], [0])))
    == [Leaf { runs: [:entry(0), :entry(1)] }]
}

test "nothing is supplied inside a syllable that was cut when ‘ was punctuation" {
  places = [Place("", ["pa‘", "ba‘", "pa‘"]), Place("", ["i ", "i ", "o "])]
  work = Work.of("Older", work_of(["", "", ""]).witnesses, Collation { places, ending: "z" })
  expect edited_text(following(work, 0)) == "pa‘i z"
}

type Ending = bare | full_stop | shad | divider

// A copy has each syllable of a line, changes it or drops it, and may stop early.
type Fate = kept | changed | dropped
data Scribe { fates: List<Fate>, ending: Ending }

fn Scribe.text(self, is_tibetan: Bool) -> Text {
  line = if is_tibetan { ["ཀ", "ཁ", "མཿ", "ག", "ང"] } else { ["ka", "kha", "ba'", "'di", "nga"] }
  var written = List<Text>()
  for i, fate in @fates.first_items(5) {
    if fate == :kept { written.push(line[i]) }
    if fate == :changed {
      written.push("{if is_tibetan { "ས" } else { "s" }}{line[i]}")
    }
  }

  divider = if is_tibetan { "་" } else { " " }
  written.join(divider) + match @ending {
    :bare => ""
    :full_stop => "."
    :shad => if is_tibetan { "།" } else { "/" }
    :divider => divider
  }
}

test "the edited text has the syllables of its pieces, and only the marks that it takes" (
  scribes: List<Scribe>,
  choices: List<u8>,
  is_tibetan: Bool,
) {
  var work = work_of(scribes.first_items(5).map(scribe => scribe.text(is_tibetan)))
  var pieces = List<Text>()
  for index, place in copy work.places {
    printed = place.text_of(Int(choices.get(index) else 0) % place.readings.size)
    work.decide(index, Verdict { printed })
    pieces.extend([place.before, printed])
  }

  pieces.push(work.ending)
  text = edited_text(work)
  expect letters_of(text) == pieces.flat_map(piece => letters_of(piece))

  var expected = ""
  for piece in pieces {
    if letters_of(expected + piece).size < letters_of(expected).size + letters_of(piece).size {
      expected.add(if is_tibetan { "་" } else { " " })
    }

    expected.add(piece)
  }

  expect text == expected
}
