import ../text/syllables { letters_of }
import ./collation { Collation }
import ./edition { edition_of }
import ./helpers { following, work_of }
import ./place { Place, Verdict }
import ./work { Work }

const both: List<Bool> = [false, false]

fn leaves_of(texts: [Text]) -> List<Leaf> { leaves(edition_of(work_of(texts))) }

test "a short text is one leaf, and no text is none" {
  expect leaves_of(["ka\nkha ga", "ka\nkhi ga"])
    == [Leaf { runs: [:shared("ka\n", both), :entry(0), :shared("ga", both)] }]
  expect leaves_of([]).is_empty()
}

test "a full leaf ends with its line, and keeps its own notes" {
  line = "ka ".repeat(95)
  found = leaves_of(["{line}kha ga\nkha ga", "{line}khi ga\nkhi ga"])
  expect found == [
    Leaf { runs: [:shared(line, both), :entry(0), :shared("ga\n", both)] },
    Leaf { runs: [:entry(1), :shared("ga", both)] },
  ]
  expect found[1].runs.filter(run => run.has_note()) == [Run.entry(1)]
}

test "a text with no line breaks is still divided" {
  expect leaves_of(["ka kha/ ".repeat(300)]).size == 3
  expect leaves_of(["ka ".repeat(800)]).size == 2
}

// What the leaves print, if no place is open.
fn printed_text(work: Work) -> Text {
  edition = edition_of(work)
  var text = ""
  for run in leaves(edition).flat_map(leaf => leaf.runs) {
    match run {
      :shared(shared, _) => text.add(shared)
      :entry(index) => text.add(edition.entries[index].printed else panic("a place is open"))
      :supplied(mark) => text.add(mark)
      :loss_begins(_) | :loss_ends(_) => {}
    }
  }

  text
}

fn choosing(copies: [Text], witnesses: [Int]) -> Work {
  var work = work_of(copies)
  for index, witness in witnesses {
    work.decide(index, Verdict { printed: work.places[index].text_of(witness) })
  }

  work
}

test "one mark parts two syllables, though an omission is printed between them" {
  expect printed_text(choosing(["ka", "ka kha ga", "ki ga"], [0, 0, 1])) == "ka ga"
}

test "a shad that's left too early stays, and gets nothing after it" {
  expect printed_text(choosing(["ka/", "ka kha/", "ki kha/"], [0, 1])) == "ka/kha/"
}

test "nothing is supplied before an open place" {
  expect leaves(edition_of(choosing(["ka", "ka kha", "ki kha"], [0])))
    == [Leaf { runs: [:entry(0), :entry(1)] }]
}

test "nothing is supplied inside a syllable that was cut when ‘ was punctuation" {
  places = [Place("", ["pa‘", "ba‘", "pa‘"]), Place("", ["i ", "i ", "o "])]
  work = Work.of("Older", work_of(["", "", ""]).witnesses, Collation { places, ending: "z" })
  expect printed_text(following(work, 0)) == "pa‘i z"
}

type Ending = bare | full_stop | shad | divider

// A copy has each syllable of a line, changes it, drops it or has lost it, and may stop early.
type Fate = kept | changed | dropped | lost
data Scribe { fates: List<Fate>, ending: Ending }

fn Scribe.text(self, is_tibetan: Bool) -> Text {
  line = if is_tibetan { ["ཀ", "ཁ", "མཿ", "ག", "ང"] } else { ["ka", "kha", "ba'", "'di", "nga"] }
  var written = List<Text>()
  for i, fate in @fates.first_items(5) {
    if fate == :kept { written.push(line[i]) }
    if fate == :lost { written.push("[...]") }
    if fate == :changed {
      written.push("{if is_tibetan { "ས" } else { "s" }}{line[i]}")
    }
  }

  divider = if is_tibetan { "་" } else { " " }
  written.join(divider).replace("{divider}[", if @ending == :shad { "{divider}[" } else { "[" })
    + match @ending {
      :bare => ""
      :full_stop => "."
      :shad => if is_tibetan { "།" } else { "/" }
      :divider => divider
    }
}

test "the edited text has the syllables of its pieces, and only the marks that it takes" (
  scribes: List<Scribe>,
  choices: List<u8>,
  is_tibetan: Bool,
) {
  var work = work_of(scribes.first_items(5).map(scribe => scribe.text(is_tibetan)))
  var pieces = List<Text>()
  for index, place in copy work.places {
    printed = place.surviving()[Int(choices.get(index) else 0) % place.surviving().size]
    work.decide(index, Verdict { printed })
    pieces.append(place.breaks.map(edge => edge.before) + [place.before, printed])
  }

  pieces.append(work.breaks.map(edge => edge.before) + [work.ending])
  text = printed_text(work)
  expect letters_of(text) == pieces.flat_map(piece => letters_of(piece))

  var expected = ""
  for piece in pieces {
    if letters_of(expected + piece).size < letters_of(expected).size + letters_of(piece).size {
      expected.add(if is_tibetan { "་" } else { " " })
    }

    expected.add(piece)
  }

  expect text == expected
}

// ## Losses

test "a syllable that's typed right up to a mark doesn't run into the next" {
  expect printed_text(choosing(["ka[...]ga", "ka kha ga"], [0])) == "ka kha ga"
  expect printed_text(choosing(["ཀ[...]ཁ", "ཀ་ཁ"], [0])) == "ཀ་ཁ"
  expect printed_text(choosing(["ka kha", "ka [...]"], [])) == "ka kha"
}

fn extents(work: Work) -> List<List<Landmark>> {
  leaves(edition_of(work))
    .flat_map(leaf => leaf.runs)
    .filter_map(run => if run is :loss_begins(loss) { some(loss.extent) } else { none })
}

test "a loss is named by its first and last syllable, or by a place that prints none" {
  expect extents(work_of(["ka pa kha pa/ nga", "ka [...] nga"]))
    == [[:syllable("pa"), :syllable("pa")]]
  expect extents(work_of(["ka kha ga", "ka [...] ga[...]", "ka kha [...] ga"]))
    == [[:syllable("kha")], [], []]

  copies: List<Text> = ["a ka kha ga z", "a ki kha z", "a [...] z"]
  expect extents(work_of(copies)) == [[:place(0), :place(1)]]
  expect extents(choosing(copies, [1, 0])) == [[:syllable("ki"), :syllable("ga")]]
}

test "a loss of many leaves has one note, and its copy has no part in the leaves between" {
  line = List.filled_by(100, n => "w{n}").join(" ") + "\n"
  edition = edition_of(work_of(["ka {line.repeat(4)}", "ka [...]"]))
  found = leaves(edition)
  expect found.map(leaf => leaf.runs.count(run => run.has_note())) == [1, 0, 0, 0]
  expect found.map(leaf => leaf.has_part_of(edition, 1)) == [true, false, false, false]
  expect found[3].runs.last() == Run.loss_ends(1)
}

test "where a copy is silent, the leaves are still small, and each place is on just one" {
  lines = List.filled_by(60, n => "a{n} b c d e f g h i j/\n")
  slipped = lines.map(line => line.replace("d", "x"))
  var work = work_of([lines.join(""), slipped.join(""), lines[..each(1, 30)].join("")])
  if each(false, true) { work = following(work, each(0, 2)) }
  found = leaves(edition_of(work))
  expect found.all(leaf => leaf.runs.count(run => run.has_note()) <= 20)
  expect found.flat_map(leaf => leaf.runs).filter(run => run.has_note())
    == List.filled_by(work.places.size, index => Run.entry(index))
}
