// An edition as a plain text file, for people to read and for the page to open again. The file has
// the edited text and its notes, and no copy is in it whole.
import ./edition { Edition, Entry, Variant }
import ./escapes { escaped, unescaped }
import ./place { Standing }
import ./sections { Line, Sections, missing }
import ./work { Witness, is_siglum }

// One line of the notes. `index` is its place's.
type Note = variant(index: Size, variant: Variant) | remark(index: Size, text: Text)

pub fn write(edition: Edition) -> Text {
  Sections {
    title: edition.title,
    copies: edition.witnesses.map(it => Line { words: [it.siglum], text: it.name }),
    text: marked_text(edition),
    notes: notes_in(edition.entries).map(note => line_for(note, edition.witnesses)),
  }.write()
}

fn marked_text(edition: Edition) -> Text {
  var text = ""
  for i, entry in edition.entries {
    lemma = if entry.printed is some(printed) { " {escaped(printed)}" } else { "?" }
    text.add("{escaped(entry.before)}⟦{i + 1}{lemma}⟧")
  }

  text + escaped(edition.ending)
}

fn notes_in(entries: [Entry]) -> List<Note> {
  var notes = List<Note>()
  for index, entry in entries {
    notes.append(entry.variants.map(variant => Note.variant(index, variant)))
    if not entry.remark.is_empty() { notes.push(:remark(index, entry.remark)) }
  }

  notes
}

fn line_for(note: Note, witnesses: [Witness]) -> Line {
  match note {
    :remark(index, text) => Line { words: ["{index + 1}", "remark"], text }
    :variant(index, variant) => {
      var words: List<Text> = ["{index + 1}", variant.standing.name, "in"]
      words.append(variant.holders.map(holder => witnesses[holder].siglum))
      Line { words, text: variant.text }
    }
  }
}

pub fn read(file: Str) -> Edition {
  sections = Sections.read(file)
  witnesses = read_witnesses(sections.copies)
  var entries = List<Entry>()
  ending = read_text(sections.text, edit entries)
  add_notes(edit entries, read_notes(sections.notes, witnesses, entries.size))
  Edition { title: sections.title, witnesses, entries, ending }
}

fn read_witnesses(lines: [Line]) -> List<Witness> {
  var witnesses = List<Witness>()
  for line in lines {
    [siglum] = line.words else fail line.unreadable()
    if not is_siglum(siglum) or witnesses.any(it => it.siglum == siglum) { fail line.unreadable() }
    witnesses.push(Witness { siglum, name: line.text })
  }

  witnesses
}

// Adds an entry with no notes for each mark, and returns what follows the last.
fn read_text(text: Str, edit entries: List<Entry>) -> Text {
  var rest = text
  while rest.cut_text("⟦") is (before, some(from_mark)) {
    number = entries.size + 1
    (mark, some(after)) = from_mark.cut_text("⟧") else fail missing("mark for place {number}")
    entries.push(Entry {
      before: unescaped(before),
      printed: read_mark(mark, number),
      variants: [],
      remark: "",
    })

    rest = after
  }

  unescaped(rest)
}

fn read_mark(mark: Str, number: Int) -> Text? {
  if mark == "{number}?" { return none }
  unescaped(mark.strip_prefix("{number} ") else fail missing("mark for place {number}"))
}

fn read_notes(lines: [Line], witnesses: [Witness], place_count: Size) -> List<Note> {
  var notes = List<Note>()
  for line in lines {
    notes.push(note_in(line, witnesses, place_count) else fail line.unreadable())
  }

  notes
}

fn note_in(line: Line, witnesses: [Witness], place_count: Size) -> Note? {
  number = try line.words.first()?.to_int()
  if not (1 <= number <= place_count) { return none }
  match line.words[1..] {
    ["remark"] => Note.remark(number - 1, line.text)
    [kind, "in", _, ..] => {
      holders = try holders_named(line.words[3..], witnesses)
      Note.variant(number - 1, Variant {
        text: line.text,
        holders,
        standing: try Standing.from_name(kind),
      })
    }
    else => none
  }
}

fn holders_named(sigla: [Text], witnesses: [Witness]) -> List<Int>? {
  var holders = List<Int>()
  for siglum in sigla {
    holders.push(try witnesses.find_where(it => it.siglum == siglum))
  }

  holders
}

fn add_notes(edit entries: List<Entry>, notes: [Note]) {
  for note in notes {
    match note {
      :variant(index, variant) => entries[index].variants.push(variant)
      :remark(index, text) => entries[index].remark = text
    }
  }
}
