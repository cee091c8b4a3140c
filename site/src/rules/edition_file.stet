// An edition as a plain text file, for people to read and for the page to open again. The file has
// the edited text and its notes, and no copy is in it whole.
import ./edition { Edition, Entry, Variant }
import ./escapes { escaped, escapes_leave_no_mark, is_bracket_at, unescaped, with_escapes }
import ./place { Standing }
import ./sections { Line, Sections, are_plain, cuts_at, is_edition_file, is_plain, layout, missing }
import ./work { Witness, are_lettered, is_siglum }

part proofs/edition_file

// One line of the notes. `index` is its place's.
type Note = variant(index: Size, variant: Variant) | remark(index: Size, text: Text)

// The file has this edition, laid out so that it can be read in only one way.
pub spec fn is_file_of(file: [u8], edition: Edition) -> Bool {
  opaque
  are_lettered(edition.witnesses) and names_holders(edition.entries) and any sections: Sections {
    file == layout(sections) and are_plain(sections) and describes(sections, edition)
  }
}

pub spec fn names_holders(entries: [Entry]) -> Bool {
  every entry in entries {
    every variant in entry.variants { variant.holders.size >= 1 }
  }
}

pub fn write(edition: Edition) -> Text {
  claim if are_lettered(edition.witnesses) and names_holders(edition.entries) {
    is_file_of(result, edition)
  }

  claim is_edition_file(result)

  sections_for(edition).write()
}

fn sections_for(edition: Edition) -> Sections {
  claim if are_lettered(edition.witnesses) and names_holders(edition.entries) {
    describes(result, edition) and are_plain(result)
  }

  proof text_has_no_return(edition, 0)
  proof if names_holders(edition.entries) { notes_are_complete(edition.entries) }
  Sections {
    title: edition.title,
    copies: edition.witnesses.map(it => Line { words: [it.siglum], text: it.name }),
    text: marked_text(edition),
    notes: notes_in(edition.entries).map(note => line_for(note, edition.witnesses)),
  }
}

fn marked_text(edition: Edition) -> Text {
  claim result == text_from(edition, 0)

  var text = ""
  for i, entry in edition.entries {
    invariant text + text_from(edition, i) == text_from(edition, 0)

    lemma = if entry.printed is some(printed) { " {escaped(printed)}" } else { "?" }
    text.add("{escaped(entry.before)}⟦{i + 1}{lemma}⟧")
  }

  text + escaped(edition.ending)
}

fn notes_in(entries: [Entry]) -> List<Note> {
  claim result == notes_from(entries, 0)

  var notes = List<Note>()
  for index, entry in entries {
    invariant notes + notes_from(entries, index) == notes_from(entries, 0)

    notes.append(entry.variants.map(variant => Note.variant(index, variant)))
    if not entry.remark.is_empty() { notes.push(:remark(index, entry.remark)) }
  }

  notes
}

fn line_for(note: Note, witnesses: [Witness]) -> Line {
  claim if has_holders(note) and are_lettered(witnesses) {
    states(result, note, witnesses) and is_plain(result)
  }

  match note {
    :remark(index, text) => Line { words: ["{index + 1}", "remark"], text }
    :variant(index, variant) => {
      var words: List<Text> = ["{index + 1}", variant.standing.name]
      if variant.joined_with is some(first) {
        words.extend(["and", "joined", "with", witnesses[first].siglum])
      }

      words.push("in")
      words.append(variant.holders.map(holder => witnesses[holder].siglum))
      Line { words, text: variant.text }
    }
  }
}

pub fn read(file: Str) -> Edition {
  claim every edition: Edition {
    if is_file_of(file, edition) { succeeds and result == edition }
  }

  edition_in(Sections.read(file))
}

fn edition_in(sections: Sections) -> Edition {
  claim every edition: Edition {
    if are_lettered(edition.witnesses)
        and names_holders(edition.entries)
        and describes(sections, edition) {
      succeeds and result == edition
    }
  }

  prove every edition: Edition {
    if names_holders(edition.entries) {
      are_notes_on(notes_from(edition.entries, 0), edition.entries)
    }
  } by {
    notes_are_complete(edition.entries)
  }

  witnesses = read_witnesses(sections.copies)
  var (entries, ending) = read_text(sections.text, witnesses)
  add_notes(edit entries, read_notes(sections.notes, witnesses, entries.size))
  Edition { title: sections.title, witnesses, entries, ending }
}

fn read_witnesses(lines: [Line]) -> List<Witness> {
  claim every listed: List<Witness> {
    if are_lettered(listed) and lists_copies(lines, listed) { succeeds and result == listed }
  }

  var witnesses = List<Witness>()
  for line in lines {
    [siglum] = line.words else fail line.unreadable()
    if not is_siglum(siglum) or witnesses.any(it => it.siglum == siglum) { fail line.unreadable() }
    witnesses.push(Witness { siglum, name: line.text })
  }

  witnesses
}

// Gives an entry with no notes for each mark, and what follows the last.
fn read_text(text: Str, witnesses: [Witness]) -> (List<Entry>, Text) {
  claim every edition: Edition {
    if text == text_from(edition, 0) {
      succeeds
        and result.1 == edition.ending
        and result.0.size == edition.entries.size
        and every i, entry in result.0 { is_bare(entry, edition.entries[i]) }
    }
  }

  var entries = List<Entry>(), rest = text
  loop {
    invariant every edition: Edition {
      if text == text_from(edition, 0) {
        entries.size <= edition.entries.size
          and rest == text_from(edition, entries.size)
          and every i, entry in entries { is_bare(entry, edition.entries[i]) }
      }
    }

    prove every edition: Edition {
      if text == text_from(edition, 0) {
        if entries.size < edition.entries.size {
          starts_with_entry(rest, edition, entries.size)
        } else {
          rest.cut_text("⟦").1 is none
        }
      }
    } by {
      next_mark_is_found(rest, edition, entries.size)
    }

    (before, some(from_mark)) = rest.cut_text("⟦") else return (entries, unescaped(rest))
    number = entries.size + 1
    (mark, some(after)) = from_mark.cut_text("⟧") else fail missing("mark for place {number}")
    entries.push(Entry {
      before: unescaped(before),
      is_lost: List.filled(witnesses.size, false),
      printed: read_mark(mark, number),
      variants: [],
      remark: "",
    })

    rest = after
  }
}

fn read_mark(mark: Str, number: Int) -> Text? {
  claim every printed: Text? {
    if mark == mark_of(printed, number) { succeeds and result == printed }
  }

  if mark == "{number}?" { return none }
  unescaped(mark.strip_prefix("{number} ") else fail missing("mark for place {number}"))
}

fn read_notes(lines: [Line], witnesses: [Witness], place_count: Size) -> List<Note> {
  claim every listed: List<Note> {
    if are_lettered(witnesses)
        and lists_notes(lines, listed, witnesses)
        and (every note in listed { index_of(note) < place_count }) {
      succeeds and result == listed
    }
  }

  var notes = List<Note>()
  for line in lines {
    notes.push(note_in(line, witnesses, place_count) else fail line.unreadable())
  }

  notes
}

fn note_in(line: Line, witnesses: [Witness], place_count: Size) -> Note? {
  claim every note: Note {
    if are_lettered(witnesses) and states(line, note, witnesses) and index_of(note) < place_count {
      result == note
    }
  }

  number = try line.words.first()?.to_int()
  if not (1 <= number <= place_count) { return none }
  match line.words[1..] {
    ["remark"] => Note.remark(number - 1, line.text)
    [kind, "in", _, ..] => {
      Note.variant(number - 1, try variant_in(line.text, kind, line.words[3..], witnesses))
    }
    [kind, "and", "joined", "with", siglum, "in", _, ..] => {
      variant = try variant_in(line.text, kind, line.words[7..], witnesses)
      first = try witnesses.find_where(it => it.siglum == siglum)
      Note.variant(number - 1, Variant { ..variant, joined_with: first })
    }
    else => none
  }
}

fn variant_in(text: Str, kind: Str, sigla: [Text], witnesses: [Witness]) -> Variant? {
  Variant {
    text,
    holders: try holders_named(sigla, witnesses),
    standing: try Standing.from_name(kind),
  }
}

fn holders_named(sigla: [Text], witnesses: [Witness]) -> List<Int>? {
  claim every named: List<Int> {
    if are_lettered(witnesses) and names(sigla, named, witnesses) { result == named }
  }

  var holders = List<Int>()
  for siglum in sigla {
    holders.push(try witnesses.find_where(it => it.siglum == siglum))
  }

  holders
}

fn add_notes(edit entries: List<Entry>, notes: [Note]) {
  claim entries.size == (old entries).size
  claim every i, was in old entries {
    entries[i].before == was.before
      and entries[i].printed == was.printed
      and entries[i].variants == was.variants + variants_at(notes, i)
      and entries[i].remark == (remarks_at(notes, i).last() else was.remark)
  }

  for note in notes {
    match note {
      :variant(index, variant) => entries[index].variants.push(variant)
      :remark(index, text) => entries[index].remark = text
    }
  }
}
