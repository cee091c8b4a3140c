// An edition as a plain text file, for people to read and for the page to open again. The file has
// the edited text and its notes, and no copy is in it whole.
import ./breaks { Break, lead_to, lost_after, none_lost }
import ./edition { Edition, Entry, Variant }
import ./escapes { escaped, escapes_leave_no_mark, is_bracket_at, unescaped, with_escapes }
import ./place { Standing }
import ./sections { Line, Sections, are_plain, cuts_at, is_edition_file, is_plain, layout, missing }
import ./work { Witness, are_lettered, is_siglum }

part proofs/edition_file

// One line of the notes. `index` is its place's.
type Note = variant(index: Size, variant: Variant) | remark(index: Size, text: Text)

// A loss begins after this many places. Each has a note, and those come before the others.
data LossStart { after: Size, witness: Int, mark: Text }

// What the text and the notes on its losses say. The entries have no notes yet.
data Body {
  entries: List<Entry> = [],
  breaks: List<Break> = [],
  ending: Text = "",
  loss_count: Size = 0,
}

// The file has this edition, laid out so that it can be read in only one way.
pub spec fn is_file_of(file: [u8], edition: Edition) -> Bool {
  opaque
  is_writable(edition) and any sections: Sections {
    file == layout(sections) and are_plain(sections) and describes(sections, edition)
  }
}

// The file says who is lost at a place only by where the losses begin and end.
pub spec fn is_writable(edition: Edition) -> Bool {
  are_lettered(edition.witnesses) and names_holders(edition.entries) and has_losses_in_step(edition)
}

spec fn names_holders(entries: [Entry]) -> Bool {
  every entry in entries {
    every variant in entry.variants { variant.holders.size >= 1 }
  }
}

pub fn write(edition: Edition) -> Text {
  claim if is_writable(edition) { is_file_of(result, edition) }

  claim is_edition_file(result)

  sections_for(edition).write()
}

fn sections_for(edition: Edition) -> Sections {
  claim if is_writable(edition) { describes(result, edition) and are_plain(result) }

  proof if is_writable(edition) { text_has_no_return(edition, 0, 0) }
  proof if names_holders(edition.entries) { notes_are_complete(edition.entries) }
  Sections {
    title: edition.title,
    copies: edition.witnesses.map(it => Line { words: [it.siglum], text: it.name }),
    text: marked_text(edition),
    notes: losses_of(edition).map(loss => loss.line(edition.witnesses))
      + notes_in(edition.entries).map(note => line_for(note, edition.witnesses)),
  }
}

fn marked_text(edition: Edition) -> Text {
  claim result == text_from(edition, 0, 0)

  var text = ""
  for i, entry in edition.entries {
    invariant text + text_from(edition, i, 0) == text_from(edition, 0, 0)

    text.add(marked_breaks(edition, i))
    lemma = if entry.printed is some(printed) { " {escaped(printed)}" } else { "?" }
    text.add("{escaped(entry.before)}⟦{i + 1}{lemma}⟧")
  }

  text + marked_breaks(edition, edition.entries.size) + escaped(edition.ending)
}

fn marked_breaks(edition: Edition, index: Size) -> Text {
  claim result + text_from(edition, index, edition.breaks_before(index).size)
    == text_from(edition, index, 0)

  var text = ""
  for at, edge in edition.breaks_before(index) {
    invariant text + text_from(edition, index, at) == text_from(edition, index, 0)

    text.add(
      "{escaped(edge.before)}⟦{edition.witnesses[edge.witness].siglum}{edge_words(edge.mark is none)}⟧"
    )
  }

  text
}

fn edge_words(is_end: Bool) -> Str {
  if is_end { " lost to here" } else { " lost from here" }
}

fn losses_of(edition: Edition) -> List<LossStart> {
  claim result == losses_from(edition, 0, 0)

  var losses = List<LossStart>()
  for after in 0..=edition.entries.size {
    invariant losses + losses_from(edition, after, 0) == losses_from(edition, 0, 0)

    for at, edge in edition.breaks_before(after) {
      invariant losses + losses_from(edition, after, at) == losses_from(edition, 0, 0)

      if edge.mark is some(mark) {
        losses.push(LossStart { after, witness: edge.witness, mark })
      }
    }
  }

  losses
}

fn LossStart.line(self, witnesses: [Witness]) -> Line {
  claim result.text == @mark
  claim if are_lettered(witnesses) { is_plain(result) }

  Line { words: loss_words(witnesses[@witness].siglum, @after), text: @mark }
}

fn loss_words(siglum: Text, after: Size) -> List<Text> {
  if after == 0 {
    return [siglum, "lost", "before", "any", "place", "and", "marked"]
  }

  [siglum, "lost", "after", "place", "{after}", "and", "marked"]
}

fn notes_in(entries: [Entry]) -> List<Note> {
  claim result == notes_from(entries, 0)

  var notes = List<Note>()
  for index, entry in entries {
    invariant notes + notes_from(entries, index) == notes_from(entries, 0)

    notes.append(entry.variants.map(variant => Note.variant(index, variant)))
    if not entry.remark.is_empty() { notes.push(:remark(index, entry.remark)) }
  }

  notes
}

fn line_for(note: Note, witnesses: [Witness]) -> Line {
  claim if has_holders(note) and are_lettered(witnesses) {
    states(result, note, witnesses) and is_plain(result)
  }

  match note {
    :remark(index, text) => Line { words: ["{index + 1}", "remark"], text }
    :variant(index, variant) => {
      var words: List<Text> = ["{index + 1}", variant.standing.name]
      if variant.joined_with is some(first) {
        words.extend(["and", "joined", "with", witnesses[first].siglum])
      }

      words.push("in")
      words.append(variant.holders.map(holder => witnesses[holder].siglum))
      Line { words, text: variant.text }
    }
  }
}

pub fn read(file: Str) -> Edition {
  claim every edition: Edition {
    if is_file_of(file, edition) { succeeds and result == edition }
  }

  edition_in(Sections.read(file))
}

fn edition_in(sections: Sections) -> Edition {
  claim every edition: Edition {
    if is_writable(edition) and describes(sections, edition) { succeeds and result == edition }
  }

  prove every edition: Edition {
    if names_holders(edition.entries) {
      are_notes_on(notes_from(edition.entries, 0), edition.entries)
    }
  } by {
    notes_are_complete(edition.entries)
  }

  witnesses = read_witnesses(sections.copies)
  body = read_text(sections.text, sections.notes, witnesses)
  var entries = body.entries
  add_notes(edit entries, read_notes(sections.notes[body.loss_count..], witnesses, entries.size))
  Edition { title: sections.title, witnesses, entries, breaks: body.breaks, ending: body.ending }
}

fn read_witnesses(lines: [Line]) -> List<Witness> {
  claim every listed: List<Witness> {
    if are_lettered(listed) and lists_copies(lines, listed) { succeeds and result == listed }
  }

  var witnesses = List<Witness>()
  for line in lines {
    [siglum] = line.words else fail line.unreadable()
    if not is_siglum(siglum) or witnesses.any(it => it.siglum == siglum) { fail line.unreadable() }
    witnesses.push(Witness { siglum, name: line.text })
  }

  witnesses
}

fn read_text(text: Str, notes: [Line], witnesses: [Witness]) -> Body {
  claim every edition: Edition {
    if is_body_of(text, notes, witnesses, edition) {
      succeeds
        and has_read(result, edition)
        and result.entries.size == edition.entries.size
        and result.breaks == edition.breaks
        and result.ending == edition.ending
        and result.loss_count == losses_from(edition, 0, 0).size
    }
  }

  var body = Body {}, rest = text
  loop {
    invariant every edition: Edition {
      if is_body_of(text, notes, witnesses, edition) {
        has_read(body, edition) and rest == text_from(edition, body.entries.size, body.breaks.size)
      }
    }

    prove every edition: Edition {
      if is_body_of(text, notes, witnesses, edition) {
        starts_with_next(rest, edition, body.entries.size, body.breaks.size)
      }
    } by {
      next_mark_is_found(rest, edition, body.entries.size, body.breaks.size)
    }

    (before, some(from_mark)) = rest.cut_text("⟦")
      else return Body { ..body, ending: unescaped(rest) }
    (mark, some(after)) =
      from_mark.cut_text("⟧") else fail missing("mark for place {body.entries.size + 1}")
    if witnesses.find_where(it => mark.starts_with(it.siglum)) is some(witness) {
      body.add_break(unescaped(before), mark, witness, notes, witnesses)
    } else {
      body.add_entry(unescaped(before), mark, witnesses.size)
    }

    rest = after
  }
}

fn Body.is_lost(self, copy_count: Size) -> List<Bool> {
  lost_after(
    if @entries.last() is some(entry) { entry.is_lost } else { none_lost(copy_count) },
    @breaks,
  )
}

fn Body.add_entry(edit self, take before: Text, mark: Str, copy_count: Size) {
  printed = read_mark(mark, @entries.size + 1)
  is_lost = @is_lost(copy_count)
  @entries.push(Entry {
    breaks: @breaks.take(),
    before,
    is_lost,
    printed,
    variants: [],
    remark: "",
  })
}

// Where a loss begins, the next of the notes has its mark.
fn Body.add_break(
  edit self,
  take before: Text,
  mark: Str,
  witness: Int,
  notes: [Line],
  witnesses: [Witness],
) {
  var edge = Break { before, is_lost: @is_lost(witnesses.size), witness }
  (siglum, is_end) = (witnesses[witness].siglum, edge.is_lost[witness])
  if mark != "{siglum}{edge_words(is_end)}" { fail missing("mark for a loss in {siglum}") }
  if not is_end {
    line = notes.get(@loss_count) else fail missing("note for a loss in {siglum}")
    if line.words != loss_words(siglum, @entries.size) {
      fail missing("note for a loss in {siglum}")
    }

    edge.mark = line.text
    @loss_count += 1
  }

  @breaks.push(edge)
}

fn read_mark(mark: Str, number: Int) -> Text? {
  claim every printed: Text? {
    if mark == mark_of(printed, number) { succeeds and result == printed }
  }

  if mark == "{number}?" { return none }
  unescaped(mark.strip_prefix("{number} ") else fail missing("mark for place {number}"))
}

fn read_notes(lines: [Line], witnesses: [Witness], place_count: Size) -> List<Note> {
  claim every listed: List<Note> {
    if are_lettered(witnesses)
        and lists_notes(lines, listed, witnesses)
        and (every note in listed { index_of(note) < place_count }) {
      succeeds and result == listed
    }
  }

  var notes = List<Note>()
  for line in lines {
    notes.push(note_in(line, witnesses, place_count) else fail line.unreadable())
  }

  notes
}

fn note_in(line: Line, witnesses: [Witness], place_count: Size) -> Note? {
  claim every note: Note {
    if are_lettered(witnesses) and states(line, note, witnesses) and index_of(note) < place_count {
      result == note
    }
  }

  number = try line.words.first()?.to_int()
  if not (1 <= number <= place_count) { return none }
  match line.words[1..] {
    ["remark"] => Note.remark(number - 1, line.text)
    [kind, "in", _, ..] => {
      Note.variant(number - 1, try variant_in(line.text, kind, line.words[3..], witnesses))
    }
    [kind, "and", "joined", "with", siglum, "in", _, ..] => {
      variant = try variant_in(line.text, kind, line.words[7..], witnesses)
      first = try witnesses.find_where(it => it.siglum == siglum)
      Note.variant(number - 1, Variant { ..variant, joined_with: first })
    }
    else => none
  }
}

fn variant_in(text: Str, kind: Str, sigla: [Text], witnesses: [Witness]) -> Variant? {
  Variant {
    text,
    holders: try holders_named(sigla, witnesses),
    standing: try Standing.from_name(kind),
  }
}

fn holders_named(sigla: [Text], witnesses: [Witness]) -> List<Int>? {
  claim every named: List<Int> {
    if are_lettered(witnesses) and names(sigla, named, witnesses) { result == named }
  }

  var holders = List<Int>()
  for siglum in sigla {
    holders.push(try witnesses.find_where(it => it.siglum == siglum))
  }

  holders
}

fn add_notes(edit entries: List<Entry>, notes: [Note]) {
  claim entries.size == (old entries).size
  claim every i, was in old entries {
    entries[i].breaks == was.breaks
      and entries[i].before == was.before
      and entries[i].is_lost == was.is_lost
      and entries[i].printed == was.printed
      and entries[i].variants == was.variants + variants_at(notes, i)
      and entries[i].remark == (remarks_at(notes, i).last() else was.remark)
  }

  for note in notes {
    match note {
      :variant(index, variant) => entries[index].variants.push(variant)
      :remark(index, text) => entries[index].remark = text
    }
  }
}
