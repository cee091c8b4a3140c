// What each section says about an edition, and why nothing else can be read from it.
part of edition_file

spec fn describes(sections: Sections, edition: Edition) -> Bool {
  sections.title == edition.title
    and lists_copies(sections.copies, edition.witnesses)
    and sections.text == text_from(edition, 0)
    and lists_notes(sections.notes, notes_from(edition.entries, 0), edition.witnesses)
}

spec fn lists_copies(lines: [Line], witnesses: [Witness]) -> Bool {
  lines.size == witnesses.size and every i, line in lines {
    line.words == [witnesses[i].siglum] and line.text == witnesses[i].name
  }
}

// ## The text

// The text from an entry on.
spec fn text_from(edition: Edition, index: Int) -> [u8] {
  decreases edition.entries.size - index

  entry = edition.entries.get(index) else return with_escapes(edition.ending)
  with_escapes(entry.before)
    + "⟦"
    + mark_of(entry.printed, index + 1)
    + "⟧"
    + text_from(edition, index + 1)
}

spec fn mark_of(printed: Text?, number: Int) -> [u8] {
  signed_decimal(number) + if printed is some(text) { " " + with_escapes(text) } else { "?".bytes }
}

spec fn is_bare(entry: Entry, full: Entry) -> Bool {
  entry.before == full.before
    and entry.printed == full.printed
    and entry.variants.is_empty()
    and entry.remark == ""
}

spec fn has_no_bracket(bytes: [u8]) -> Bool {
  every at in 0..bytes.size { not is_bracket_at(bytes, at) }
}

proof fn mark_is_plain(printed: Text?, number: Int) {
  require number >= 1
  claim has_no_bracket(mark_of(printed, number)) and not mark_of(printed, number).has('\r')

  escapes_leave_no_mark(printed else "")
}

proof fn text_has_no_return(edition: Edition, index: Int) {
  require index >= 0
  decreases edition.entries.size - index
  claim not text_from(edition, index).has('\r')

  if edition.entries.get(index) is some(entry) {
    escapes_leave_no_mark(entry.before)
    mark_is_plain(entry.printed, index + 1)
    text_has_no_return(edition, index + 1)
  } else {
    escapes_leave_no_mark(edition.ending)
  }
}

spec fn starts_with_entry(rest: Str, edition: Edition, index: Int) -> Bool {
  edition.entries.get(index) is some(entry)
    and rest.cut_text("⟦") is (before, some(from_mark))
    and from_mark.cut_text("⟧") is (mark, some(after))
    and before == with_escapes(entry.before)
    and mark == mark_of(entry.printed, index + 1)
    and after == text_from(edition, index + 1)
}

proof fn next_mark_is_found(rest: Str, edition: Edition, index: Int) {
  require 0 <= index <= edition.entries.size, rest == text_from(edition, index)
  claim if index < edition.entries.size {
    starts_with_entry(rest, edition, index)
  } else {
    rest.cut_text("⟦").1 is none
  }

  if edition.entries.get(index) is some(entry) {
    mark = mark_of(entry.printed, index + 1)
    escapes_leave_no_mark(entry.before)
    cuts_at(rest, with_escapes(entry.before), "⟦", mark + "⟧" + text_from(edition, index + 1))
    mark_is_plain(entry.printed, index + 1)
    cuts_at(rest.cut_text("⟦").1 else "", mark, "⟧", text_from(edition, index + 1))
  } else {
    escapes_leave_no_mark(edition.ending)
  }
}

// ## The notes

// The notes on the entries from this one on.
spec fn notes_from(entries: [Entry], index: Int) -> [Note] {
  require entries.size <= Size.max_items()
  decreases entries.size - index

  entry = entries.get(index) else return []
  notes_on(entry, index) + notes_from(entries, index + 1)
}

spec fn notes_on(entry: Entry, index: Size) -> [Note] {
  entry.variants.map(variant => Note.variant(index, variant))
    + if entry.remark == "" { [] } else { [Note.remark(index, entry.remark)] }
}

spec fn lists_notes(lines: [Line], notes: [Note], witnesses: [Witness]) -> Bool {
  lines.size == notes.size and every i, line in lines { states(line, notes[i], witnesses) }
}

spec fn states(line: Line, note: Note, witnesses: [Witness]) -> Bool {
  match note {
    :remark(index, text) => line.text == text
      and line.words.size == 2
      and line.words[0] == signed_decimal(index + 1)
      and line.words[1] == "remark"
    :variant(index, variant) => line.text == variant.text
      and line.words.size >= 4
      and line.words[0] == signed_decimal(index + 1)
      and line.words[1] == variant.standing.name
      and if variant.joined_with is some(first) {
        line.words.size >= 8
          and line.words[2] == "and"
          and line.words[3] == "joined"
          and line.words[4] == "with"
          and witnesses.get(first)?.siglum == line.words[5]
          and line.words[6] == "in"
          and names(line.words[7..], variant.holders, witnesses)
      } else {
        line.words[2] == "in" and names(line.words[3..], variant.holders, witnesses)
      }
  }
}

spec fn names(sigla: [Text], holders: [Int], witnesses: [Witness]) -> Bool {
  sigla.size == holders.size
    and every i, holder in holders { witnesses.get(holder)?.siglum == sigla[i] }
}

spec fn index_of(note: Note) -> Int {
  match note {
    :variant(index, _) | :remark(index, _) => index
  }
}

spec fn has_holders(note: Note) -> Bool {
  if note is :variant(_, variant) { variant.holders.size >= 1 } else { true }
}

spec fn variants_at(notes: [Note], index: Int) -> [Variant] {
  notes.flat_map(note => if note is :variant(at, variant) and at == index { [variant] } else { [] })
}

spec fn remarks_at(notes: [Note], index: Int) -> [Text] {
  notes.flat_map(note => if note is :remark(at, text) and at == index { [text] } else { [] })
}

spec fn are_notes_on(notes: [Note], entries: [Entry]) -> Bool {
  (every note in notes { index_of(note) < entries.size and has_holders(note) })
    and every i, entry in entries {
      variants_at(notes, i) == entry.variants
        and (remarks_at(notes, i).last() else "") == entry.remark
    }
}

proof fn notes_are_complete(entries: [Entry]) {
  require entries.size <= Size.max_items(), names_holders(entries)
  claim are_notes_on(notes_from(entries, 0), entries)

  notes = notes_from(entries, 0)
  notes_are_in_range(entries, 0)
  prove every i, entry in entries {
    variants_at(notes, i) == entry.variants
      and (remarks_at(notes, i).last() else "") == entry.remark
  } by {
    notes_go_home(entries, 0, i)
  }
}

proof fn notes_are_in_range(entries: [Entry], from: Int) {
  require entries.size <= Size.max_items(), from >= 0, names_holders(entries)
  decreases entries.size - from
  claim every note in notes_from(entries, from) {
    index_of(note) < entries.size and has_holders(note)
  }

  if from < entries.size { notes_are_in_range(entries, from + 1) }
}

proof fn notes_go_home(entries: [Entry], from: Int, index: Int) {
  require entries.size <= Size.max_items(), from >= 0, 0 <= index < entries.size
  decreases entries.size - from
  claim variants_at(notes_from(entries, from), index)
    == if from <= index { entries[index].variants } else { [] }
  claim remarks_at(notes_from(entries, from), index)
    == if from <= index and entries[index].remark != "" { [entries[index].remark] } else { [] }

  if from < entries.size {
    notes_go_home(entries, from + 1, index)
    variants_go_home(entries[from].variants, from, index)
  }
}

proof fn variants_go_home(variants: [Variant], at: Size, index: Int) {
  decreases variants.size
  claim variants_at(variants.map(variant => Note.variant(at, variant)), index)
    == if at == index { variants } else { [] }
  claim remarks_at(variants.map(variant => Note.variant(at, variant)), index).is_empty()

  if variants.size > 0 { variants_go_home(variants[1..], at, index) }
}
