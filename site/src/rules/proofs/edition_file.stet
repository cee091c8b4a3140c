// What each section says about an edition, and why nothing else can be read from it.
part of edition_file

spec fn describes(sections: Sections, edition: Edition) -> Bool {
  sections.title == edition.title
    and lists_copies(sections.copies, edition.witnesses)
    and is_body_of(sections.text, sections.notes, edition.witnesses, edition)
    and lists_notes(
      sections.notes[losses_from(edition, 0, 0).size..],
      notes_from(edition.entries, 0),
      edition.witnesses,
    )
}

spec fn lists_copies(lines: [Line], witnesses: [Witness]) -> Bool {
  lines.size == witnesses.size and every i, line in lines {
    line.words == [witnesses[i].siglum] and line.text == witnesses[i].name
  }
}

// ## The text

spec fn is_body_of(text: [u8], notes: [Line], witnesses: [Witness], edition: Edition) -> Bool {
  is_writable(edition)
    and witnesses == edition.witnesses
    and text == text_from(edition, 0, 0)
    and losses_from(edition, 0, 0).size <= notes.size
    and every i, loss in losses_from(edition, 0, 0) {
      notes[i].text == loss.mark
        and witnesses.get(loss.witness) is some(witness)
        and notes[i].words == loss_words(witness.siglum, loss.after)
    }
}

spec fn has_losses_in_step(edition: Edition) -> Bool {
  every index in 0..=edition.entries.size {
    lead_to(lost_at(edition, index - 1), edition.breaks_before(index), lost_at(edition, index))
      and every edge in edition.breaks_before(index) { 0 <= edge.witness < edition.witnesses.size }
  }
}

// No copy is lost before the text or after it.
pub spec fn lost_at(edition: Edition, index: Int) -> List<Bool> {
  if edition.entries.get(index) is some(entry) {
    entry.is_lost
  } else {
    none_lost(edition.witnesses.size)
  }
}

// The body has the edition's first entries, and the first of the breaks that come next.
spec fn has_read(body: Body, edition: Edition) -> Bool {
  body.entries.size <= edition.entries.size
    and (every i, entry in body.entries { is_bare(entry, edition.entries[i]) })
    and body.breaks.is_prefix_of(edition.breaks_before(body.entries.size))
    and body.loss_count <= losses_from(edition, 0, 0).size
    and losses_from(edition, 0, 0)[body.loss_count..]
      == losses_from(edition, body.entries.size, body.breaks.size)
}

// The text from one of the breaks before an entry on.
spec fn text_from(edition: Edition, index: Int, at: Int) -> [u8] {
  decreases (edition.entries.size - index, edition.breaks_before(index).size - at)

  if edition.breaks_before(index).get(at) is some(edge) {
    return with_escapes(edge.before)
      + "⟦"
      + edge_mark(edge, edition.witnesses)
      + "⟧"
      + text_from(edition, index, at + 1)
  }

  entry = edition.entries.get(index) else return with_escapes(edition.ending)
  with_escapes(entry.before)
    + "⟦"
    + mark_of(entry.printed, index + 1)
    + "⟧"
    + text_from(edition, index + 1, 0)
}

spec fn edge_mark(edge: Break, witnesses: [Witness]) -> [u8] {
  (witnesses.get(edge.witness)?.siglum else "").bytes + edge_words(edge.mark is none).bytes
}

// The losses that begin there or later.
spec fn losses_from(edition: Edition, index: Int, at: Int) -> [LossStart] {
  decreases (edition.entries.size - index, edition.breaks_before(index).size - at)

  if not (0 <= index <= edition.entries.size) { return [] }
  edge = edition.breaks_before(index).get(at) else return losses_from(edition, index + 1, 0)
  (if edge.mark is some(mark) {
    [LossStart { after: index, witness: edge.witness, mark }]
  } else {
    []
  }) + losses_from(edition, index, at + 1)
}

spec fn mark_of(printed: Text?, number: Int) -> [u8] {
  signed_decimal(number) + if printed is some(text) { " " + with_escapes(text) } else { "?".bytes }
}

spec fn is_bare(entry: Entry, full: Entry) -> Bool {
  entry.breaks == full.breaks
    and entry.before == full.before
    and entry.is_lost == full.is_lost
    and entry.printed == full.printed
    and entry.variants.is_empty()
    and entry.remark == ""
}

spec fn has_no_bracket(bytes: [u8]) -> Bool {
  every at in 0..bytes.size { not is_bracket_at(bytes, at) }
}

proof fn mark_is_plain(printed: Text?, number: Int) {
  require number >= 1
  claim has_no_bracket(mark_of(printed, number)) and not mark_of(printed, number).has('\r')

  escapes_leave_no_mark(printed else "")
}

proof fn text_has_no_return(edition: Edition, index: Int, at: Int) {
  require index >= 0, are_lettered(edition.witnesses)
  decreases (edition.entries.size - index, edition.breaks_before(index).size - at)
  claim not text_from(edition, index, at).has('\r')

  if edition.breaks_before(index).get(at) is some(edge) {
    escapes_leave_no_mark(edge.before)
    text_has_no_return(edition, index, at + 1)
  } else if edition.entries.get(index) is some(entry) {
    escapes_leave_no_mark(entry.before)
    mark_is_plain(entry.printed, index + 1)
    text_has_no_return(edition, index + 1, 0)
  } else {
    escapes_leave_no_mark(edition.ending)
  }
}

spec fn starts_with_mark(rest: Str, shared: Text, inside: [u8], more: [u8]) -> Bool {
  rest.cut_text("⟦") is (before, some(from_mark))
    and from_mark.cut_text("⟧") is (mark, some(after))
    and before == with_escapes(shared)
    and mark == inside
    and after == more
}

spec fn starts_with_next(rest: Str, edition: Edition, index: Int, at: Int) -> Bool {
  if edition.breaks_before(index).get(at) is some(edge) {
    starts_with_mark(
      rest,
      edge.before,
      edge_mark(edge, edition.witnesses),
      text_from(edition, index, at + 1),
    )
  } else if edition.entries.get(index) is some(entry) {
    starts_with_mark(
      rest,
      entry.before,
      mark_of(entry.printed, index + 1),
      text_from(edition, index + 1, 0),
    )
  } else {
    rest.cut_text("⟦").1 is none
  }
}

proof fn mark_is_found(rest: Str, shared: Text, mark: [u8], more: [u8]) {
  require has_no_bracket(mark), rest == with_escapes(shared) + "⟦" + mark + "⟧" + more
  claim starts_with_mark(rest, shared, mark, more)

  escapes_leave_no_mark(shared)
  cuts_at(rest, with_escapes(shared), "⟦", mark + "⟧" + more)
  cuts_at(rest.cut_text("⟦").1 else "", mark, "⟧", more)
}

proof fn next_mark_is_found(rest: Str, edition: Edition, index: Int, at: Int) {
  require index >= 0, are_lettered(edition.witnesses), rest == text_from(edition, index, at)
  claim starts_with_next(rest, edition, index, at)

  if edition.breaks_before(index).get(at) is some(edge) {
    mark_is_found(
      rest,
      edge.before,
      edge_mark(edge, edition.witnesses),
      text_from(edition, index, at + 1),
    )
  } else if edition.entries.get(index) is some(entry) {
    // A place's mark is found in the same way as a loss's.
    mark_is_plain(entry.printed, index + 1)
    mark_is_found(
      rest,
      entry.before,
      mark_of(entry.printed, index + 1),
      text_from(edition, index + 1, 0),
    )
  } else {
    escapes_leave_no_mark(edition.ending)
  }
}

// ## The notes

// The notes on the entries from this one on.
spec fn notes_from(entries: [Entry], index: Int) -> [Note] {
  require entries.size <= Size.max_items()
  decreases entries.size - index

  entry = entries.get(index) else return []
  notes_on(entry, index) + notes_from(entries, index + 1)
}

spec fn notes_on(entry: Entry, index: Size) -> [Note] {
  entry.variants.map(variant => Note.variant(index, variant))
    + if entry.remark == "" { [] } else { [Note.remark(index, entry.remark)] }
}

spec fn lists_notes(lines: [Line], notes: [Note], witnesses: [Witness]) -> Bool {
  lines.size == notes.size and every i, line in lines { states(line, notes[i], witnesses) }
}

spec fn states(line: Line, note: Note, witnesses: [Witness]) -> Bool {
  match note {
    :remark(index, text) => line.text == text
      and line.words.size == 2
      and line.words[0] == signed_decimal(index + 1)
      and line.words[1] == "remark"
    :variant(index, variant) => line.text == variant.text
      and line.words.size >= 4
      and line.words[0] == signed_decimal(index + 1)
      and line.words[1] == variant.standing.name
      and if variant.joined_with is some(first) {
        line.words.size >= 8
          and line.words[2] == "and"
          and line.words[3] == "joined"
          and line.words[4] == "with"
          and witnesses.get(first)?.siglum == line.words[5]
          and line.words[6] == "in"
          and names(line.words[7..], variant.holders, witnesses)
      } else {
        line.words[2] == "in" and names(line.words[3..], variant.holders, witnesses)
      }
  }
}

spec fn names(sigla: [Text], holders: [Int], witnesses: [Witness]) -> Bool {
  sigla.size == holders.size
    and every i, holder in holders { witnesses.get(holder)?.siglum == sigla[i] }
}

spec fn index_of(note: Note) -> Int {
  match note {
    :variant(index, _) | :remark(index, _) => index
  }
}

spec fn has_holders(note: Note) -> Bool {
  if note is :variant(_, variant) { variant.holders.size >= 1 } else { true }
}

spec fn variants_at(notes: [Note], index: Int) -> [Variant] {
  notes.flat_map(note => if note is :variant(at, variant) and at == index { [variant] } else { [] })
}

spec fn remarks_at(notes: [Note], index: Int) -> [Text] {
  notes.flat_map(note => if note is :remark(at, text) and at == index { [text] } else { [] })
}

spec fn are_notes_on(notes: [Note], entries: [Entry]) -> Bool {
  (every note in notes { index_of(note) < entries.size and has_holders(note) })
    and every i, entry in entries {
      variants_at(notes, i) == entry.variants
        and (remarks_at(notes, i).last() else "") == entry.remark
    }
}

proof fn notes_are_complete(entries: [Entry]) {
  require entries.size <= Size.max_items(), names_holders(entries)
  claim are_notes_on(notes_from(entries, 0), entries)

  notes = notes_from(entries, 0)
  notes_are_in_range(entries, 0)
  prove every i, entry in entries {
    variants_at(notes, i) == entry.variants
      and (remarks_at(notes, i).last() else "") == entry.remark
  } by {
    notes_go_home(entries, 0, i)
  }
}

proof fn notes_are_in_range(entries: [Entry], from: Int) {
  require entries.size <= Size.max_items(), from >= 0, names_holders(entries)
  decreases entries.size - from
  claim every note in notes_from(entries, from) {
    index_of(note) < entries.size and has_holders(note)
  }

  if from < entries.size { notes_are_in_range(entries, from + 1) }
}

proof fn notes_go_home(entries: [Entry], from: Int, index: Int) {
  require entries.size <= Size.max_items(), from >= 0, 0 <= index < entries.size
  decreases entries.size - from
  claim variants_at(notes_from(entries, from), index)
    == if from <= index { entries[index].variants } else { [] }
  claim remarks_at(notes_from(entries, from), index)
    == if from <= index and entries[index].remark != "" { [entries[index].remark] } else { [] }

  if from < entries.size {
    notes_go_home(entries, from + 1, index)
    variants_go_home(entries[from].variants, from, index)
  }
}

proof fn variants_go_home(variants: [Variant], at: Size, index: Int) {
  decreases variants.size
  claim variants_at(variants.map(variant => Note.variant(at, variant)), index)
    == if at == index { variants } else { [] }
  claim remarks_at(variants.map(variant => Note.variant(at, variant)), index).is_empty()

  if variants.size > 0 { variants_go_home(variants[1..], at, index) }
}
