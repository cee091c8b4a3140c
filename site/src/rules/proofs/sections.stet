// Why each part of a file is found where it was written.
part of sections

spec fn after_title(sections: Sections) -> [u8] {
  json.quoted(sections.title) + "\n" + "\nCOPIES\n" + after_copies(sections)
}

spec fn after_copies(sections: Sections) -> [u8] {
  rows(sections.copies) + "\nTEXT\n" + after_text(sections)
}

spec fn after_text(sections: Sections) -> [u8] {
  sections.text + "\n\nNOTES\n" + rows(sections.notes) + "\nEND\n"
}

proof fn layout_has_no_return(sections: Sections) {
  require are_plain(sections)
  claim not layout(sections).has('\r')
}

spec fn has_headings(file: Str, sections: Sections) -> Bool {
  file.cut_text("\nTITLE\n") is (_, some(from_title))
    and from_title.cut_text("\nCOPIES\n") is (title, some(from_copies))
    and from_copies.cut_text("\nTEXT\n") is (copies, some(from_text))
    and from_text.cut_last_text("\n\nNOTES\n") is (text, some(from_notes))
    and title == json.quoted(sections.title) + "\n"
    and copies == rows(sections.copies)
    and text == sections.text
    and from_notes.trim_end().strip_suffix("END") == some(rows(sections.notes) + "\n")
}

proof fn headings_are_found(file: Str, sections: Sections) {
  require are_plain(sections), file == layout(sections)
  claim has_headings(file, sections)

  title_is_found(file, sections)
  from_title = file.cut_text("\nTITLE\n").1 else ""
  copies_are_found(from_title, sections)
  from_copies = from_title.cut_text("\nCOPIES\n").1 else ""
  text_is_found(from_copies, sections)
  from_text = from_copies.cut_text("\nTEXT\n").1 else ""
  notes_are_found(from_text, sections)
  end_is_found(from_text.cut_last_text("\n\nNOTES\n").1 else "", rows(sections.notes))
}

proof fn title_is_found(file: Str, sections: Sections) {
  require file == layout(sections)
  claim file.cut_text("\nTITLE\n").1 == some(after_title(sections))

  cuts_at(file, preface, "\nTITLE\n", after_title(sections))
}

proof fn copies_are_found(rest: Str, sections: Sections) {
  require rest == after_title(sections)
  claim rest.cut_text("\nCOPIES\n").0 == json.quoted(sections.title) + "\n"
  claim rest.cut_text("\nCOPIES\n").1 == some(after_copies(sections))
}

proof fn text_is_found(rest: Str, sections: Sections) {
  require are_plain(sections), rest == after_copies(sections)
  claim rest.cut_text("\nTEXT\n").0 == rows(sections.copies)
  claim rest.cut_text("\nTEXT\n").1 == some(after_text(sections))

  no_row_is_a_heading(sections.copies, "\nTEXT\n" + after_text(sections))
  cuts_at(rest, rows(sections.copies), "\nTEXT\n", after_text(sections))
}

proof fn notes_are_found(rest: Str, sections: Sections) {
  require are_plain(sections), rest == after_text(sections)
  claim rest.cut_last_text("\n\nNOTES\n").0 == sections.text
  claim rest.cut_last_text("\n\nNOTES\n").1 == some(rows(sections.notes) + "\nEND\n")

  no_row_is_a_heading(sections.notes, "\nEND\n")
  at = sections.text.size
  prove appears_at(rest, "\n\nNOTES\n", at)

  // The text may have this heading in it too, but the real one is the last.
  prove every j in at + 1..=rest.size { not appears_at(rest, "\n\nNOTES\n", j) }
}

proof fn end_is_found(rest: Str, notes: [u8]) {
  require rest == notes + "\nEND\n"
  claim rest.trim_end().strip_suffix("END") == some(notes + "\n")
}

proof fn no_row_is_a_heading(lines: [Line], more: [u8]) {
  require every line in lines { is_plain(line) }
  require more.size >= 2, more[0] == '\n'
  decreases lines.size
  claim every at in 0..=rows(lines).size {
    if at == 0 or rows(lines)[at - 1] == '\n' { not has_capitals_at(rows(lines) + more, at) }
  }

  if lines.size > 0 {
    no_row_is_a_heading(lines[1..], more)
    prove rows(lines) == row(lines[0]) + "\n" + rows(lines[1..])
    row_is_one_line(lines[0])
  }
}

spec fn has_capitals_at(bytes: [u8], at: Int) -> Bool {
  0 <= at < bytes.size - 1 and 'A' <= bytes[at] <= 'Z' and 'A' <= bytes[at + 1] <= 'Z'
}

proof fn row_is_one_line(line: Line) {
  require is_plain(line)
  claim row(line).size >= 2 and not row(line).has('\n')
  claim '0' <= row(line)[0] <= 'z' and not has_capitals_at(row(line), 0)

  prove spaced(line.words) == line.words[0].bytes + " " + spaced(line.words[1..])
}

// A blank line may follow them.
spec fn are_rows(section: [u8], lines: [Line]) -> Bool {
  (every line in lines { is_plain(line) })
    and (section == rows(lines) or section == rows(lines) + "\n")
}

spec fn starts_with_row(rest: Str, lines: [Line]) -> Bool {
  rest.cut('\n') is (first, some(more))
    and lines.size > 0
    and first == row(lines[0])
    and not first.is_blank()
    and are_rows(more, lines[1..])
}

proof fn first_row_is_cut(rest: Str, lines: [Line]) {
  require lines.size > 0, are_rows(rest, lines)
  claim starts_with_row(rest, lines)

  more = rest.bytes[rows(lines).size..]
  row_is_one_line(lines[0])
  prove rows(lines) == row(lines[0]) + "\n" + rows(lines[1..])
  cut_join(row(lines[0]), '\n', rows(lines[1..]) + more)
}

proof fn words_are_found(words: [Text]) {
  require every word in words { is_word(word) }
  decreases words.size
  claim spaced(words).word_list() == words.map(word => word.bytes)
  claim (" " + spaced(words)).word_list() == words.map(word => word.bytes)

  if words.size > 0 {
    words_are_found(words[1..])
    all = spaced(words)
    prove all == words[0].bytes + " " + spaced(words[1..])
  }
}

pub proof fn cuts_at(whole: Str, before: [u8], mark: Str, after: [u8]) {
  require mark.size > 0, whole == before + mark + after
  require every at in 0..before.size { not appears_at(whole, mark, at) }
  claim whole.cut_text(mark).0 == before and whole.cut_text(mark).1 == some(after)

  utf8_match(whole, mark, before.size)
}
