// The layout of an edition's file. It has four sections under headings. One is running text, and
// the others are lines, each of some words and then a text in quotes.
import json

part proofs/sections

const heading = "An edition made with Choose Among the Readings"

const explanation = """
  In the text, ⟦7 x⟧ prints x at place 7, and ⟦7?⟧ is a place that's still open.
  To rebuild a copy, put in each reading that the notes give for it.
  """

const preface = "{heading}\n{explanation}\n"

pub data Sections { title: Text, copies: List<Line>, text: Text, notes: List<Line> }

pub data Line { words: List<Text>, text: Text }

pub data Damaged { reason: Text }

pub fn is_edition_file(file: Str) -> Bool { file.trim_prefix("\u{feff}").starts_with(heading) }

pub spec fn layout(sections: Sections) -> [u8] {
  opaque
  preface
    + "\nTITLE\n"
    + json.quoted(sections.title)
    + "\n"
    + "\nCOPIES\n"
    + rows(sections.copies)
    + "\nTEXT\n"
    + sections.text
    + "\n\nNOTES\n"
    + rows(sections.notes)
    + "\nEND\n"
}

spec fn rows(lines: [Line]) -> [u8] { lines.flat_map(line => row(line) + "\n") }

spec fn row(line: Line) -> [u8] { spaced(line.words) + json.quoted(line.text) }

spec fn spaced(words: [Text]) -> [u8] { words.flat_map(word => word.bytes + " ") }

// Nothing in these sections can be mistaken for the layout around it.
pub spec fn are_plain(sections: Sections) -> Bool {
  not sections.text.has('\r')
    and (every line in sections.copies { is_plain(line) })
    and every line in sections.notes { is_plain(line) }
}

// A line begins with a copy's letter or a number, so it's never taken for a heading.
pub spec fn is_plain(line: Line) -> Bool {
  line.words.size >= 1
    and (every word in line.words { is_word(word) })
    and (line.words[0].size == 1 or line.words[0][0] is '0'..='9')
}

pub spec fn is_word(word: [u8]) -> Bool {
  word.size >= 1 and every byte in word { '0' <= byte <= 'z' }
}

pub fn Sections.write(self) -> Text {
  claim result == layout(self) and is_edition_file(result)

  "{preface}\nTITLE\n{json.quote(@title)}\n"
    + "\nCOPIES\n{write_lines(@copies)}"
    + "\nTEXT\n{@text}"
    + "\n\nNOTES\n{write_lines(@notes)}"
    + "\nEND\n"
}

fn write_lines(lines: [Line]) -> Text {
  claim result == rows(lines)

  var written = ""
  for line in lines { written.add("{line.write()}\n") }

  written
}

fn Line.write(self) -> Text {
  claim result == row(self)

  var written = ""
  for word in @words { written.add("{word} ") }

  written + json.quote(@text)
}

pub fn Sections.read(file: Str) -> Sections {
  claim every sections: Sections {
    if are_plain(sections) and file == layout(sections) { succeeds and result == sections }
  }

  // A copy's own carriage returns are escaped, so any here were added on the way.
  plain = file.replace("\r", "")
  prove every sections: Sections {
    if are_plain(sections) and file == layout(sections) { plain == layout(sections) }
  } by {
    layout_has_no_return(sections)
  }

  (title, copies, text, notes) = cut_at_headings(plain)
  Sections {
    title: unquoted(title.trim()),
    copies: read_lines(copies),
    text,
    notes: read_lines(notes),
  }
}

fn cut_at_headings(file: Str) -> (Str, Str, Str, Str) {
  claim every sections: Sections {
    if are_plain(sections) and file == layout(sections) {
      succeeds
        and result.0 == json.quoted(sections.title) + "\n"
        and result.1 == rows(sections.copies)
        and result.2 == sections.text
        and result.3 == rows(sections.notes) + "\n"
    }
  }

  prove every sections: Sections {
    if are_plain(sections) and file == layout(sections) { has_headings(file, sections) }
  } by {
    headings_are_found(file, sections)
  }

  (_, some(from_title)) = file.cut_text("\nTITLE\n") else fail missing("title")
  (title, some(from_copies)) = from_title.cut_text("\nCOPIES\n") else fail missing("list of copies")
  (copies, some(from_text)) = from_copies.cut_text("\nTEXT\n") else fail missing("text")
  (text, some(from_notes)) = from_text.cut_last_text("\n\nNOTES\n") else fail missing("notes")
  (title, copies, text, from_notes.trim_end().strip_suffix("END") else fail missing("last line"))
}

fn read_lines(section: Str) -> List<Line> {
  claim every lines: List<Line> {
    if are_rows(section, lines) { succeeds and result == lines }
  }

  var found = List<Line>(), rest = section
  while not rest.is_empty() {
    invariant every lines: List<Line> {
      if are_rows(section, lines) {
        found.is_prefix_of(lines) and are_rows(rest, lines[found.size..])
      }
    }

    prove every lines: List<Line> {
      if are_rows(section, lines) and found.size < lines.size {
        starts_with_row(rest, lines[found.size..])
      }
    } by {
      first_row_is_cut(rest, lines[found.size..])
    }

    (first, more) = rest.cut('\n')
    if not first.is_blank() { found.push(read_line(first)) }
    rest = more else ""
  }

  found
}

fn read_line(written: Str) -> Line {
  claim every line: Line {
    if is_plain(line) and written == row(line) { succeeds and result == line }
  }

  prove every line: Line {
    if is_plain(line) {
      spaced(line.words).word_list() == line.words.map(word => word.bytes)
    }
  } by {
    words_are_found(line.words)
  }

  quote = written.bytes.find('"') else fail unreadable(written)
  Line {
    words: written[..quote].words().list().map(word => word.text()),
    text: unquoted(written[quote..]),
  }
}

fn unquoted(written: Str) -> Text {
  claim every text: Text {
    if written == json.quoted(text) { succeeds and result == text }
  }

  prove every text: Text { json.means(json.quoted(text), text) } by {
    json.quote_round_trip([], text, [])
  }

  json.try_decode<Text>(written) else fail unreadable(written)
}

pub fn missing(part: Str) -> Damaged { Damaged { reason: "It has no {part}." } }

pub fn Line.unreadable(self) -> Damaged { unreadable(@write()) }

fn unreadable(line: Str) -> Damaged {
  Damaged { reason: "This line can't be read: {line.first_chars(60)}" }
}
