// An edition as a plain text file, for people to read and for the page to open again. The file has
// the edited text and its notes, and no copy is in it whole.
import json
import ./edition { Edition, Entry, Variant }
import ./escapes { escaped, unescaped }
import ./place { Standing }
import ./work { Witness, is_siglum, sigla }

const heading = "An edition made with Choose Among the Readings"

const explanation = """
  In the text, ⟦7 x⟧ prints x at place 7, and ⟦7?⟧ is a place that's still open.
  To rebuild a copy, put in each reading that the notes give for it.
  """

pub data Damaged { reason: Text }

pub fn is_edition_file(file: Str) -> Bool { file.trim_prefix("\u{feff}").starts_with(heading) }

pub fn write(edition: Edition) -> Text {
  var file = "{heading}\n{explanation}\n\nTITLE\n{json.quote(edition.title)}\n\nCOPIES\n"
  for witness in edition.witnesses { file.add("{witness.siglum} {json.quote(witness.name)}\n") }

  file.add("\nTEXT\n")
  for i, entry in edition.entries {
    lemma = if entry.printed is some(printed) { " {escaped(printed)}" } else { "?" }
    file.add("{escaped(entry.before)}⟦{i + 1}{lemma}⟧")
  }

  file.add("{escaped(edition.ending)}\n\nNOTES\n")
  for i, entry in edition.entries {
    for variant in entry.variants {
      holders = sigla(edition.witnesses, variant.holders)
      file.add("{i + 1} {variant.standing.name} in {holders} {json.quote(variant.text)}\n")
    }

    if not entry.remark.is_empty() { file.add("{i + 1} remark {json.quote(entry.remark)}\n") }
  }

  file + "\nEND\n"
}

pub fn read(file: Str) -> Edition {
  // A copy's own carriage returns are escaped, so any here were added on the way.
  plain = file.replace("\r", "")
  (_, some(from_title)) = plain.cut_text("\nTITLE\n") else fail missing("title")
  (title, some(from_copies)) = from_title.cut_text("\nCOPIES\n") else fail missing("list of copies")
  (copies, some(from_text)) = from_copies.cut_text("\nTEXT\n") else fail missing("text")
  (text, some(from_notes)) = from_text.cut_last_text("\n\nNOTES\n") else fail missing("notes")
  notes = from_notes.trim_end().strip_suffix("END") else fail missing("last line")

  var edition = Edition {
    title: fields(title).1,
    witnesses: read_witnesses(copies),
    entries: [],
    ending: "",
  }

  read_text(edit edition, text)
  for line in notes.lines() {
    if not line.is_blank() { read_note(edit edition, line) }
  }

  edition
}

fn read_witnesses(section: Str) -> List<Witness> {
  var witnesses = List<Witness>()
  for line in section.lines() {
    ([siglum], name) = fields(line) else fail unreadable(line)
    if not is_siglum(siglum) or witnesses.any(it => it.siglum == siglum) { fail unreadable(line) }
    witnesses.push(Witness { siglum, name })
  }

  witnesses
}

fn read_text(edit edition: Edition, text: Str) {
  var rest = text
  while rest.cut_text("⟦") is (before, some(from_mark)) {
    number = edition.entries.size + 1
    (mark, some(after)) = from_mark.cut_text("⟧") else fail missing("mark for place {number}")
    var entry = Entry { before: unescaped(before), printed: none, variants: [], remark: "" }
    if mark != "{number}?" {
      entry.printed =
        unescaped(mark.strip_prefix("{number} ") else fail missing("mark for place {number}"))
    }

    edition.entries.push(entry)
    rest = after
  }

  edition.ending = unescaped(rest)
}

fn read_note(edit edition: Edition, line: Str) {
  (words, text) = fields(line)
  number = words.first()?.to_int() else fail unreadable(line)
  if not (1 <= number <= edition.entries.size) { fail unreadable(line) }
  match words[1..] {
    ["remark"] => edition.entries[number - 1].remark = text
    [kind, "in", _, ..] => {
      standing = Standing.from_name(kind) else fail unreadable(line)
      holders = words[3..].map(siglum => {
        edition.witnesses.find_where(it => it.siglum == siglum) else fail unreadable(line)
      })

      edition.entries[number - 1].variants.push(Variant { text, holders, standing })
    }
    else => fail unreadable(line)
  }
}

// Reads a line that has some words and then a text in quotes.
fn fields(line: Str) -> (List<Str>, Text) {
  quote = line.bytes.find('"') else fail unreadable(line)
  text = json.try_decode<Text>(line[quote..]) else fail unreadable(line)
  (line[..quote].words().list(), text)
}

fn missing(part: Str) -> Damaged { Damaged { reason: "It has no {part}." } }

fn unreadable(line: Str) -> Damaged {
  Damaged { reason: "This line can't be read: {line.first_chars(60)}" }
}
