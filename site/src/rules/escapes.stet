// In an edition's file, brackets mark the places and a carriage return means nothing. So a copy's
// own brackets and carriage returns are written with a backslash.

// Every other byte is written as it is.
pub spec fn with_escapes(text: [u8]) -> [u8] {
  decreases text.size

  if text.size == 0 { return [] }
  if text[0] == '\\' { return `\\` + with_escapes(text[1..]) }
  if text[0] == '\r' { return `\r` + with_escapes(text[1..]) }
  if text.starts_with("⟦") { return `\[` + with_escapes(text[3..]) }
  if text.starts_with("⟧") { return `\]` + with_escapes(text[3..]) }
  [text[0]] + with_escapes(text[1..])
}

pub fn escaped(text: Str) -> Text {
  claim result == with_escapes(text)

  var written = List<u8>(), rest = text.bytes
  while not rest.is_empty() {
    invariant written + with_escapes(rest) == with_escapes(text)

    if escape_at(rest) is some((code, size)) {
      written.extend(['\\', code])
      rest = rest[size..]
    } else {
      written.push(rest[0])
      rest = rest[1..]
    }
  }

  written.into_text() else panic("only whole characters are replaced")
}

// If the first character has to be escaped, gives its code and how many bytes it takes.
fn escape_at(rest: [u8]) -> (u8, Int)? {
  if rest[0] == '\\' { return ('\\', 1) }
  if rest[0] == '\r' { return ('r', 1) }
  if rest.starts_with("⟦") { return ('[', 3) }
  if rest.starts_with("⟧") { return (']', 3) }
  none
}

// A backslash that begins no escape is kept.
pub fn unescaped(written: Str) -> Text {
  claim every text: Text {
    if written == with_escapes(text) { result == text }
  }

  var found = List<u8>(), rest = written.bytes
  while not rest.is_empty() {
    invariant found + without_escapes(rest) == without_escapes(written)

    if rest is ['\\', code, ..] and meaning(code) is some(character) {
      found.extend(character)
      rest = rest[2..]
    } else {
      found.push(rest[0])
      rest = rest[1..]
    }
  }

  prove every text: Text { without_escapes(with_escapes(text)) == text } by {
    escapes_are_undone(text)
  }

  found.into_text() else panic("only whole characters are replaced")
}

table meaning(code: u8) -> Str? {
  '\\' => `\`
  'r'  => "\r"
  '['  => "⟦"
  ']'  => "⟧"
  else => none
}

spec fn without_escapes(written: [u8]) -> [u8] {
  decreases written.size

  if written.size == 0 { return [] }
  if written.size >= 2 and written[0] == '\\' and meaning(written[1]) is some(character) {
    return character + without_escapes(written[2..])
  }

  [written[0]] + without_escapes(written[1..])
}

proof fn escapes_are_undone(text: [u8]) {
  decreases text.size
  claim without_escapes(with_escapes(text)) == text

  if text.size >= 1 { escapes_are_undone(text[1..]) }
  if text.size >= 3 { escapes_are_undone(text[3..]) }
}

// No bracket begins in an escaped text, even if another comes right after it.
pub proof fn escapes_leave_no_mark(text: [u8]) {
  decreases text.size
  claim not with_escapes(text).has('\r')
  claim every at in 0..with_escapes(text).size { not is_bracket_at(with_escapes(text), at) }

  if text.size >= 1 { escapes_leave_no_mark(text[1..]) }
  if text.size >= 3 { escapes_leave_no_mark(text[3..]) }
}

pub spec fn is_bracket_at(bytes: [u8], at: Int) -> Bool {
  0 <= at <= bytes.size - 3
    and bytes[at] == 0xe2
    and bytes[at + 1] == 0x9f
    and 0xa6 <= bytes[at + 2] <= 0xa7
}
