// A text area turns every line ending into a line feed. These put a copy's own endings back, so
// that one correction doesn't change every line.
import diff

const line_breaks = ascii_set("\r\n")

// `ending` is empty for the last line.
data Line { text: Text, ending: Text }

// A line that's unchanged ends as it did, and any other as the one that it replaces or follows.
pub fn with_line_endings_of(original: Str, typed: Str) -> Text {
  if typed.has('\r') { return typed }
  (known, lines) = (lines_of(original), lines_of(typed))
  var restored = List<Line>(), ending: Str = if known.size > 1 { known[0].ending } else { "\n" }
  for change in diff.items(known.map(line => line.text), lines.map(line => line.text)) {
    if change is :same(at, _) | :removed(at) and not known[at].ending.is_empty() {
      ending = known[at].ending
    }

    (:same(_, index) | :added(index)) = change else continue
    line = lines[index]

    // A line feed right after a carriage return would make one ending of the two.
    is_ambiguous = ending == "\n" and line.text.is_empty() and restored.last()?.ending == "\r"
    restored.push(Line {
      text: line.text,
      ending: if line.ending.is_empty() { "" } else if is_ambiguous { "\r" } else { ending },
    })
  }

  restored.map(line => line.text + line.ending).join("")
}

fn lines_of(text: Str) -> List<Line> {
  var lines = List<Line>(), rest = text
  while rest.bytes.find_in(line_breaks) is some(end) {
    next = end + (if rest[end..].starts_with("\r\n") { 2 } else { 1 })
    lines.push(Line { text: rest[..end], ending: rest[end..next] })
    rest = rest[next..]
  }

  lines.push(Line { text: rest, ending: "" })
  lines
}
