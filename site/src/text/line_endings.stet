// A text area turns every line ending into a line feed. These put a copy's own endings back, so
// that one correction doesn't change every line.
import diff

const line_breaks = ascii_set("\r\n")

// `ending` is empty for the last line.
data Line { text: Text, ending: Text }

// A line that's unchanged ends as it did, and any other as the one that it replaces or follows.
pub fn with_line_endings_of(original: Str, typed: Str) -> Text {
  if typed.has('\r') { return typed }
  (known, lines) = (lines_of(original), lines_of(typed))
  var restored = List<Line>(), ending: Str = if known.size > 1 { known[0].ending } else { "\n" }
  (head, tail) = unchanged_ends(known, lines)
  for change in changes(known, lines, head, tail) {
    if change is :same(at, _) | :removed(at) and not known[at].ending.is_empty() {
      ending = known[at].ending
    }

    (:same(_, index) | :added(index)) = change else continue
    line = lines[index]

    // A line feed right after a carriage return would make one ending of the two. One of them has
    // to give way, and it's the earlier if that spares a line after the last change.
    var is_ambiguous = ending == "\n" and line.text.is_empty() and restored.last()?.ending == "\r"
    if is_ambiguous and index > head and index >= lines.size - tail {
      (restored[index - 1].ending, is_ambiguous) = ("\r\n", false)
    }

    restored.push(Line {
      text: line.text,
      ending: if line.ending.is_empty() { "" } else if is_ambiguous { "\r" } else { ending },
    })
  }

  restored.map(line => line.text + line.ending).join("")
}

// How many lines come before the first change, and how many after the last.
fn unchanged_ends(known: [Line], lines: [Line]) -> (Int, Int) {
  most = min(known.size, lines.size)
  var head = 0, tail = 0
  while head < most and known[head].text == lines[head].text { head += 1 }

  while head + tail < most
      and known[known.size - 1 - tail].text == lines[lines.size - 1 - tail].text {
    tail += 1
  }

  (head, tail)
}

// Only what's between those is compared, since a diff may pair a line with any other that's like
// it.
fn changes(known: [Line], lines: [Line], head: Int, tail: Int) -> List<diff.ItemChange> {
  (known_end, end) = (known.size - tail, lines.size - tail)
  between =
    diff.items(known[head..known_end].map(it => it.text), lines[head..end].map(it => it.text))
  List.filled_by(head, at => diff.ItemChange.same(at, at))
    + between.map(change => match change {
      :same(was, now) => diff.ItemChange.same(head + was, head + now)
      :removed(was) => :removed(head + was)
      :added(now) => :added(head + now)
    })
    + List.filled_by(tail, at => diff.ItemChange.same(known_end + at, end + at))
}

fn lines_of(text: Str) -> List<Line> {
  var lines = List<Line>(), rest = text
  while rest.bytes.find_in(line_breaks) is some(end) {
    next = end + (if rest[end..].starts_with("\r\n") { 2 } else { 1 })
    lines.push(Line { text: rest[..end], ending: rest[end..next] })
    rest = rest[next..]
  }

  lines.push(Line { text: rest, ending: "" })
  lines
}
