test with_line_endings_of {
  "", "ka\nkha\n"                          => "ka\nkha\n"
  "ka\r\nkha", "ki\nkha\nga\n"             => "ki\r\nkha\r\nga\r\n"
  "ka\rkha\r", "ga\nka\nkha\n"             => "ga\rka\rkha\r"
  "ka\r\nkha\nga\rnga", "ka\nkhi\nga\nnga" => "ka\r\nkhi\nga\rnga"
  "ka\r\nkha\nga\rnga", "ka\nga\nnga"      => "ka\r\nga\rnga"
  "ka\rkha\n\nga", "ka\n\nga"              => "ka\r\rga"
  "ka\r\nkha\n", "ka\r\nkha\n"             => "ka\r\nkha\n"
}

type Piece = ka | kha | feed | carriage_return

fn joined(pieces: [Piece]) -> Text {
  pieces.map(piece => ["ཀ་", "ཁ་", "\n", "\r"][Int(piece)].text()).join("")
}

fn in_text_area(text: Str) -> Text { text.replace("\r\n", "\n").replace("\r", "\n") }

test "a text that wasn't touched comes back exactly" (pieces: List<Piece>) {
  original = joined(pieces)
  expect with_line_endings_of(original, in_text_area(original)) == original
}

test "nothing that was typed changes, but how its lines end" (
  before: List<Piece>,
  after: List<Piece>,
) {
  typed = in_text_area(joined(after))
  expect in_text_area(with_line_endings_of(joined(before), typed)) == typed
}

// Each line with its ending.
fn whole_lines(text: Str) -> List<Text> {
  var lines: List<Text> = [""]
  for at, c in text.char_list() {
    lines[lines.size - 1].push_char(c)
    if c == '\n' or (c == '\r' and text.char_list().get(at + 1) != '\n') { lines.push("") }
  }

  lines
}

fn count_alike(ours: [Text], theirs: [Text]) -> Int {
  var count = 0
  while ours.get(count) is some(line) and theirs.get(count) == line { count += 1 }

  count
}

test "the lines before the first change and after the last keep their endings" (
  before: List<Piece>,
  removed: List<Piece>,
  added: List<Piece>,
  after: List<Piece>,
) {
  original = joined(before + removed + after)
  typed = in_text_area(joined(before + added + after))
  (was, now) = (whole_lines(original), whole_lines(with_line_endings_of(original, typed)))
  (shown, lines) = (whole_lines(in_text_area(original)), whole_lines(typed))
  head = count_alike(shown, lines)
  tail = count_alike(shown[head..].reversed(), lines[head..].reversed())
  kept = was.last_items(tail)
  expect now[..head] == was[..head]

  // If a removal brings a line feed up against a carriage return, the two can't both stay.
  is_clash =
    head + tail == lines.size and was[..head].join("").ends_with("\r") and kept.first() == "\n"
  expect is_clash or now.last_items(tail) == kept
}
