test with_line_endings_of {
  "", "ka\nkha\n"                          => "ka\nkha\n"
  "ka\r\nkha", "ki\nkha\nga\n"             => "ki\r\nkha\r\nga\r\n"
  "ka\rkha\r", "ga\nka\nkha\n"             => "ga\rka\rkha\r"
  "ka\r\nkha\nga\rnga", "ka\nkhi\nga\nnga" => "ka\r\nkhi\nga\rnga"
  "ka\r\nkha\nga\rnga", "ka\nga\nnga"      => "ka\r\nga\rnga"
  "ka\rkha\n\nga", "ka\n\nga"              => "ka\r\rga"
  "ka\r\nkha\n", "ka\r\nkha\n"             => "ka\r\nkha\n"
}

type Piece = ka | kha | feed | carriage_return

fn joined(pieces: [Piece]) -> Text {
  pieces.map(piece => ["ཀ་", "ཁ་", "\n", "\r"][Int(piece)].text()).join("")
}

fn in_text_area(text: Str) -> Text { text.replace("\r\n", "\n").replace("\r", "\n") }

test "a text that wasn't touched comes back exactly" (pieces: List<Piece>) {
  original = joined(pieces)
  expect with_line_endings_of(original, in_text_area(original)) == original
}

test "nothing that was typed changes, but how its lines end" (
  before: List<Piece>,
  after: List<Piece>,
) {
  typed = in_text_area(joined(after))
  expect in_text_area(with_line_endings_of(joined(before), typed)) == typed
}
