test "brackets, backslashes and carriage returns are escaped, and nothing else is" {
  expect escaped("\u{f43}⟦1\\r⟧\r\n⟨[") == "\u{f43}" + `\[1\\r\]\r` + "\n⟨["
}

test "a backslash that someone typed into the file is kept" {
  expect unescaped(`\ཀ\\\[\`) == `\ཀ\⟦\`
}

test "any text comes back, without a panic" (text: Text) {
  expect unescaped(escaped(text)) == text
  expect unescaped(text).size <= 2 * text.size
}
