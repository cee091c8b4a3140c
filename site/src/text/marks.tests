fn pieces(text: Str) -> List<(Text, Text)> { cells_of(text).map(cell => (cell.text, cell.mark)) }

test "a mark takes the spacing and punctuation after it, in either form and either script" {
  expect pieces("ka/ [...]/ kha[…]") == [("ka/ ", "[...]/ "), ("kha", "[…]")]
  expect pieces("[...]། །ཀ་[…]་ཁ") == [("", "[...]། །"), ("ཀ་", "[…]་"), ("ཁ", "")]
  expect pieces("༄༅། [...]ཀ") == [("༄༅། ", "[...]"), ("ཀ", "")]
}

test "marks with no syllable between them are one loss" {
  expect pieces("ka […]\n[...] kha") == [("ka ", "[…]\n[...] "), ("kha", "")]
}

test "nothing else is a mark" {
  expect cells_of("ka ... [..] [....] [ ... ] … [kha] (...)").all(cell => not cell.ends_in_loss())
}

test "one mark stands for them all, with only the punctuation that they all have" {
  expect common_mark(["[…]/ "]) == "[…]/ " and common_mark(["[...]", "[…]"]) == "[...]"
  expect common_mark(["[...]/ ", "[…]\n"]) == "[...] "
  expect common_mark(["[…] [...] […]/", "[...]/"]) == "[…]/"
}
