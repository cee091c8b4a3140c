fn pieces(text: Str) -> List<Text> { syllables(text).map(syllable => syllable.text) }

test "a Tibetan syllable keeps the marks that follow it" {
  expect pieces("གཟུགས་སྟོང་པའོ། །སྟོང་") == ["གཟུགས་", "སྟོང་", "པའོ། །", "སྟོང་"]
}

test "the marks that open a text are a piece with no letters" {
  expect syllables("༄༅། །འདི་")
    == [Syllable { text: "༄༅། །", letters: "" }, Syllable { text: "འདི་", letters: "འདི" }]
}

test "a visarga ends a syllable" { expect pieces("ན་མཿས་") == ["ན་", "མཿ", "ས་"] }

test "Wylie is cut at its spaces and shads" {
  expect pieces("'di g.yag pad+ma/_/de") == ["'di ", "g.yag ", "pad+ma/_/", "de"]
  expect wording("It ends. So-so.") == "It ends So-so"
}

test "a wording leaves out spacing, punctuation and the keyboard's encoding" {
  expect wording("༄༅། །མ་ཡིན།\n") == wording("མ་ཡིན་")
  expect wording("\u{f52}\u{f72}") == wording("\u{f51}\u{fb7}\u{f72}")
  expect wording("pa’i") == wording("pa'i")
  expect wording("ma yin") != wording("mayin")
  expect wording(" / ") == ""
}

test "the syllables add up to the text" (text: Text) {
  expect pieces(text).join("") == text
  expect pieces(text).all(piece => not piece.is_empty())
}
