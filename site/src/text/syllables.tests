fn pieces(text: Str) -> List<Text> { syllables(text).map(syllable => syllable.text) }

test "a Tibetan syllable keeps the marks that follow it" {
  expect pieces("གཟུགས་སྟོང་པའོ། །སྟོང་") == ["གཟུགས་", "སྟོང་", "པའོ། །", "སྟོང་"]
}

test "the marks that open a text are a piece with no letters" {
  expect syllables("༄༅། །འདི་")
    == [Syllable { text: "༄༅། །", letters: "" }, Syllable { text: "འདི་", letters: "འདི" }]
}

test "a visarga ends a syllable" { expect pieces("ན་མཿས་") == ["ན་", "མཿ", "ས་"] }

test "Wylie is cut at its spaces and shads" {
  expect pieces("'di g.yag pad+ma/_/de") == ["'di ", "g.yag ", "pad+ma/_/", "de"]
  expect wording("It ends. So-so.") == "It ends So-so"
}

test "a wording leaves out spacing, punctuation and the keyboard's encoding" {
  expect wording("༄༅། །མ་ཡིན།\n") == wording("མ་ཡིན་")
  expect wording("\u{f52}\u{f72}") == wording("\u{f51}\u{fb7}\u{f72}")
  expect wording("pa’i") == wording("pa'i")
  expect wording("ma yin") != wording("mayin")
  expect wording(" / ") == ""
}

test "a text has letters just if it has a wording" (text: Text) {
  expect has_letters(text) == not wording(text).is_empty()
}

test "the syllables add up to the text" (text: Text) {
  expect pieces(text).join("") == text
  expect pieces(text).all(piece => not piece.is_empty())
}

// The Tibetan letters, digits and signs that are written on a letter, from Unicode's chart. Saved
// verdicts and downloaded editions were judged by this list, so it can't change lightly.
fn is_written_in_a_syllable(c: Char) -> Bool {
  c is '\u{f00}' | '\u{f18}' | '\u{f19}' | '\u{f20}'..='\u{f29}' | '\u{f35}' | '\u{f37}' | '\u{f39}'
    or c is '\u{f3e}'..='\u{f47}' | '\u{f49}'..='\u{f6c}' | '\u{f71}'..='\u{f84}'
    or c is '\u{f86}'..='\u{f97}' | '\u{f99}'..='\u{fbc}' | '\u{fc6}'
}

fn is_punctuation(c: Char) -> Bool {
  wording("{c}ཀ{c}ཁ{c}") == "ཀ ཁ" and wording("ཀ་{c}{c}ཁ") == "ཀ ཁ" and wording("{c}") == ""
}

test "each character of Tibetan script either changes the words, or only divides them" {
  for code in 0xf00..=0xfff {
    c = Char(u32(code))
    if is_written_in_a_syllable(c) {
      expect wording("ཀ{c}་ཁ") != wording("ཀ་ཁ") and syllables("ཀ{c}་ཁ").size == 2
    } else {
      expect is_punctuation(c)
    }
  }
}

test "every kind of space, and each of Wylie's marks, only divides words" {
  spaces = " \t\r\n\u{a0}\u{2002}\u{2009}\u{200b}\u{2028}\u{202f}\u{2060}\u{3000}\u{feff}"
  for c in (spaces + "_*/;|!:=@#$%<>()").chars { expect is_punctuation(c) }
}

test "a stack or a long vowel is the same whether it's typed whole or in parts" {
  for (whole, parts) in [
    ("\u{f43}", "\u{f42}\u{fb7}"),
    ("\u{f4d}", "\u{f4c}\u{fb7}"),
    ("\u{f52}", "\u{f51}\u{fb7}"),
    ("\u{f57}", "\u{f56}\u{fb7}"),
    ("\u{f5c}", "\u{f5b}\u{fb7}"),
    ("\u{f69}", "\u{f40}\u{fb5}"),
    ("ས\u{f93}", "ས\u{f92}\u{fb7}"),
    ("ས\u{f9d}", "ས\u{f9c}\u{fb7}"),
    ("ས\u{fa2}", "ས\u{fa1}\u{fb7}"),
    ("ས\u{fa7}", "ས\u{fa6}\u{fb7}"),
    ("ས\u{fac}", "ས\u{fab}\u{fb7}"),
    ("ས\u{fb9}", "ས\u{f90}\u{fb5}"),
    ("ཀ\u{f73}", "ཀ\u{f71}\u{f72}"),
    ("ཀ\u{f75}", "ཀ\u{f71}\u{f74}"),
    ("ཀ\u{f75}", "ཀ\u{f74}\u{f71}"),
    ("ཀ\u{f76}", "ཀ\u{fb2}\u{f80}"),
    ("ཀ\u{f78}", "ཀ\u{fb3}\u{f80}"),
    ("ཀ\u{f81}", "ཀ\u{f71}\u{f80}"),
  ] {
    expect wording(whole) == wording(parts)
  }
}

test "no two Tibetan letters or signs are taken for one another" {
  letters = List.filled_by(256, i => Char(u32(0xf00 + i))).filter(is_written_in_a_syllable)
  expect Set.of(letters.map(c => wording("ཀ{c}"))).size == letters.size
}

test "every kind of apostrophe is the letter a-chung, wherever it is in a syllable" {
  for form in ["'di", "pa'i", "mkha'", "ka 'gro ba'i dga'/"] {
    typed = form.replace("'", each("'", "‘", "’", "ʼ"))
    expect wording(typed) == wording(form) and wording(typed) != wording(form.replace("'", ""))
    expect pieces(typed).map(it => it.char_count()) == pieces(form).map(it => it.char_count())
  }
}

test "Wylie's capitals and joining marks are part of its words" {
  forms = ["ta", "Ta", "tA", "gyag", "g.yag", "padma", "pad+ma", "pa", "pa'", "ki", "k-i"]
  expect forms.map(form => wording(form)) == forms.map(form => form.text())
}

const quotation_marks = "'‘’ʼ\"“”‚‛„‹›«»「」"

test "in Tibetan script, no mark of another script is part of a word, wherever it stands" {
  for mark in (quotation_marks + ".,-+~?!").chars {
    expect is_punctuation(mark) and not has_letters("{mark}{mark} ")
    expect wording("{mark}ཆོས{mark}་{mark}༡{mark} {mark}2{mark}།{mark}") == "ཆོས ༡ 2"
  }
}

test "a full stop between two syllables of Wylie parts them, with a space or without" {
  forms = ["ka", "dag", "ba'", "'di", "g.yag", "g.Yu", "yang", "la", "a", "oM", "pad+ma", "12"]
  for left in forms {
    for right in forms {
      expect letters_of("{left}.{right}") == [left.text(), right.text()]
    }
  }
}
