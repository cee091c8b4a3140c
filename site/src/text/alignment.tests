// Writes each text as a row of its columns, with a dash for a gap.
fn rows(texts: [Text]) -> List<Text> {
  align(texts).rows.map(row => row.cells.map(cell => cell?.letters else "-").join(" "))
}

// Each text can be read off its row, and no column is empty.
fn expect_true_rows(texts: [Text]) {
  grid = align(texts)
  for row, text in texts {
    expect List.filled_by(grid.width(), at => grid.texts_at(at)[row]).join("") == text
  }

  for at in 0..grid.width() { expect grid.rows.any(row => row.cells[at] is not none) }
}

test "a changed syllable stays in its column, and a missing one leaves a gap" {
  expect rows(["gzugs stong pa'o", "gzugs ston pa'o", "gzugs pa'o"])
    == ["gzugs stong pa'o", "gzugs ston pa'o", "gzugs - pa'o"]
}

test "a syllable is paired with the one that it's most like" {
  expect rows(["chos thams cad stong", "chos tham stong"])[1] == "chos tham - stong"
  expect rows(["chos thams cad stong", "chos bcad stong"])[1] == "chos - bcad stong"
}

test "a syllable that only later texts have gets one column" {
  expect rows(["las gzugs", "las kyang gzugs", "las kyang gzugs"])
    == ["las - gzugs", "las kyang gzugs", "las kyang gzugs"]
}

test "two texts that drop the same repeated phrase have the same gap" {
  found = rows(["mig med sna med lce med", "mig med lce med", "mig myed lce med"])
  expect found[1] == "mig med - - lce med"
  expect found[2] == "mig myed - - lce med"
}

test "a long omission stays in one piece" {
  words = List.filled_by(600, n => "w{n}")
  found = rows([words.join(" "), (words[..100] + words[400..]).join(" ")])
  expect found[1] == (words[..100] + List.filled(300, "-") + words[400..]).join(" ")

  reversed = rows([(words[..100] + words[400..]).join(" "), words.join(" ")])
  expect reversed[0] == found[1]
}

test "the marks that open a text are never paired with a syllable" {
  grid = align(["༄༅། །ཀ", "ཨོཾ་ཀ"])
  expect List.filled_by(grid.width(), at => grid.texts_at(at))
    == [["༄༅། །", ""], ["", "ཨོཾ་"], ["ཀ", "ཀ"]]
}

test "empty texts are aligned too" {
  expect align([]).rows.is_empty()
  expect rows(["", "ka kha", ""]) == ["- -", "ka kha", "- -"]
}

type Sound = ka | kha | ga | nga

test "each text can be read off its row" (sounds: List<List<Sound>>) {
  texts = sounds.map(row => row.map(sound => sound.name).join(" "))
  expect_true_rows(texts)
}

fn spelled(sounds: [Sound]) -> Text { sounds.map(sound => "{sound.name} ").join("") }

test "texts with the same words have the same row" (sounds: List<List<Sound>>, twin: Size) {
  if sounds.is_empty() { return }
  texts = sounds.first_items(6).map(row => spelled(row))
  found = rows(texts + [texts[twin % texts.size].replace(" ", "/\n")])
  expect found[texts.size] == found[twin % texts.size]
}

test "texts that share a passage have it in the same columns, though they differ elsewhere" (
  sounds: List<List<Sound>>,
  twin: Size,
) {
  if sounds.is_empty() { return }
  passages = sounds.first_items(6).map(row => spelled(row.first_items(12)))
  margin = List.filled_by(20, n => "w{n} ").join("")
  texts = passages.map(passage => "one {margin}{passage}{margin}two")
  found = rows(texts + ["uno {margin}{passages[twin % texts.size]}{margin}dos"])
  expect found[texts.size] == found[twin % texts.size].replace("one", "uno").replace("two", "dos")
}

// ## Losses

test "a loss is where its mark is, though the same syllables are on both sides of it" {
  (whole, late, early) = ("ka pa kha ga pa nga", "ka pa [...] nga", "ka [...] pa nga")
  expect rows([whole, late, early]) == [whole, "ka pa - - - nga", "ka - - - pa nga"]
  expect rows([late, early, whole]) == ["ka pa - - - nga", "ka - - - pa nga", whole]
}

test "a slip beside a loss stays in its column" {
  expect rows(["ka kha ga nga ca", "ka khi [...] ca"])[1] == "ka khi - - ca"
  expect rows(["ka khi [...] ca", "ka kha ga nga ca"])[0] == "ka khi - - ca"
  expect rows(["ka [...] ngi ca", "ka kha ga nga ca"])[0] == "ka - - ngi ca"
}

test "a loss isn't taken for another text's gap" {
  whole = "ka kha ga nga ca cha ja nya khi ta tha"
  expect rows([whole, "ka tha", "ka khi [...] tha"])[2] == "ka khi - - - - - - - - tha"
}

test "a syllable beside a loss isn't taken for the one that another text has doubled" {
  expect rows(["a ka kha ga", "a ka ka kha ga", "a [...] ka kha ga"])[2] == "a ka - kha ga"
  expect rows(["a pa ka kha ga", "a pa ka ka kha ga", "a [...] ka kha ga"])[2] == "a - ka - kha ga"
}

// The first column has the marks that open the texts.
test "pieces overlap where they match, and otherwise the earlier text's comes first" {
  expect rows(["[...] ga nga ca", "ka kha ga nga [...]"]) == [" - - ga nga ca", "- ka kha ga nga -"]
  expect rows(["[...] ca cha", "ka kha [...]"]) == [" - - ca cha", "- ka kha - -"]
  expect rows(["a [...] ka [...] z", "a [...] ga nga ca cha ja nya [...] z"])
    == ["a ka - - - - - - z", "a - ga nga ca cha ja nya z"]
  expect rows(["a [...] ga nga ca cha ja nya [...] z", "a [...] ka [...] z"])
    == ["a ga nga ca cha ja nya - z", "a - - - - - - ka z"]
}

test "a later text that bridges two losses puts the pieces in order, though it isn't whole" {
  expect rows(["[...] ja nya ta [...]", "[...] ka kha ga [...]", "[...] kha ga ca ja nya [...]"])
    == [" - - - - ja nya ta", " ka kha ga - - - -", " - kha ga ca ja nya -"]
  expect rows(["ka pa [...]", "[...] pa nga", "[...] ka pa kha pa nga"])
    == ["- ka pa - - -", " - - - pa nga", " ka pa kha pa nga"]
}

test "each text can be read off its row, with its marks" (sounds: List<List<Sound?>>) {
  texts = sounds.map(row => row.map(sound => sound?.name else "[...]").join(" "))
  expect_true_rows(texts)
}
