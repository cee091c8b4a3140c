import test_tabs { BrowserTab, css, wait }
import ./rules/edition { edition_of }
import ./rules/edition_file
import ./rules/helpers { following, judged_by_a, work_of }
import ./rules/work { Work }
import ./visits {
  downloaded, downloaded_copy, heading, judge, open_edition, open_page, tally, type_copy,
}

with test_tabs

const texts: List<Text> = ["ka z kha\r\nz ga", "ki z kha\r\nz gi"]

fn open_copies(work: Work?) -> BrowserTab {
  tab = open_page(work)
  tab.click("Copies")
  tab
}

fn listed(tab: BrowserTab) -> List<Text> { tab.texts(css(".desk li :is(.letter, h3)")) }

test "a new text is begun by typing its copies" {
  tab = open_copies(none)
  tab.click("Begin a new text")
  tab.type("Title", "Refuge")
  type_copy(tab, "Derge", "༄༅། །སངས་རྒྱས་ཆོས")
  for screen in ["Tree", "Edition", "Choose"] { tab.click(screen) }
  expect tab.is_visible("It takes at least two copies to have something to choose between.")
  tab.click("Add copies")
  type_copy(tab, "Narthang", "༄༅། །སང་རྒྱས་ཆོས")
  expect listed(tab) == ["A", "Derge 3 syllables", "B", "Narthang 3 syllables"]
  tab.reload()
  expect tab.texts(css("h1")) == ["Refuge"]
  expect tab.texts(css(".candidate .what")) == ["sangs A", "sang B"]
}

test "a title is trimmed and names the edition's file, and a blank one is Untitled" {
  tab = open_copies(work_of(texts))
  tab.type("Title", "  Refuge  ")
  _ = downloaded(tab)
  expect tab.downloads().map(file => file.name) == ["Refuge (edition).txt"]
  tab.click("Copies")
  tab.type("Title", "   ")
  tab.press("tab")
  expect tab.value("Title") == "Untitled" and tab.texts(css("h1")) == ["Untitled"]
}

test "a half filled form says what's missing, and asks before it's thrown away" {
  tab = open_copies(work_of([]))
  type_copy(tab, "Derge", " ")
  expect tab.is_visible("Type or paste the copy's text.")
  tab.type("Name", "")
  tab.type("Text", "ka")
  tab.click("Save and align")
  expect tab.is_visible("Give the copy a name.")
  tab.press("escape")
  tab.click("Keep typing")
  expect tab.value("Text") == "ka"
  tab.click("Cancel")
  tab.click("Discard")
  expect listed(tab).is_empty() and tab.count(css("dialog")) == 0
}

test "correcting a copy keeps its line endings, and the verdicts elsewhere" {
  tab = open_copies(judged_by_a(texts))
  tab.click("Correct copy B")
  tab.type("Text", "ku z kha\nz gi")
  tab.click("Save and align")
  expect tab.is_visible("Saved Copy 2. That sets aside 1 verdict, where the readings have changed.")
  tab.click("Choose")
  expect heading(tab) == "Place 1 of 2" and tally(tab) == "1 decided, 1 open"
  expect downloaded_copy(tab, "B: Copy 2") == "ku z kha\r\nz gi"
}

test "the page says so when a correction takes a remark away" {
  tab = open_page(work_of(["ka z kha", "ki z khi"]))
  tab.type("Remark, for the notes", "Check the typing.")
  tab.click("Copies")
  tab.click("Correct copy B")
  tab.type("Text", "ka z khi")
  tab.click("Save and align")
  expect tab.is_visible("Saved Copy 2. That sets aside 1 remark, where the readings have changed.")
}

fn questions(tab: BrowserTab) -> List<(List<Text>, Text)> {
  tab.click("Choose")
  List.filled_by(tab.count(css(".bead")), i => {
    tab.click(css(".bead:nth-child({i + 1})"))
    (tab.texts(css(".candidate :is(.reading, .badge)")), tab.value("Remark, for the notes"))
  })
}

test "two places that become one are reopened with both remarks, and Undo parts them again" {
  tab = open_page(work_of(["ka kha ga nga", "ka khi gi nga", "ka khi ga nga"]))
  for remark in ["First", "Second"] {
    tab.type("Remark, for the notes", remark)
    judge(tab, "1")
  }

  tab.click("Copies")
  tab.click("Remove copy C")
  expect tab.is_visible(
    "Removed Copy 3. Undo brings it back. That sets aside 2 verdicts, where the readings have changed."
  )
  expect questions(tab) == [(["kha ga", "khi gi"], "First\nSecond")]
  expect tally(tab) == "0 decided, 1 open"

  tab.click("Undo")
  expect questions(tab) == [
    (["kha", "Printed", "khi", "Rejected"], "First"),
    (["ga", "Printed", "gi", "Rejected"], "Second"),
  ]
}

test "correcting a copy with mixed line endings changes only what was typed" {
  tab = open_copies(work_of(["ka\r\nkha\nga\rnga\nca"]))
  tab.click("Correct copy A")
  tab.type("Text", "ka\nkhi\nga\nnga\nca")
  tab.click("Save and align")
  expect downloaded_copy(tab, "A: Copy 1") == "ka\r\nkhi\nga\rnga\nca"
}

test "correcting one of two like lines doesn't change how the other ends" {
  tab = open_copies(work_of([]))
  tab.add_file("Lhasa.txt", "text/plain", "ka\r\nka\nnga".bytes)
  tab.drop_files(css(".adding"), ["Lhasa.txt"])
  tab.click("Correct copy A")
  tab.type("Text", "ku\nka\nnga")
  tab.click("Save and align")
  expect downloaded_copy(tab, "A: Lhasa") == "ku\r\nka\nnga"
}

test "saving, renaming or removing one copy leaves every byte of the others" {
  awkward: List<Text> = [" \u{f43}་ཁ། \r\n\n", "\u{feff}\u{f43}\u{f0c}ཁི\r\t ", "ཀ་ཁ "]
  tab = open_copies(work_of(awkward))
  type_copy(tab, "New", "\nཀ་ཁུ \n")
  tab.click("Correct copy A")
  tab.type("Name", "Renamed")
  tab.click("Save and align")
  tab.click("Remove copy C")
  expect downloaded_copy(tab, "A: Renamed") == awkward[0]
  expect downloaded_copy(tab, "B: Copy 2") == awkward[1]
  expect downloaded_copy(tab, "D: New") == "\nཀ་ཁུ \n"
}

test "a removed copy comes back with Undo, and the others keep their letters" {
  tab = open_copies(judged_by_a(texts))
  tab.click("Remove copy A")
  expect listed(tab) == ["B", "Copy 2 5 syllables"]
  tab.click("Undo")
  tab.click("Choose")
  expect tally(tab) == "2 decided, 0 open"
}

test "files are added byte for byte, and those that can't be are named" {
  tab = open_copies(work_of(["ka kha"]))
  exact = "\u{feff}ཀ་ཁ། \r\n"
  tab.add_file("Lhasa.txt", "text/plain", exact.bytes)
  tab.add_file("scan.png", "image/png", [0x89, 0xff])
  tab.add_file("blank.txt", "text/plain", " ".bytes)
  tab.drop_files(css(".adding"), ["scan.png", "Lhasa.txt", "blank.txt"])
  expect listed(tab) == ["A", "Copy 1 2 syllables", "B", "Lhasa 2 syllables"]
  expect tab.is_visible("scan.png isn't plain text in UTF-8.")
    and tab.is_visible("blank.txt is empty.")
  expect tab.has_text(css(".alert"), "Type them all in one script.")
  tab.reload()
  expect downloaded_copy(tab, "B: Lhasa") == exact
}

test "an edition that's dropped among the copies is refused, and the other file is added" {
  tab = open_page(work_of(["ka z ka", "ki z ki"]))
  tab.add_file("e.txt", "text/plain", downloaded(tab).bytes)
  tab.add_file("n.txt", "text/plain", "ku z ku".bytes)
  tab.click("Copies")
  tab.drop_files(css(".adding"), ["e.txt", "n.txt"])
  expect tab.is_visible("e.txt is an edition, and not a copy. Use “Open an edition”.")
  expect listed(tab) == ["A", "Copy 1 3 syllables", "B", "Copy 2 3 syllables", "C", "n 3 syllables"]
}

test "no majority decides a place, as copies come and go or the editor looks around" {
  set_time_limit(2m)
  (lone, common) = ("ka z kha z ga", "ki z khi z\nga")
  tab = open_copies(none)
  open_edition(tab, edition_file.write(edition_of(work_of([lone] + List.filled(24, common)))))
  type_copy(tab, "One more", common)
  tab.click("Remove copy B")
  tab.click("Undo")
  tab.click("Redo")
  tab.type("Title", "Outnumbered")
  for screen in ["Places", "Tree", "Edition", "Choose"] { tab.click(screen) }
  tab.type("Remark, for the notes", "Only A differs.")
  tab.click("Next place")
  for key in ["n", "left", "right"] { tab.press(key) }
  wait(24h)
  tab.reload()
  expect tally(tab) == "0 decided, 3 open"
  expect tab.texts(css(".candidate .reading")) == ["ka", "ki"]

  tab.press("1")
  judge(tab, "1")
  expect tally(tab) == "2 decided, 1 open"
  tab.click("Edition")
  expect tab.texts(css(".lemma")) == ["ka", "kha"]
}

test "a twenty-seventh copy is refused, and stays in its form" {
  tab = open_copies(work_of(List.filled(26, "ka")))
  type_copy(tab, "One more", "kha")
  expect tab.has_text(css("dialog .alert"), "26 copies") and tab.value("Text") == "kha"
}

test "of more files than there are letters, the first are added and the rest refused" {
  tab = open_copies(work_of(List.filled(25, "ka")))
  for name in ["Last.txt", "Late.txt"] { tab.add_file(name, "text/plain", "kha".bytes) }
  tab.drop_files(css(".adding"), ["Last.txt", "Late.txt"])
  expect listed(tab)[50..] == ["Z", "Last 1 syllable"]
  expect tab.is_visible("There's a letter for each of 26 copies, and they're all taken.")
}

test "an edition opens with its copies and verdicts, once the editor agrees to replace their work" {
  tab = open_page()
  judge(tab, "1")
  tab.click("Copies")
  file = edition_file.write(edition_of(following(work_of(texts), 1)))
  open_edition(tab, file)
  tab.click("Cancel")
  expect tab.texts(css("h1")) == ["The Heart Sūtra"]
  open_edition(tab, file)
  tab.click("Replace it")
  tab.click("Choose")
  expect tally(tab) == "2 decided, 0 open"
  expect downloaded_copy(tab, "A: Copy 1") == texts[0]
}

test "a damaged edition, or a file that isn't one, changes nothing" {
  tab = open_copies(none)
  open_edition(tab, edition_file.write(edition_of(work_of(texts))).trim_suffix("END\n"))
  expect tab.is_visible("edition.txt is damaged. It has no last line.")
  open_edition(tab, "ka kha")
  expect tab.is_visible("edition.txt isn't an edition made with this page.")
  expect tab.texts(css("h1")) == ["The Heart Sūtra"] and tab.is_disabled("Undo")
}

test "the other sample opens at its first place" {
  tab = open_page()
  tab.click("Place 7: Open")
  tab.click("Copies")
  expect tab.is_visible("Wylie")
  tab.click("The Dhammapada, in English")
  expect heading(tab) == "Place 1 of 9" and not tab.is_visible("Wylie")
}
