import test_tabs { css }
import ./rules/edition_file
import ./rules/helpers { joining, judged_by_a, work_of }
import ./rules/resuming { resume }
import ./visits { downloaded, downloaded_copy, edited_text, heading, judge, open_page, tally }

with test_tabs

const texts: List<Text> = [
  "ka kha ga nga ca cha ja",
  "ka khi ga ca cha ja",
  "ka khi ga nga ca  chha ja\r\n",
]

test "an open place prints no reading, though most copies agree there" {
  tab = open_page(work_of(["ka kha ga", "ka khi ga", "ka khi ga"]))
  tab.click("Edition")
  tab.press("1")
  expect edited_text(tab) == "ka 1⟨open⟩ ga"
  expect tab.texts(css(".variants")) == ["open] kha A · khi B C"]
  expect tab.is_visible("A draft, with 1 place still open.")
}

test "the edition prints the verdicts, and the notes have every other reading" {
  tab = open_page(work_of(texts))
  tab.type("Remark, for the notes", "So the commentary.")
  judge(tab, "1 2 1 s2 1")
  expect edited_text(tab) == "ka 1kha ga 23ca 4chha 5ja"
  expect tab.texts(css(".variants")) == [
    "kha] A · khi B C",
    "omitted] B · nga A C",
    "ca␣] A B · ca␣␣ C (spelling)",
    "chha] C · cha A B (spelling)",
    "ja] A B · ja␍↵ C (spelling)",
  ]
  expect tab.texts(css(".remark")) == ["So the commentary."]
  expect tab.is_visible("No place is open.")

  tab.click("Go to place 4")
  expect heading(tab) == "Place 4 of 5" and tally(tab) == "5 decided, 0 open"
}

test "joined readings are noted each with its own text and copies, and the note shows the join" {
  copies = ["yod", "med", "myed", "yin", "med"].map(form => "chos {form} pa")
  tab = open_page(joining(judged_by_a(copies), 2, 1))
  tab.click("Edition")
  expect tab.texts(css(".variants")) == ["yod] A · med B E · myed C (joined with med) · yin D"]
}

test "each copy is rebuilt, to read or to download exactly as it was typed" {
  tab = open_page(work_of(texts))
  judge(tab, "1 2")
  expect ["A: Copy 1", "B: Copy 2", "C: Copy 3"].map(it => downloaded_copy(tab, it)) == texts
  expect edited_text(tab) == "ka 1khi ga 2nga 3ca 4chha 5ja"
  expect tab.texts(css(".lemma:not(.departs)")).is_empty()
  tab.type("Text to show", "A: Copy 1")
  expect tab.texts(css(".lemma:not(.departs)")) == ["kha"]
}

test "every Tibetan character comes back from the download as it was typed, in any field" {
  script = Text.from_chars(List.filled_by(256, i => Char(u32(0xf00 + i))))
  var work = work_of(["ka {script} z {script}", "ki {script} z"])
  work.title = script
  work.annotate(0, script)
  expect resume(edition_file.read(downloaded(open_page(work)))) == work
}

test "the downloaded edition is enough to rebuild every copy" {
  tab = open_page(work_of(texts))
  judge(tab, "2 1")
  tab.click("Edition")
  tab.click("Download the edition")
  [file] = tab.downloads() else panic("one file should have been downloaded")
  edition = edition_file.read(file.text())
  expect file.name == "Test (edition).txt"
  expect List.filled_by(3, witness => edition.rebuild(witness)) == texts
}

const refuge: List<Text> = [
  "sangs rgyas chos dang tshogs",
  "sangs rgyas chos dang tshogs kyi mchog",
  "sangs rgyas chos dang tshog kyi mchog",
]

test "a space parts two syllables that the verdicts would fuse, and is in no note or copy" {
  tab = open_page(work_of(refuge))
  judge(tab, "1 2")
  expect edited_text(tab) == "sangs rgyas chos dang 1tshogs 2kyi mchog"
  expect tab.texts(css(".variants"))
    == ["tshogs] A · tshogs␣ B (spelling) · tshog C", "kyi mchog] B C · omitted A"]

  expect downloaded_copy(tab, "A: Copy 1") == refuge[0]
  expect edited_text(tab) == "sangs rgyas chos dang 1tshogs2"
}

test "in Tibetan script it's a tsheg, and there's only one if the reading has its own" {
  start = "སངས་རྒྱས་ཆོས་དང་"
  tab = open_page(work_of(["ཚོགས", "ཚོགས་ཀྱི་མཆོག", "ཚོག་ཀྱི་མཆོག"].map(end => "{start}{end}")))
  judge(tab, each("1 2", "2 2"))
  expect edited_text(tab) == "sangs rgyas chos dang 1tshogs 2kyi mchog"
  tab.click("Tibetan")
  expect edited_text(tab) == "{start}1ཚོགས་2ཀྱི་མཆོག"
}

// Copy k has x for w wherever the number leaves 10 × k when divided by 60. The last stops early.
fn six_copies(size: Int, last_size: Int) -> List<Text> {
  List.filled_by(6, k => {
    List
      .filled_by(if k == 5 { last_size } else { size }, i => {
        "{if i % 60 == 10 * k { "x" } else { "w" }}{i}{if i % 10 == 9 { "/\n" } else { " " }}"
      })
      .join("")
  })
}

test "if a copy stops early with no mark, the leaves are of ordinary size, each with its notes" {
  set_time_limit(5m)
  copies = six_copies(3000, 100)
  tab = open_page(work_of(copies))
  tab.click("Edition")
  expect tab.count(css(".sheet")) >= 3
  for sheet in 1..=tab.count(css(".sheet")) {
    leaf = ".sheet:nth-of-type({sheet})"
    marks = tab.texts(css("{leaf} .mark"))
    expect 1 <= marks.size <= 20 and tab.count(css("{leaf} .notes li")) == marks.size
    expect tab.attribute(css("{leaf} .notes li:first-child"), "value") == marks[0]
  }

  edition = edition_file.read(downloaded(tab))
  expect List.filled_by(6, witness => edition.rebuild(witness)) == copies
}
