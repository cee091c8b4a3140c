// Steps that the page's tests share.
import json
import test_tabs { BrowserTab, css, open_blank_tab }
import ./rules/work { Work }

// Opens the page in Wylie, with the sample that a first visit gets, or else with the given work.
pub fn open_page(work: Work? = none) -> BrowserTab {
  tab = open_blank_tab()
  tab.store(:local, "script", `"wylie"`)
  tab.visit("/")
  if work is some(saved) { tab.store(:unsent, "work", json.encode(saved)) }
  tab
}

// Gives a verdict on each place in turn. A digit chooses that reading, and "s" before it calls the
// place mere spelling.
pub fn judge(tab: BrowserTab, verdicts: Str) {
  for verdict in verdicts.words() {
    if verdict.strip_prefix("s") is some(number) {
      tab.click("Mere spelling: print reading {number}")
    } else {
      tab.click("Choose reading {verdict}")
    }
  }
}

pub fn heading(tab: BrowserTab) -> Text { tab.texts(css(".stepper h2")).join("") }

pub fn tally(tab: BrowserTab) -> Text { tab.texts(css(".tally")).join("") }

// What has become of each reading at the place that's showing.
pub fn standings(tab: BrowserTab) -> List<Text> { tab.texts(css(".candidate .badge")) }

// Goes to the tree, and gives the row for each group. Those that are listed apart come last, and
// say so.
pub fn evidence(tab: BrowserTab) -> List<Text> {
  tab.click("Tree")
  rows = tab.texts(css("tbody tr:has(.places)"))
  apart = tab.texts(css(".apart tbody tr"))
  expect tab.is_visible("No two copies share a rejected reading yet.") == rows.is_empty()
  rows[..rows.size - apart.size] + apart.map(row => "Apart: {row}")
}

// Goes to the edition, and gives its text, or that of the copy that's been picked there.
pub fn edited_text(tab: BrowserTab) -> Text {
  tab.click("Edition")
  tab.texts(css(".sheet .text")).join("")
}

pub fn downloaded(tab: BrowserTab) -> Text {
  tab.click("Edition")
  tab.click("Download the edition")
  tab.downloads().last()?.text() else panic("nothing was downloaded")
}

// `label` is as in "A: Copy 1". The copy is left showing.
pub fn downloaded_copy(tab: BrowserTab, label: Str) -> Text {
  tab.click("Edition")
  tab.type("Text to show", label)
  earlier = tab.downloads().size
  tab.click("Download this copy")
  [file] = tab.downloads()[earlier..] else panic("one file should have been downloaded")
  file.body.utf8() else panic("a copy is UTF-8")
}

pub fn type_copy(tab: BrowserTab, name: Str, text: Str) {
  tab.click("Type or paste a copy")
  tab.type("Name", name)
  tab.type("Text", text)
  tab.click("Save and align")
}

pub fn open_edition(tab: BrowserTab, file: Str) {
  tab.add_file("edition.txt", "text/plain", file.bytes)
  tab.type(css("aside input[type=file]"), "edition.txt")
}
