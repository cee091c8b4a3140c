// Steps that the page's tests share.
import json
import test_tabs { BrowserTab, css, open_blank_tab }
import ./rules/work { Work }

// Opens the page in Wylie, with the sample that a first visit gets, or else with the given work.
pub fn open_page(work: Work? = none) -> BrowserTab {
  tab = open_blank_tab()
  tab.store(:local, "script", `"wylie"`)
  tab.visit("/")
  if work is some(saved) { tab.store(:unsent, "work", json.encode(saved)) }
  tab
}

// Gives a verdict on each place in turn. A digit chooses that reading, and "s" before it calls the
// place mere spelling.
pub fn judge(tab: BrowserTab, verdicts: Str) {
  for verdict in verdicts.words() {
    if verdict.strip_prefix("s") is some(number) {
      tab.click("Mere spelling: print reading {number}")
    } else {
      tab.click("Choose reading {verdict}")
    }
  }
}

pub fn heading(tab: BrowserTab) -> Text { tab.texts(css(".stepper h2")).join("") }

pub fn tally(tab: BrowserTab) -> Text { tab.texts(css(".tally")).join("") }

// Goes to the tree, and gives the row for each group.
pub fn evidence(tab: BrowserTab) -> List<Text> {
  tab.click("Tree")
  if tab.is_visible("No two copies share a rejected reading yet.") { return [] }
  tab.texts(css("tbody tr"))
}

pub fn edited_text(tab: BrowserTab) -> Text {
  tab.click("Edition")
  tab.texts(css(".sheet .text")).join("")
}

pub fn downloaded(tab: BrowserTab) -> Text {
  tab.click("Edition")
  tab.click("Download the edition")
  tab.downloads().last()?.text() else panic("nothing was downloaded")
}

pub fn open_edition(tab: BrowserTab, file: Str) {
  tab.add_file("edition.txt", "text/plain", file.bytes)
  tab.type(css("aside input[type=file]"), "edition.txt")
}
