import test_tabs { BrowserTab, css, open_tab }
import ./rules/helpers { joining, judged_by_a, work_of }
import ./visits {
  downloaded, downloaded_copy, evidence, heading, judge, open_edition, open_page, standings, tally,
}

with test_tabs

const two_spellings: List<Text> = [
  "chos yod pa", "chos med pa", "chos med pa", "chos myed pa", "chos myed pa",
]

// Says that one reading of the first place is a spelling of another.
fn join(tab: BrowserTab, number: Int, other: Str) {
  tab.click("Join to {other}: reading {number} of place 1")
}

test "two spellings of a slip are one family once they're joined, which is one step to undo" {
  tab = open_page(work_of(two_spellings))
  judge(tab, "1")
  unjoined: List<Text> = ["B C 1 Family α 1", "D E 1 Family β 1"]
  expect evidence(tab) == unjoined
  tab.click("Choose")
  join(tab, 3, "med")
  expect evidence(tab) == ["B C D E 1 Family α 1"]
  tab.click("Undo")
  expect evidence(tab) == unjoined
  tab.click("Redo")
  tab.reload()
  expect evidence(tab) == ["B C D E 1 Family α 1"]
}

fn joins(tab: BrowserTab) -> List<Text> { tab.texts(css(".candidate .joined")) }

test "a join comes back from the downloaded edition, and so does each copy's own spelling" {
  tab = open_page(joining(judged_by_a(two_spellings), 3, 1))
  other = open_tab("/", browser: "another")
  other.click("Copies")
  open_edition(other, downloaded(tab))
  expect evidence(other) == ["B C D E 1 Family α 1"]
  other.click("Choose")
  expect joins(other) == ["Joined with myed", "Joined with med"]
  expect downloaded_copy(other, "D: Copy 4") == "chos myed pa"
}

test "a join ends when it's taken back, a reading is called spelling, or the place is reopened" {
  tab = open_page(work_of(["chos yod pa", "chos med pa", "chos myed pa", "chos yin pa"]))
  judge(tab, "1")
  expect joins(tab).is_empty()
  join(tab, 2, "myed")
  expect standings(tab) == ["Printed", "Rejected", "Rejected", "Rejected"]
  expect tab.texts(css(".advice")) == [
    "Evidence that B C descend from one source, α.",
    "Evidence that B C descend from one source, α.",
    "One copy's own slip is no evidence of kinship.",
  ]

  match each(0..3) {
    0 => tab.click("Separate it: reading 2 of place 1")
    1 => tab.click("Call it spelling: reading 3 of place 1")
    else => {
      tab.click("Reopen this place")
      judge(tab, "1")
    }
  }

  expect joins(tab).is_empty() and standings(tab)[1] == "Rejected"
  expect evidence(tab).is_empty()
}

test "the last verdict can be joined too, which leaves the open place alone" {
  tab = open_page(work_of(["yod pa ka", "med pa ki", "myed pa ka", "mad pa ka"]))
  judge(tab, "1")
  join(tab, 3, "med")
  join(tab, 4, "myed")
  expect heading(tab) == "Place 2 of 2" and tally(tab) == "1 decided, 1 open"
  expect tab.texts(css(".last .joined"))
    == ["Joined with myed, mad", "Joined with med, mad", "Joined with med, myed"]
  tab.click("Separate it: reading 2 of place 1")
  expect evidence(tab) == ["C D 1 Family α 1"]
}

test "the keys still work after a join or its undoing has taken away the button that was pressed" {
  tab = open_page(judged_by_a(two_spellings))
  join(tab, 3, "med")
  tab.press("ctrl+z")
  expect joins(tab).is_empty()
  join(tab, 3, "med")
  tab.click("Separate it: reading 3 of place 1")
  tab.press("ctrl+z")
  expect joins(tab) == ["Joined with myed", "Joined with med"]
}

test "a double click makes only one join" {
  tab = open_page(judged_by_a(["a yod z", "a med z", "a myed z", "a yin z"]))
  tab.double_click("Join to {each("med", "myed")}: reading 4 of place 1")
  expect joins(tab).size == 2
}

test "only the other rejected wordings are offered, and never an omission" {
  forms = ["yod ", "med ", "", "myed ", "myed\n", "yod\n"]
  tab = open_page(judged_by_a(forms.map(form => "chos {form}pa")))
  expect tab.texts(css(".choices button")) == ["myed␣", "med", "med"]
}
