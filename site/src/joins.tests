import test_tabs { BrowserTab, role }
import ./rules/helpers { work_of }
import ./visits { evidence, judge, open_page }

with test_tabs

const two_spellings: List<Text> = [
  "chos yod pa", "chos med pa", "chos med pa", "chos myed pa", "chos myed pa",
]

// Says that one reading of the first place is a spelling of another.
fn join(tab: BrowserTab, number: Int, other: Str) {
  tab.click("A spelling of…: reading {number} of place 1")
  tab.click(role(:menuitem, other))
}

test "two spellings of a slip are one family once they're joined, which is one step to undo" {
  tab = open_page(work_of(two_spellings))
  judge(tab, "1")
  apart: List<Text> = ["B C 1 Family α 1", "D E 1 Family β 1"]
  expect evidence(tab) == apart
  tab.click("Choose")
  join(tab, 3, "med")
  expect evidence(tab) == ["B C D E 1 Family α 1"]
  tab.click("Undo")
  expect evidence(tab) == apart
  tab.click("Redo")
  tab.reload()
  expect evidence(tab) == ["B C D E 1 Family α 1"]
}
