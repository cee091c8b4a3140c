import test_tabs { BrowserTab, css, open_tab }
import ./rules/helpers { work_of }
import ./visits { heading, judge, open_page, tally }

with test_tabs

fn readings(tab: BrowserTab) -> List<Text> { tab.texts(css(".candidate .what")) }

fn standings(tab: BrowserTab) -> List<Text> { tab.texts(css(".candidate .badge")) }

test "a first visit has every place open, with its readings and who has them" {
  tab = open_page()
  expect heading(tab) == "Place 1 of 12" and tally(tab) == "0 decided, 12 open"
  expect readings(tab) == ["thos A B E F", "thob C D"]
  expect standings(tab).is_empty()
}

test "a verdict moves on to the next open place, and lasts through a reload" {
  tab = open_page()
  tab.click("Next place")
  judge(tab, "s2")
  tab.click("Place 1: Open")
  judge(tab, "2")
  expect heading(tab) == "Place 3 of 12" and tally(tab) == "2 decided, 10 open"

  tab.reload()
  expect heading(tab) == "Place 3 of 12"
  tab.click("Place 2: Mere spelling")
  expect standings(tab) == ["Mere spelling", "Printed"]
  tab.click("Place 1: Chosen")
  expect standings(tab) == ["Rejected", "Printed"]
  tab.click("Reopen this place")
  expect heading(tab) == "Place 1 of 12" and tally(tab) == "1 decided, 11 open"
}

test "a double click decides only one place" {
  tab = open_page()
  tab.double_click("Choose reading 1")
  expect tally(tab) == "1 decided, 11 open"
}

test "one reading can be called spelling while another stays rejected" {
  tab = open_page()
  tab.click("Place 11: Open")
  judge(tab, "1")
  tab.click("Previous place")
  tab.click(css(`.candidate [aria-label="Call it spelling: reading 2 of place 11"]`))
  expect standings(tab) == ["Printed", "Mere spelling", "Rejected"]
  tab.click(css(`.candidate [aria-label="Reject it: reading 2 of place 11"]`))
  expect standings(tab) == ["Printed", "Rejected", "Rejected"]
}

test "an omission and a line break can both be seen" {
  tab = open_page(work_of(["ka kha ga nga ca", "ka ga nga\nca"]))
  expect readings(tab) == ["kha A", "omitted B"]
  judge(tab, "2")
  expect readings(tab) == ["nga␣ A", "nga↵ B"]
  expect tab.is_visible("Only the punctuation differs. Which should be printed?")
}

test "a remark stays with the place that it was typed at" {
  tab = open_page(work_of(["ka kha ga", "ki kha gi"]))
  tab.type("Remark, for the notes", "See the commentary.")
  judge(tab, "1")
  expect tab.value("Remark, for the notes") == ""
  tab.click("Previous place")
  expect tab.value("Remark, for the notes") == "See the commentary."
}

test "two tabs that work at once keep each other's verdicts" {
  (first, second) = (open_page(), open_tab("/"))
  judge(first, "1")
  second.click("Place 5: Open")
  judge(second, "1")
  judge(first, "s1")
  expect tally(first) == "3 decided, 9 open" and tally(second) == tally(first)
}
