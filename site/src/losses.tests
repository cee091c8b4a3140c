import test_tabs { BrowserTab, css }
import ./rules/helpers { following, joining, work_of }
import ./visits { judge, open_page, tally }

with test_tabs

const whole = "ka kha ga nga ca cha ja nya ta tha"

const cut_short: List<Text> = [
  whole,
  "ka khi ga nga ca cha ji nya ti tha",
  "ka khi ga ngi ca cha ji nya ti tha",
  "ka khi ga ngi ca [...]",
]

// Goes to the tree, and gives the rows of its evidence, and then those that are listed apart.
fn lists(tab: BrowserTab) -> (List<Text>, List<Text>) {
  tab.click("Tree")
  rows = tab.texts(css("tbody tr:has(.places)"))
  apart = tab.texts(css(".apart tbody tr"))
  (rows[..rows.size - apart.size].list(), apart)
}

fn expect_tree_with_d(tab: BrowserTab) {
  expect lists(tab) == (["B C D 1 Family α 1", "C D 1 Family β 2"], ["B C 2 3 4 where D is lost"])
}

test "what's shared where a copy is lost is listed apart, and the advice goes by who survives" {
  tab = open_page(work_of(cut_short))
  expect tally(tab) == "0 decided, 4 open"
  judge(tab, "1 1")
  advice = "Just family α (B C D), as far as it survives here. "
    + "As D is lost, a slip here is listed apart, and counts for no family."
  expect tab.texts(css(".advice")) == ["Only in Copy 1.", advice]
  judge(tab, "1 1")
  expect tab.texts(css(".advice")) == [advice]
  expect_tree_with_d(tab)
}

test "marking a loss keeps the verdicts and mends the tree, until it's undone" {
  tab = open_page(following(work_of(cut_short[..3] + ["ka khi ga ngi ca"]), 0))
  unmarked = lists(tab)
  expect unmarked == (["B C D 1 Family α 1", "B C 2 Family β 4 6", "C D 1 Outweighed by B C 2"], [])
  tab.click("Copies")
  tab.click("Correct copy D")
  tab.type("Text", "ka khi ga ngi ca [...]")
  tab.click("Save and align")
  expect_tree_with_d(tab)
  tab.click("Choose")
  expect tally(tab) == "4 decided, 0 open"
  tab.click("Undo")
  expect tally(tab) == "7 decided, 0 open" and lists(tab) == unmarked
}

test "a dropped line with a loss inside it is one slip, and is listed apart too" {
  dropped = "ka kha nya ta tha"
  copies: List<Text> = [whole, "ka kha ga [...] cha ja nya ta tha", dropped, dropped]
  expect lists(open_page(following(work_of(copies), 0)))
    == (["C D 1 Family α 1 3"], ["C D 1 2 where B is lost"])
}

test "a group that's listed apart says who is lost at each of its places" {
  slipped = "a ki b ki c ki"
  copies: List<Text> = ["a ka b ka c ka", slipped, slipped, "[...] c ka", "a ka b [...]"]
  tab = open_page(following(work_of(copies), 0))
  expect lists(tab) == ([], ["B C 3 1 where D is lost 2 where D E are lost 3 where E is lost"])
  expect tab.is_visible("None is shared yet where all the copies survive.")
}

test "a place shows who is lost there, and they have no reading" {
  tab = open_page(work_of(cut_short))
  expect tab.count(css(".absent")) == 0
  tab.click("Place 3: Open")
  expect tab.texts(css(".candidate .what")) == ["ja A", "ji B C"]
  expect tab.is_visible("D is lost here.")
  expect tab.texts(css(".here .cell")) == ["ja", "ji", "ji", "lost"]
  expect tab.count(css(".before .torn")) == 1 and tab.count(css(".after .torn")) == 3
  expect tab.texts(css(".family-tree li")) == ["A ja", "B ji", "C ji", "D lost"]
  tab.press("3")
  expect tally(tab) == "0 decided, 4 open"
  tab.click("Places")
  expect tab.texts(css(".all-readings"))[1..3] == ["nga A B ngi C D", "ja A ji B C lost in D"]
}

test "following a copy's punctuation leaves open the places where it's lost" {
  tab = open_page(work_of(["ka/ kha ga/ nga", "ka kha ga nga", "ka kha [...]"]))
  expect tab.is_visible("Those where it's lost stay open.")
  tab.click("Follow the punctuation of C")
  expect tally(tab) == "1 decided, 1 open" and tab.is_visible("C is lost here.")
}

test "the mark is explained where copies are added, and copies that agree have nothing to choose" {
  tab = open_page(work_of([whole, "ka kha [...] tha", "ka kha […] tha"]))
  expect tab.is_visible("The copies agree wherever they survive, so there's nothing to choose.")
  expect lists(tab) == ([], [])
  tab.click("Copies")
  expect tab.has_text(css(".adding"), "write [...] or […]")
  tab.click("Type or paste a copy")
  expect tab.has_text(css("dialog"), "write [...] or […]")
}
