import test_tabs { BrowserTab, css, open_tab }
import ./rules/helpers { work_of }
import ./visits { heading, judge, open_page, standings, tally }

with test_tabs

fn readings(tab: BrowserTab) -> List<Text> { tab.texts(css(".candidate .what")) }

test "a first visit has every place open, with its readings and who has them" {
  tab = open_page()
  expect heading(tab) == "Place 1 of 12" and tally(tab) == "0 decided, 12 open"
  expect readings(tab) == ["thos A B E F", "thob C D"]
  expect standings(tab).is_empty()
}

test "a verdict moves on to the next open place, and lasts through a reload" {
  tab = open_page()
  tab.click("Next place")
  judge(tab, "s2")
  tab.click("Place 1: Open")
  judge(tab, "2")
  expect heading(tab) == "Place 3 of 12" and tally(tab) == "2 decided, 10 open"

  states = ["Place 1: Chosen", "Place 2: Mere spelling", "Place 3: Open"].map(
    bead => tab.attribute(bead, "data-state")
  )
  expect states == ["chosen", "spelling", "open"]

  tab.reload()
  expect heading(tab) == "Place 3 of 12"
  tab.click("Place 2: Mere spelling")
  expect standings(tab) == ["Mere spelling", "Printed"]
  tab.click("Place 1: Chosen")
  expect standings(tab) == ["Rejected", "Printed"]
  tab.click("Reopen this place")
  expect heading(tab) == "Place 1 of 12" and tally(tab) == "1 decided, 11 open"
}

test "a double click decides only one place" {
  tab = open_page()
  tab.double_click("Choose reading 1")
  expect tally(tab) == "1 decided, 11 open"
}

test "one reading can be called spelling while another stays rejected" {
  tab = open_page()
  tab.click("Place 11: Open")
  judge(tab, "1")
  tab.click("Previous place")
  tab.click(css(`.candidate [aria-label="Call it spelling: reading 2 of place 11"]`))
  expect standings(tab) == ["Printed", "Mere spelling", "Rejected"]
  tab.click(css(`.candidate [aria-label="Reject it: reading 2 of place 11"]`))
  expect standings(tab) == ["Printed", "Rejected", "Rejected"]
}

test "an omission and a line break can both be seen" {
  tab = open_page(work_of(["ka kha ga nga ca", "ka ga nga\nca"]))
  expect readings(tab) == ["kha A", "omitted B"]
  expect tab.texts(css(".advice")) == ["Only in Copy 1.", "Only in Copy 2."]
  judge(tab, "2")
  expect readings(tab) == ["nga␣ A", "nga↵ B"]
  expect tab.is_visible("Only the punctuation differs. Which should be printed?")
}

test "a remark stays with the place that it was typed at" {
  tab = open_page(work_of(["ka kha ga", "ki kha gi"]))
  tab.type("Remark, for the notes", "See the commentary.")
  judge(tab, "1")
  expect tab.value("Remark, for the notes") == ""
  tab.click("Previous place")
  expect tab.value("Remark, for the notes") == "See the commentary."
}

test "two tabs that work at once keep each other's verdicts" {
  (first, second) = (open_page(), open_tab("/"))
  judge(first, "1")
  second.click("Place 5: Open")
  judge(second, "1")
  judge(first, "s1")
  expect tally(first) == "3 decided, 9 open" and tally(second) == tally(first)
}

fn tree(tab: BrowserTab) -> Text { tab.name_of(css(".family-tree svg")) }

fn advice(tab: BrowserTab) -> List<Text> { tab.texts(css(".advice")) }

test "a shared rejected reading draws copies together, and a shared spelling doesn't" {
  tab = open_page()
  expect tree(tab) == "A tree with no families yet"
  judge(tab, "1 s1")
  expect tree(tab) == "A tree in which α has C D"
  judge(tab, "1 1")
  expect tree(tab) == "A tree in which α has C D, β has C D E F, γ has E F"
  expect tab.texts(css(".family text")) == ["α", "γ", "β"]

  tab.click("Place 1: Chosen")
  expect advice(tab) == ["Evidence that C D descend from one source, α."]
  tab.click("Call it spelling: reading 2 of place 1")
  expect tree(tab) == "A tree in which α has C D E F, β has E F"
  expect advice(tab) == ["A spelling is no evidence of kinship."]
}

test "the tree's lines lead to the right rows, in the colors of their readings" {
  tab = open_page(work_of(["ka z kha", "ki z kha", "ka z khi"]))
  judge(tab, "2")
  expect tab.texts(css(".family-tree li")) == ["A kha", "C khi", "B kha"]
  expect tab.attribute(css(".family circle"), "cy") == "40"
  expect tab.attribute(css(`.descent[data-hue="2"]`), "d")
    == "M 128 40 C 184 40 184 60 240 60 L 240 60"
  expect tab.attribute(css(".descent:not([data-hue])"), "d")
    == "M 16 70 C 72 70 72 40 128 40 L 128 40"
}

test "the tree informs later places, and leaves them open" {
  tab = open_page()
  judge(tab, "1 s1 1 1 1 1 1 s2")
  expect heading(tab) == "Place 9 of 12" and standings(tab).is_empty()
  expect readings(tab) == ["ma A B", "omitted C D E F"]
  expect advice(tab) == [
    "No family is made of just these copies. Rejecting it would suggest one.",
    "Just family β. One slip in their source would explain it, so they speak with one voice.",
  ]

  judge(tab, "1")
  expect advice(tab)[1] == "Cuts across family α. If it's a slip, it was made twice or borrowed."
  judge(tab, "1")
  tab.click("Previous place")
  expect advice(tab) == ["It would join B D, but other evidence contradicts that."]
  tab.click("Place 6: Chosen")
  expect advice(tab) == ["One copy's own slip is no evidence of kinship."]
}

test "following one copy's punctuation settles nothing else, and is one step to undo" {
  tab = open_page(work_of(["a\nb c d e f g h", "a b c\nd e\nf g x", "a b c d e f g x"]))
  judge(tab, "1")
  expect tab.is_visible("Or settle all 2 such places by following one copy:")
  tab.click("Follow the punctuation of B")
  expect heading(tab) == "Place 4 of 4" and tally(tab) == "3 decided, 1 open"
  tab.click("Previous place")
  expect readings(tab) == ["e␣ A C", "e↵ B"] and standings(tab) == ["Mere spelling", "Printed"]
  tab.click("Place 1: Mere spelling")
  expect standings(tab) == ["Printed", "Mere spelling"]
  tab.click("Undo")
  expect tally(tab) == "1 decided, 3 open"
}

test "a long queue shows its beads a round at a time" {
  tab = open_page(work_of(["ka z ".repeat(30), "ki z ".repeat(30)]))
  expect tab.count(css(".bead")) == 27
  tab.click("Place 27: Open")
  judge(tab, "1")
  expect heading(tab) == "Place 28 of 30" and tab.count(css(".bead")) == 3
  expect tab.name_of(css(".bead[aria-current]")) == "Place 28: Open"
}

test "of a long passage that a copy omits, the leaf shows just the two ends" {
  passage = List.filled_by(300, n => "w{n} ").join("")
  tab = open_page(work_of(["ka {passage}kha", "ka kha"]))
  cells = tab.texts(css(".here .cell:first-child"))
  expect cells.size == 57
  expect cells[27..30] == ["w27", "… 244 more …", "w272"]
  expect readings(tab) == ["{passage}A", "omitted B"]
}
