import json
import test_tabs { BrowserTab, css, open_tab }
import ./rules/helpers { judged_by_a, work_of }
import ./visits {
  downloaded, downloaded_copy, edited_text, evidence, judge, open_edition, open_page, tally,
}

with test_tabs

const whole = "ka kha ga nga ca cha ja nya ta tha"

const cut_short: List<Text> = [
  whole,
  "ka khi ga nga ca cha ji nya ti tha",
  "ka khi ga ngi ca cha ji nya ti tha",
  "ka khi ga ngi ca [...]",
]

fn expect_tree_with_d(tab: BrowserTab) {
  expect evidence(tab)
    == ["B C D 1 Family α 1", "C D 1 Family β 2", "Apart: B C 2 3 4 where D is lost"]
}

test "what's shared where a copy is lost is listed apart, and the advice goes by who survives" {
  tab = open_page(work_of(cut_short))
  expect tally(tab) == "0 decided, 4 open"
  judge(tab, "1 1")
  advice = "Just family α (B C D), as far as it survives here. "
    + "As D is lost, a slip here is listed apart, and counts for no family."
  expect tab.texts(css(".advice")) == ["Only in Copy 1.", advice]
  judge(tab, "1 1")
  expect tab.texts(css(".advice")) == [advice]
  expect_tree_with_d(tab)
}

test "marking a loss keeps the verdicts and mends the tree, until it's undone" {
  tab = open_page(judged_by_a(cut_short[..3] + ["ka khi ga ngi ca"]))
  unmarked = evidence(tab)
  expect unmarked == ["B C D 1 Family α 1", "B C 2 Family β 4 6", "C D 1 Outweighed by B C 2"]
  tab.click("Copies")
  tab.click("Correct copy D")
  tab.type("Text", "ka khi ga ngi ca [...]")
  tab.click("Save and align")
  expect_tree_with_d(tab)
  tab.click("Choose")
  expect tally(tab) == "4 decided, 0 open"
  tab.click("Undo")
  expect tally(tab) == "7 decided, 0 open" and evidence(tab) == unmarked
}

test "a dropped line with a loss inside it is one slip, and is listed apart too" {
  dropped = "ka kha nya ta tha"
  copies: List<Text> = [whole, "ka kha ga [...] cha ja nya ta tha", dropped, dropped]
  expect evidence(open_page(judged_by_a(copies)))
    == ["C D 1 Family α 1 3", "Apart: C D 1 2 where B is lost"]
}

test "a group that's listed apart says who is lost at each of its places" {
  slipped = "a ki b ki c ki"
  copies: List<Text> = ["a ka b ka c ka", slipped, slipped, "[...] c ka", "a ka b [...]"]
  tab = open_page(judged_by_a(copies))
  expect evidence(tab) == ["Apart: B C 3 1 where D is lost 2 where D E are lost 3 where E is lost"]
  expect tab.is_visible("None is shared yet where every copy in the tree survives.")
  tab.click("E: Copy 5")
  expect evidence(tab) == ["B C 1 Family α 3", "Apart: B C 2 1 2 where D is lost"]
}

test "a place shows who is lost there, and they have no reading" {
  tab = open_page(work_of(cut_short))
  expect tab.count(css(".absent")) == 0
  tab.click("Place 3: Open")
  expect tab.texts(css(".candidate .what")) == ["ja A", "ji B C"]
  expect tab.is_visible("D is lost here.")
  expect tab.texts(css(".here .cell")) == ["ja", "ji", "ji", "lost"]
  expect tab.count(css(".before .torn")) == 1 and tab.count(css(".after .torn")) == 3
  expect tab.texts(css(".family-tree li")) == ["A ja", "B ji", "C ji", "D lost"]
  tab.press("3")
  expect tally(tab) == "0 decided, 4 open"
  tab.click("Places")
  expect tab.texts(css(".all-readings"))[1..3] == ["nga A B ngi C D", "ja A ji B C lost in D"]
}

test "following a copy's punctuation leaves open the places where it's lost" {
  tab = open_page(work_of(["ka/ kha ga/ nga", "ka kha ga nga", "ka kha [...]"]))
  expect tab.is_visible("Those where it's lost stay open.")
  tab.click("Follow the punctuation of C")
  expect tally(tab) == "1 decided, 1 open" and tab.is_visible("C is lost here.")
}

test "the mark is explained where copies are added, and copies that agree have nothing to choose" {
  tab = open_page(work_of([whole, "ka kha [...] tha", "ka kha […] tha"]))
  expect tab.is_visible("The copies agree wherever they survive, so there's nothing to choose.")
  expect evidence(tab) == []
  tab.click("Copies")
  expect tab.has_text(css(".adding"), "write [...] or […]")
  tab.click("Type or paste a copy")
  expect tab.has_text(css("dialog"), "write [...] or […]")
}

// ## The edition

test "a loss has one note, the text shows its ends, and each place in it says who is lost" {
  tab = open_page(judged_by_a(cut_short))
  expect edited_text(tab) == "ka 1kha ga 2nga ca ⌈Dcha 3ja nya 4ta thaD⌉"
  expect tab.texts(css(".notes li")) == [
    "kha] A · khi B C D",
    "nga] A B · ngi C D",
    "D is lost from “cha” to “tha”",
    "ja] A · ji B C · lost in D",
    "ta] A · ti B C · lost in D",
  ]
  expect downloaded(tab).lines().filter(line => line.starts_with("D lost"))
    == [`D lost after place 2 and marked "[...]"`]
  tab.type("Text to show", "D: Copy 4")
  expect edited_text(tab) == "ka 1khi ga 2ngi ca [...]"
}

test "when the only whole copy is removed, the edition has one mark" {
  tab = open_page(work_of([whole, "ka kha [...] tha", "ka kha […] tha"]))
  expect edited_text(tab) == "ka kha ⌈B⌈Cga nga ca cha ja nya ta B⌉C⌉tha"
  expect tab.texts(css(".notes li"))
    == ["B", "C"].map(it => "{it} is lost from “ga” to “ta”").list()
  tab.click("Copies")
  tab.click("Remove copy A")
  expect edited_text(tab) == "ka kha ⌈B⌈C[...] B⌉C⌉tha" and tab.is_visible("No place is open.")
  expect tab.texts(css(".notes li"))[1] == "C is lost here, where no other copy has a syllable"
  tab.type("Text to show", "C: Copy 3")
  expect edited_text(tab) == "ka kha […] tha"
}

test "two fragments come back as typed from their edition, and still have no place" {
  copies: List<Text> = each(
    ["[...] ca cha ja nya ta tha", "ka kha ga nga ca cha [...]"],
    ["[...]ཅ་ཆ་ཇ་ཉ་ཏ་ཐ", "ཀ་ཁ་ག་ང་ཅ་ཆ་[...]"],
  )

  tab = open_page(work_of(copies))
  file = downloaded(tab)
  tab.store(:unsent, "work", json.encode(work_of([])))
  tab.click("Copies")
  open_edition(tab, file)
  expect edited_text(tab) == "⌈Aka kha ga nga A⌉ca cha ⌈Bja nya ta thaB⌉"
  expect ["A: Copy 1", "B: Copy 2"].map(it => downloaded_copy(tab, it)) == copies
}

// ## Leaving a copy out

test "a copy can be left out of the tree and put back, and the tree and its lists say so" {
  tab = open_page(judged_by_a(cut_short))
  tab.click("Tree")
  tab.click("D: Copy 4")
  expect evidence(tab) == ["B C 3 Family α 1 3 4"]
  expect tab.texts(css(".family-tree li")) == ["A Copy 1", "B Copy 2", "C Copy 3"]
  expect tab.is_visible("D is left out of the tree.")
  expect tab.has_text(css(".kinship > section:last-child"), "D is left out of the tree.")
  tab.click("Undo")
  expect tab.is_checked("D: Copy 4")
  expect_tree_with_d(tab)
  tab.click("Redo")
  tab.click("D: Copy 4")
  expect_tree_with_d(tab)
}

test "the advice ignores a copy that's left out, and says so" {
  tab = open_page(judged_by_a(cut_short[..3] + ["ka khu ga ngi ca [...]"]))
  tab.click("Tree")
  tab.click("D: Copy 4")
  tab.click("Choose")
  family = "Evidence that B C descend from one source, α."
  for (place, findings) in [
    (1, [family, "No copy in the tree has it."].list()),
    (2, ["One copy's own slip is no evidence of kinship."].list()),
    (3, [family].list()),
  ] {
    tab.click("Place {place}: Chosen")
    expect tab.texts(css(".advice")) == findings.map(it => "{it} D is left out of the tree.")
  }

  expect tab.is_visible("D is lost here.") and tab.has_text(css(".so-far"), "D is left out")
}

test "a join beside a loss is a family once the lost copy is left out, which changes no edition" {
  copies = ["yod", "med", "yin", "myin", "[...]"].map(form => "chos {form} pa")
  tab = open_page(work_of(copies))
  expect tab.count(css(".candidate")) == 4
  judge(tab, "1")
  tab.click("Join to yin: reading 4 of place 1")
  expect evidence(tab) == ["Apart: C D 1 1 where E is lost"]
  file = downloaded(tab)
  notes = tab.texts(css(".notes li"))
  tab.click("Tree")
  tab.click("E: Copy 5")
  tab.reload()
  expect evidence(tab) == ["C D 1 Family α 1"] and not tab.is_checked("E: Copy 5")
  expect downloaded(tab) == file and tab.texts(css(".notes li")) == notes
}

test "every copy can be left out" {
  tab = open_page(judged_by_a(cut_short))
  tab.click("Tree")
  tab.click("A: Copy 1")
  expect tab.name_of(css(".family-tree svg")) == "A tree in which α has B C D, β has C D"
  expect tab.count(css(".family")) == 2
  for label in ["B: Copy 2", "C: Copy 3", "D: Copy 4"] { tab.click(label) }
  expect evidence(tab) == []
  tab.click("Choose")
  expect tab.is_visible("A B C D are left out of the tree.")
}

test "a tab that leaves a copy out keeps what another tab has decided" {
  first = open_page(work_of(cut_short))
  second = open_tab("/")
  second.click("Tree")
  judge(first, "1")
  second.click("D: Copy 4")
  judge(first, "1 1")
  expect evidence(second) == ["B C 2 Family α 1 3"]
}
