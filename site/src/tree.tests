import test_tabs { css }
import ./rules/helpers { judged_by_a, with_slips }
import ./visits { heading, judge, open_page }

with test_tabs

test "the evidence lists each group, with its slips and its places" {
  tab = open_page()
  judge(tab, "1 s1 1 1 1 1 1 s2 1 1 1 1")
  tab.click("Tree")
  expect tab.texts(css("tbody tr")) == [
    "C D 3 Family α 1 5 11",
    "C D E F 2 Family β 3 9",
    "E F 3 Family γ 4 7 12",
    "B D 1 Outweighed by C D 10",
    "B F 1 Outweighed by E F 11",
  ]
  expect tab.name_of(css(".family-tree svg"))
    == "A tree in which α has C D, β has C D E F, γ has E F"
  expect tab.texts(css(".family-tree li"))[2] == "C The abbot's copy"
  tab.click("Go to place 10")
  expect heading(tab) == "Place 10 of 12"
}

test "two groups that are tied are both left out of the tree" {
  tab = open_page(with_slips(4, ["BC", "CD"]))
  tab.click("Tree")
  expect tab.texts(css("tbody tr")) == ["B C 1 Tied with C D 1", "C D 1 Tied with B C 2"]
  expect tab.count(css(".family")) == 0
}

test "a family is dotted until it has a second slip" {
  tab = open_page()
  judge(tab, "1")
  expect tab.count(css(".slender")) == 1
  tab.click("Place 5: Open")
  judge(tab, "1")
  expect tab.count(css(".slender")) == 0 and tab.count(css(".family")) == 1
}

test "a dropped line is listed as one slip" {
  tab = open_page(judged_by_a(["a ka kha ga z", "a ka khi ga z", "a z", "a z"]))
  tab.click("Tree")
  expect tab.texts(css("tbody tr")) == ["C D 1 Family α 1 2 3"]
}

test "a text in which everything is mere spelling has no families" {
  tab = open_page()
  judge(tab, "s1 s1 s2 s1 s1 s1 s1 s2 s1 s1 s3 s1")
  tab.click("Tree")
  expect tab.is_visible("No two copies share a rejected reading yet.")
  expect tab.count(css(".family")) == 0
}
