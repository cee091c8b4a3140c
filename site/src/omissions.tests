import test_tabs { css }
import ./rules/helpers { following, judged_by_a, lacking, litany_lines, work_of }
import ./visits { evidence, judge, open_page, tally }

with test_tabs

const whole = "ka kha ga nga ca cha ja nya ta tha"
const lacks_seven = "ka kha tha"
const lacks_ca = "ka kha ga nga cha ja nya ta tha"

// A is whole, and its reading is chosen at every place.
fn evidence_from(others: [Text]) -> List<Text> {
  evidence(open_page(judged_by_a([whole.text()] + others)))
}

test "a gap inside another makes no group, and the note still has both" {
  tab = open_page(judged_by_a([whole, lacks_seven, lacks_ca]))
  expect evidence(tab).is_empty()
  tab.click("Edition")
  expect tab.texts(css(".variants"))[1] == "ca] A · omitted B C"
}

test "copies that lack just the same stretch are a family, apart from those that lack more" {
  expect evidence_from([lacks_seven, lacks_ca, lacks_seven, lacks_ca])
    == ["B D 1 Family α 1 2 3", "C E 1 Family β 2"]
}

test "gaps that overlap make no group" {
  expect evidence_from(["ka kha ca cha ja nya ta tha", "ka kha ga cha ja nya ta tha"]).is_empty()
}

test "a shared gap is one slip, though another copy differs inside it" {
  expect evidence_from([lacks_seven, lacks_seven, whole.replace("ca", "ci")])
    == ["B C 1 Family α 1 2 3"]
}

test "the advice takes different gaps for no evidence, before the verdict or after it" {
  tab = open_page(work_of([whole, lacks_seven, lacks_ca]))
  advice = "These copies lack different stretches, which is no evidence of kinship."
  tab.click("Next place")
  expect tab.texts(css(".advice")) == ["Only in Copy 1.", advice]
  tab.click("Choose reading 1")
  tab.click("Place 2: Chosen")
  expect tab.texts(css(".advice")) == [advice]
}

test "the advice speaks of each shared gap by itself" {
  copies: List<Text> = [whole, lacks_seven, lacks_ca, lacks_seven, lacks_ca, "ka tha"]
  tab = open_page(judged_by_a(copies))
  tab.click("Place 3: Chosen")
  expect tab.texts(css(".advice")) == [
    "These copies lack different stretches. "
      + "B D: Evidence that B D descend from one source, α. "
      + "C E: Evidence that C E descend from one source, β. "
      + "F: One copy's own slip is no evidence of kinship.",
  ]
}

test "22 lines that two copies of a litany lack are one place and one slip" {
  (full, short) = (litany_lines().join(""), lacking(litany_lines(), 33, 55))
  (copies, verdict, row) = each(
    ([full, short, short], "1", "B C 1 Family α 1"),
    ([short, short, full], "2", "A B 1 Family α 1"),
  )

  tab = open_page(work_of(copies))
  expect tally(tab) == "0 decided, 1 open"
  judge(tab, verdict)
  expect evidence(tab) == [row]
}

test "a long omission doesn't hide a family that has five slips" {
  lines = litany_lines()
  altered = lines[..95].list() + lines[95..].map(line => line.replace("yin", "min"))
  tab = open_page(work_of([
    lines.join(""),
    lacking(lines, 33, 55),
    lacking(altered, 33, 55),
    altered.join(""),
  ]))

  expect tally(tab) == "0 decided, 6 open"
  judge(tab, "1 1 1 1 1 1")
  expect evidence(tab) == ["C D 5 Family α 2 3 4 5 6", "B C 1 Outweighed by C D 1"]
}

const aggregates: List<Text> = [
  "tshor ba dang/ 'du shes dang/ 'du byed dang/ rnam par shes pa",
  "tshor ba dang/ 'du shes dang/ rnam par shes pa",
  "tshor ba dang/ 'du byed dang/ rnam par shes pa",
]

test "copies that drop different phrases of a list make no group, in any order" {
  order = each([0, 1, 2], [0, 2, 1], [1, 0, 2], [1, 2, 0], [2, 0, 1], [2, 1, 0])
  whole_at = order.find(0) else panic("one copy is whole")
  expect evidence(open_page(following(work_of(order.map(it => aggregates[it])), whole_at))) == []
}

test "of three copies that drop a phrase, just the two that drop the same one are a family" {
  tab = open_page(judged_by_a(aggregates + [aggregates[1]]))
  [row] = evidence(tab) else panic("there should be just one group")
  expect row.starts_with("B D 1 Family α")
}
