// Quotation marks and full stops, which Wylie also uses for letters.
import test_tabs
import ./rules/helpers { following, judged_by_a, work_of }
import ./visits { evidence, open_page }

with test_tabs

test "two copies that differ from a third only in quotation marks or a full stop are no family" {
  (ours, theirs) = each(("ཞེས་‘ཆོས་’གསུངས།", "ཞེས་ཆོས་གསུངས།"), ("ka. kha ga", "ka.kha ga"))
  work = work_of([ours, theirs, theirs])
  expect open_page(work).is_visible("Only the punctuation differs. Which should be printed?")
  expect evidence(open_page(following(work, 0))) == []
}

test "the full stop of g.yag and the apostrophe of 'di are still parts of their words" {
  (ours, theirs) = each(("g.yag ga", "gyag ga"), ("ka 'di ga", "ka di ga"))
  expect evidence(open_page(judged_by_a([ours, theirs, theirs]))) == ["B C 1 Family α 1"]
}
