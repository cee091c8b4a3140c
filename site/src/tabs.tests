// The same work, open in more than one tab.
import json
import test_tabs
import ./rules/helpers { following, work_of }
import ./visits { judge, open_page, tally }

with test_tabs

test "a tab that was asleep doesn't erase the verdicts that another gave meanwhile" {
  work = work_of(["ka z ka z ka", "ki z ki z ki"])
  tab = open_page(work)
  tab.store(:unsent, "work", json.encode(following(work, 1)), is_heard: false)
  judge(tab, "1")
  tab.reload()
  expect tally(tab) == "3 decided, 0 open"
}
