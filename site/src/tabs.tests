// The same work, open in more than one tab.
import json
import test_tabs { BrowserTab, css, open_tab }
import ./rules/helpers { following, work_of }
import ./rules/work { Work }
import ./visits { downloaded, judge, open_page, standings, tally }

with test_tabs

test "a tab that was asleep doesn't erase the verdicts that another gave meanwhile" {
  work = work_of(["ka z ka z ka", "ki z ki z ki"])
  tab = open_page(work)
  tab.reload()
  tab.store(:unsent, "work", json.encode(following(work, 1)), is_heard: false)
  judge(tab, "1")
  tab.reload()
  expect tally(tab) == "3 decided, 0 open"
}

type Change = verdict | toggle | remark | title | removal | new_text | undo

fn make(change: Change, tab: BrowserTab) {
  if change is :title | :removal | :new_text { tab.click("Copies") }
  match change {
    :verdict => judge(tab, "1")
    :toggle => tab.click("Call it spelling: reading 2 of place 1")
    :remark => tab.type("Remark, for the notes", "So the commentary.")
    :title => tab.type("Title", "Refuge")
    :removal => tab.click("Remove copy B")
    :new_text => {
      tab.click("Begin a new text")
      tab.click("Replace it")
    }
    :undo => tab.click("Undo")
  }

  tab.click("Choose")
}

test "no change is saved over work that this tab hasn't seen, and the tab then shows that work" {
  set_time_limit(2m)
  change = each(Change.all)
  work = work_of(["ka z ka z ka", "ki z ki z ki"])
  newer = json.encode(following(work, 1))
  tab = open_page(work)
  judge(tab, "1")
  tab.store(:unsent, "work", newer, is_heard: false)
  make(change, tab)
  expect tab.stored(:unsent, "work") == newer
  expect tally(tab) == "3 decided, 0 open" and tab.is_disabled("Undo")
  expect tab.screen().contains("That wasn't saved") and not tab.screen().contains("Removed")
}

test "a copy that's typed in a tab that was asleep stays in its form, and can be saved again" {
  tab = open_page(work_of(["ka"]))
  tab.store(:unsent, "work", json.encode(work_of(["ka", "ki"])), is_heard: false)
  tab.click("Copies")
  tab.click("Type or paste a copy")
  tab.type("Name", "New")
  tab.type("Text", "ku")
  tab.click("Save and align")
  tab.click("Save and align")
  expect tab.texts(css(".about p")) == ["ka", "ki", "ku"]
}

test "a form that was left open doesn't overwrite a copy of another text" {
  tab = open_page(work_of(["ka", "ki"]))
  tab.click("Copies")
  tab.click("Correct copy B")
  tab.store(:unsent, "work", json.encode(work_of(["kha", "khi"])))
  tab.type("Name", "Renamed")
  tab.click("Save and align")
  expect tab.texts(css(".about p")) == ["kha", "khi", "ki"]
  expect tab.is_visible("Saved Renamed as a new copy, since another tab changed the old one.")
}

test "after a failed save, a tab neither erases another's work nor drops its own" {
  (first, second) = (open_page(work_of(["ka z ka z ka", "ki z ki z ki"])), open_tab("/"))
  first.set_storage_full(true)
  make(:title, first)
  first.set_storage_full(false)
  make(:remark, second)
  judge(second, "2")

  first.click("Place 3: Open")
  for _ in 0..2 {
    judge(first, "1")
    expect first.screen().contains("That wasn't saved") and not first.screen().contains("caught up")
    expect first.texts(css("h1")) == ["Refuge"]
  }

  expect first.has_text(css(".alert"), "Download this tab's edition")
  expect downloaded(first).contains(`"Refuge"`)
  first.reload()
  first.click("Place 1: Chosen")
  expect first.value("Remark, for the notes") == "So the commentary."
  expect standings(first) == ["Rejected", "Printed"]
}

fn shown_as_decided(tab: BrowserTab) -> List<Int> {
  [0, 1, 2].filter(it => tab.is_visible("Place {it + 1}: Chosen"))
}

fn saved_as_decided(tab: BrowserTab) -> List<Int> {
  work = json.decode<Work>(tab.stored(:unsent, "work") else panic("the work was saved"))
  [0, 1, 2].filter(it => work.places[it].verdict is not none)
}

// Each place is decided in either tab, with storage full or not, and tried again if that's refused.
test "whichever saves fail, no verdict goes from storage or from a tab that showed it" {
  set_time_limit(5m)
  tabs = [open_page(work_of(["ka z ka z ka", "ki z ki z ki"])), open_tab("/")]
  for index in 0..3 {
    tab = tabs[if index == 0 { 0 } else { each(0, 1) }]
    tab.set_storage_full(each(false, true))
    for _ in 0..2 {
      (saved, shown) = (saved_as_decided(tab), tabs.map(it => shown_as_decided(it)))
      if shown_as_decided(tab).has(index) { break }
      tab.click("Place {index + 1}: Open")
      judge(tab, "1")

      expect saved.all(it => saved_as_decided(tab).has(it))
      for i, was in shown { expect was.all(it => shown_as_decided(tabs[i]).has(it)) }
      is_up_to_date = shown_as_decided(tab) == saved_as_decided(tab)
      expect is_up_to_date
        or (tab.count(css(".alert")) == 1 and not tab.screen().contains("caught up"))
    }
  }
}
