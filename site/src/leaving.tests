// Nothing that the editor has made goes without a warning when the page is closed or reloaded.
import test_tabs { BrowserTab }
import ./rules/helpers { work_of }
import ./visits { judge, open_page }

with test_tabs

test "the browser asks before a reload throws away a copy that's being typed" {
  tab = open_page()
  tab.click("Copies")
  tab.click("Type or paste a copy")
  tab.type("Text", "ka kha ga")
  tab.reload()
  expect tab.browser_messages() == ["Leave site?"]
}

type Making = remark | title | name | text | correction | unsaved_verdict

fn begin(making: Making) -> BrowserTab {
  tab = open_page(work_of(["ka z ka", "ki z ki\r\n"]))
  if making is not :remark | :unsaved_verdict { tab.click("Copies") }
  if making is :name | :text { tab.click("Type or paste a copy") }
  if making == :correction { tab.click("Correct copy B") }
  match making {
    :remark => tab.type("Remark, for the notes", "So the commentary.")
    :title => tab.type("Title", " Refuge ")
    :name => tab.type("Name", "Derge")
    :text | :correction => tab.type("Text", "ku z ku")
    :unsaved_verdict => {
      tab.set_storage_full(true)
      judge(tab, "1")
    }
  }

  tab
}

fn finish(making: Making, tab: BrowserTab) {
  match making {
    :remark | :title => tab.press("tab")
    :name | :text => {
      tab.click("Cancel")
      tab.click("Discard")
    }
    :correction => tab.click("Save and align")
    :unsaved_verdict => {
      tab.set_storage_full(false)
      judge(tab, "1")
    }
  }
}

test "the browser asks before leaving just while something is neither saved nor discarded" {
  set_time_limit(2m)
  (making, is_finished) = (each(Making.all), each(false, true))
  tab = begin(making)
  if is_finished { finish(making, tab) }
  tab.reload()
  expect tab.browser_messages().is_empty() == is_finished
}

test "a form that has only been looked at goes without a question" {
  tab = open_page(work_of(["ka\r\nkha"]))
  tab.click("Copies")
  tab.click("Correct copy A")
  tab.click("Cancel")
  tab.click("Correct copy A")
  tab.reload()
  expect tab.browser_messages().is_empty()
}
