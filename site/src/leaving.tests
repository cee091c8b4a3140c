// Nothing that the editor has made goes without a warning when the page is closed or reloaded.
import test_tabs
import ./visits { open_page }

with test_tabs

test "the browser asks before a reload throws away a copy that's being typed" {
  tab = open_page()
  tab.click("Copies")
  tab.click("Type or paste a copy")
  tab.type("Text", "ka kha ga")
  tab.reload()
  expect tab.browser_messages() == ["Leave site?"]
}
