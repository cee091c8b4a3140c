import test_tabs { css, open_tab, role }
import ./visits { judge, open_page, tally }

with test_tabs

test "the copies are aligned around the first place, in either script" {
  tab = open_tab("/")
  tab.click("Wylie")
  expect tab.texts(css(".folio .margin .cell")) == ["A", "B", "C", "D", "E", "F"]
  expect tab.texts(css(".here .cell")) == ["thos", "thos", "thob", "thob", "thos", "thos"]
  expect tab.texts(css(`.here [data-hue="2"]`)) == ["thob", "thob"]
  expect tab.texts(css(".before .cell:first-child")) == ["'di", "skad", "bdag", "gis"]
  expect tab.texts(css(".after .differs .cell:nth-child(2)")) == ["cig", "rgod", "dpa'i"]
  tab.click("Tibetan")
  tab.reload()
  expect tab.texts(css(".here .cell [lang=bo]"))[1..3] == ["ཐོས་", "ཐོབ་"]
}

test "the practice text can be left for an empty desk" {
  tab = open_page()
  tab.click("Leave this practice text for your own")
  expect tab.value("Title") == "Untitled" and tab.count(css(".desk li")) == 0
  tab.click("Edition")
  expect tab.is_visible("There's no text yet. Add some under Copies.")
}

test "the page says how to begin, and where to go when every place is decided" {
  set_time_limit(2m)
  tab = open_page()
  expect tab.has_text(css(".guidance"), "These 6 copies differ in 12 places.")
  judge(tab, "1 s1 1 1 1 1 1 s2 1 1 1")
  expect tab.count(css(".guidance")) == 0
  judge(tab, "1")
  tab.click("Read the edition")
  expect tab.is_visible("No place is open.")
}

test "when the browser can't save, the page says so and the edition can still be downloaded" {
  tab = open_page()
  tab.set_storage_full(true)
  judge(tab, "2 1 1")
  expect tab.has_text(role(:alert), "couldn't save") and tally(tab) == "3 decided, 9 open"
  tab.click("Edition")
  tab.click("Download the edition")
  expect tab.downloads()[0].text().contains("⟦1 ཐོབ་⟧")

  tab.set_storage_full(false)
  tab.click("Choose")
  judge(tab, "1")
  tab.reload()
  expect tally(tab) == "4 decided, 8 open"
}

test "saved work that can't be read is reported" {
  tab = open_page()
  tab.store(:unsent, "work", `{"title": 3}`)
  expect tab.has_text(role(:alert), "can't be read")
  tab.reload()
  judge(tab, "1")
  expect tally(tab) == "1 decided, 11 open" and tab.stored(:unsent, "work.unread") == `{"title": 3}`
}

test "every screen fits a phone" {
  set_time_limit(2m)
  tab = open_page()
  tab.resize(360, 740)
  judge(tab, "1 s1 1 1 1 1")
  for screen in ["Places", "Tree", "Edition", "Copies", "Choose"] {
    tab.click(screen)
    expect not tab.overflows_horizontally(css("html"))
  }
}

test "no clicking about breaks the page" {
  set_time_limit(5m)
  open_page().run_random_steps(120)
}
