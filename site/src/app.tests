import test_tabs { css, open_tab }

with test_tabs

test "the copies are aligned around the first place, in either script" {
  tab = open_tab("/")
  tab.click("Wylie")
  expect tab.texts(css(".folio .margin .cell")) == ["A", "B", "C", "D", "E", "F"]
  expect tab.texts(css(".here .cell")) == ["thos", "thos", "thob", "thob", "thos", "thos"]
  expect tab.texts(css(".before .cell:first-child")) == ["'di", "skad", "bdag", "gis"]
  expect tab.texts(css(".after .differs .cell:nth-child(2)")) == ["cig", "rgod"]
  tab.click("Tibetan")
  tab.reload()
  expect tab.texts(css(".here .cell [lang=bo]"))[1..3] == ["ཐོས་", "ཐོབ་"]
}
