import test_tabs { css, wait }
import ./rules/helpers { work_of }
import ./visits { heading, judge, open_page }

with test_tabs

test "the table has each place with its verdict, and a search in Wylie finds Tibetan" {
  tab = open_page(work_of(["ཀ་ཟ་ཁ་ཟ་ག", "ཀི་ཟ་ཁི་ཟ་གི"]))
  judge(tab, "2 s1")
  tab.click("Places")
  expect tab.texts(css("tbody tr"))
    == ["1 ka A ki B Chosen", "2 kha A khi B Mere spelling", "3 ga A gi B Open"]
  expect tab.texts(css("[data-standing=printed] .reading")) == ["ki", "kha"]
  expect tab.texts(css("[data-standing=rejected] .reading")) == ["ka"]

  tab.type(css("input[type=search]"), "khi")
  wait(1s)
  expect tab.count(css("tbody tr")) == 1
  tab.click("Go to place 2")
  expect heading(tab) == "Place 2 of 3"
}
