// Follows the example in README.md step by step, so change the two together.
import test_tabs { open_tab }
import ./visits { downloaded, evidence, tally, type_copy }

test "the README's example runs as shown" with test_tabs {
  tab = open_tab("/")
  tab.click("Copies")
  tab.click("Begin a new text")
  tab.type("Title", "Refuge")
  type_copy(tab, "Derge", "sangs rgyas chos dang tshogs kyi mchog rnams la")
  type_copy(tab, "Narthang", "sang rgyas chos dang tshogs kyi mchog la")
  type_copy(tab, "Lhasa", "sang rgyas chos dang tshogs gyi mchog la")

  tab.click("Choose")
  expect tally(tab) == "0 decided, 3 open"
  for key in ["1", "s", "1", "1"] { tab.press(key) }
  expect evidence(tab) == ["B C 2 Family α 1 3"]

  expect downloaded(tab) == """
    An edition made with Choose Among the Readings
    In the text, ⟦7 x⟧ prints x at place 7, and ⟦7?⟧ is a place that's still open.
    To rebuild a copy, put in each reading that the notes give for it.

    TITLE
    "Refuge"

    COPIES
    A "Derge"
    B "Narthang"
    C "Lhasa"

    TEXT
    ⟦1 sangs ⟧rgyas chos dang tshogs ⟦2 kyi ⟧mchog ⟦3 rnams ⟧la

    NOTES
    1 rejected in B C "sang "
    2 spelling in C "gyi "
    3 rejected in B C ""

    END

    """
  expect tab.downloads()[0].name == "Refuge (edition).txt"
}
