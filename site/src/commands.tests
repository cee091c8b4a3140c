import test_tabs { css, open_tab, wait }
import ./rules/helpers { work_of }
import ./visits { edited_text, evidence, heading, judge, open_page, standings, tally }

with test_tabs

test "the keys give verdicts and move among the places" {
  tab = open_page()
  for key in ["2", "s", "1", "right", "left", "left"] { tab.press(key) }
  expect heading(tab) == "Place 2 of 12"
  expect standings(tab) == ["Printed", "Mere spelling"]
  tab.press("left")
  tab.press("1")
  expect standings(tab) == ["Rejected", "Printed"]
  tab.press("n")
  expect heading(tab) == "Place 3 of 12"
}

test "only nine readings have keys, and a tenth is chosen by its button" {
  forms = ["kha", "khi", "khu", "khe", "kho", "ca", "ci", "cu", "ce", "co"]
  tab = open_page(work_of(forms.map(form => "ka {form} ga")))
  expect tab.texts(css(".candidate kbd")) == List.filled_by(9, i => "{i + 1}")
  expect tab.texts(css(".candidate:not(:has(kbd)) .reading")) == ["co"]
  tab.press("0")
  expect tally(tab) == "0 decided, 1 open"
  tab.click("Choose reading 10")
  expect edited_text(tab) == "ka 1co ga" and evidence(tab).is_empty()
}

test "a key that's held down, or typed in a remark, doesn't run through the queue" {
  tab = open_page()
  tab.key_down("1")
  tab.key_repeat("1")
  tab.key_repeat("1")
  tab.key_up("1")
  tab.type("Remark, for the notes", "folio 12")
  expect tally(tab) == "1 decided, 11 open"
}

test "the last verdict can be amended from the next place" {
  tab = open_page()
  tab.click("Place 11: Open")
  judge(tab, "1")
  tab.click("Call it spelling: reading 2 of place 11")
  expect heading(tab) == "Place 12 of 12"
  expect tab.texts(css(".last .badge")) == ["Printed", "Mere spelling", "Rejected"]
  expect tab.name_of(css(".family-tree svg")) == "A tree in which α has C D"
}

test "Undo takes back a verdict and returns to its place, and Redo gives it again" {
  tab = open_page()
  expect tab.is_disabled("Undo")
  judge(tab, "1 s1")
  tab.click("Undo")
  expect heading(tab) == "Place 2 of 12" and tally(tab) == "1 decided, 11 open"
  tab.press("ctrl+z")
  expect tally(tab) == "0 decided, 12 open"
  tab.click("Redo")
  tab.reload()
  expect tally(tab) == "1 decided, 11 open"
}

test "Undo can't erase another tab's verdict" {
  (first, second) = (open_page(), open_tab("/"))
  judge(first, "1")
  judge(second, "1")
  expect first.is_disabled("Undo") and second.is_enabled("Undo")
}

test "the help lists the keys, and takes no verdicts while it's open" {
  tab = open_page()
  tab.press("?")
  expect tab.has_text(css("dialog"), "Next open place")
  tab.press("1")
  tab.click("Close")
  expect tally(tab) == "0 decided, 12 open"
}

test "the arrows that move among the tabs don't also move the queue" {
  tab = open_page()
  tab.click("Place 5: Open")
  tab.click("Places")
  tab.press("left")
  expect heading(tab) == "Place 5 of 12"
}

test "a pause between S and the number doesn't turn mere spelling into a rejection" {
  tab = open_page()
  tab.press("s")
  wait(3s)
  tab.press("1")
  expect tab.texts(css(".last .badge")) == ["Printed", "Mere spelling"]
}

const spelling_prompt = "Mere spelling: press the number of the form to print, or Escape."

test "a number means what the page says it will, whatever was pressed before and however slowly" {
  set_time_limit(2m)
  keys = ["s", "shift+s", "escape", "x", "right"]
  tab = open_page()
  var is_spelling = false
  for key in [each(keys), each(keys)] {
    tab.press(key)
    wait(10s)
    if key != "x" { is_spelling = key is "s" | "shift+s" }
    expect tab.is_visible(spelling_prompt) == is_spelling
  }

  tab.press("1")
  expect tab.texts(css(".last .badge"))[1] == if is_spelling { "Mere spelling" } else { "Rejected" }
  expect not tab.is_visible(spelling_prompt)
}

test "S is forgotten once the place has been left, or decided with a button" {
  tab = open_page()
  tab.press("s")
  for button in ["Next place", "Previous place"] { tab.click(button) }
  expect not tab.is_visible(spelling_prompt)
  tab.press("s")
  judge(tab, "1")
  tab.click("Undo")
  expect not tab.is_visible(spelling_prompt)
}
