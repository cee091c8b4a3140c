// Work and editions as earlier builds wrote them. rules/older_forms.stet lists the forms.
// They're spelled out here, so that they stay as they were when today's types change.
import json
import test_tabs { BrowserTab, css }
import ./rules/edition_file
import ./rules/helpers { judged_by_a, transcripts }
import ./rules/work { Witness, Work }
import ./visits {
  downloaded, downloaded_copy, edited_text, evidence, open_edition, open_page, standings,
}

with test_tabs

fn witnesses(count: Int) -> List<Witness> {
  transcripts(List.filled(count, "")).map(it => it.witness)
}

// The first version of each type was saved with no number.
fn versioned(version: Int, fields: Str) -> Text {
  "\{" + (if version > 1 { "\"stet_version\":{version}," } else { "" }) + fields + "}"
}

// `rest` has the verdict and any remark.
fn older_place(version: Int, readings: List<Text>, rest: Str, before: Str = "") -> Text {
  versioned(
    version,
    `"before":` + json.quote(before) + `,"readings":` + json.encode(readings) + "," + rest,
  )
}

fn older_work(version: Int, copy_count: Int, places: [Text], ending: Str = "") -> Text {
  copies =
    witnesses(copy_count).map(it => `{"siglum":"` + it.siglum + `","name":"` + it.name + `"}`)
  versioned(
    version,
    `"title":"Older","ending":`
      + json.quote(ending)
      + `,"witnesses":[`
      + copies.join(",")
      + `],"places":[`
      + places.join(",")
      + "]",
  )
}

fn older_edition(copy_count: Int, text: Str, notes: Str) -> Text {
  copies = witnesses(copy_count).map(it => "{it.siglum} \"{it.name}\"\n").join("")
  "An edition made with Choose Among the Readings\n\nTITLE\n\"Older\"\n\nCOPIES\n{copies}\n"
    + "TEXT\n{text}\n\nNOTES\n{notes}\n\nEND"
}

fn with_work(saved: Str) -> BrowserTab {
  tab = open_page()
  tab.store(:unsent, "work", saved)
  tab.reload()
  tab
}

fn with_edition(file: Str) -> BrowserTab {
  tab = open_page()
  tab.click("Copies")
  open_edition(tab, file)
  tab.click("Choose")
  tab
}

// ## From when ‘ and ༀ were words of their own

test "a spelling that an earlier version saved is still a spelling" {
  verdict = `"remark":"","verdict":{"printed":"ga 'di","spellings":["ga 'di","gya di"]}`
  tab = with_work(older_work(1, 2, [older_place(1, ["ga 'di", "gya ‘di"], verdict)]))
  expect standings(tab) == ["Printed", "Mere spelling"]
}

fn upgraded_standings(readings: List<Text>, verdict: Str) -> List<Str> {
  work =
    json.decode_saved<Work>(older_work(1, 3, [older_place(1, readings, `"verdict":` + verdict)]))
  expect json.decode_saved<Work>(json.encode(work)) == work
  work.places[0].surviving().map(reading => work.places[0].standing(reading).name)
}

test "work from when ‘ and ༀ were words of their own has nothing newly rejected" {
  expect upgraded_standings(
    ["ga 'di ", "gya ‘di ", "gi ‘di "],
    `{"printed":"ga 'di ","spellings":["gya di"]}`,
  ) == ["printed", "spelling", "rejected"]
  expect upgraded_standings(["ka ", "ka ‘", "ki "], `{"printed":"ka ","spellings":[]}`)
    == ["printed", "spelling", "rejected"]
  expect upgraded_standings(["ༀ མ", "ༀ མཱ", "ཨོཾ མ"], `{"printed":"ༀ མ","spellings":["ༀ མཱ"]}`)
    == ["printed", "spelling", "spelling"]
}

test "a verdict that's saved today isn't upgraded again" {
  work = judged_by_a(["ka ‘di z", "ki di z"])
  expect json.decode_saved<Work>(json.encode(work)) == work
}

test "an edition from when ‘ and ༀ were words of their own still opens, with every copy intact" {
  tab = with_edition(
    older_edition(
      3,
      "⟦1 ka 'di ⟧z ⟦2 ༀ ⟧z",
      """
        1 rejected in B "ka ‘di "
        1 rejected in C "ka/ "
        2 rejected in B C "ཨོཾ "
        """,
    )
  )
  expect standings(tab) == ["Printed", "Mere spelling", "Rejected"]
  expect downloaded_copy(tab, "B: Copy 2") == "ka ‘di z ཨོཾ z"
}

// ## From before there were joins

test "work that was saved before there were joins opens with none" {
  verdict = `"remark":"","verdict":{"printed":"yod","spellings":[]}`
  tab = with_work(older_work(1, 3, [older_place(2, ["yod", "med", "myed"], verdict)]))
  expect standings(tab) == ["Printed", "Rejected", "Rejected"] and tab.count(css(".joined")) == 0
  tab.click("Join to med: reading 3 of place 1")
  expect evidence(tab) == ["B C 1 Family α 1"]
}

// ## From before there were losses

test "older work opens as it was, and its marks take effect when a copy is next saved" {
  places = [
    older_place(2, ["a ", "e "], `"remark":"","verdict":{"printed":"a "}`),
    older_place(
      2,
      ["ka kha ", "ka [...] "],
      `"remark":"","verdict":{"printed":"ka kha "}`,
      before: "ta ",
    ),
  ]

  edition = older_edition(
    2,
    "⟦1 a ⟧ta ⟦2 ka kha ⟧ga",
    """
      1 rejected in B "e "
      2 rejected in B "ka [...] "
      """,
  )

  tab = if each(false, true) {
    with_edition(edition)
  } else {
    with_work(older_work(1, 2, places, ending: "ga"))
  }

  tab.reload()
  expect edited_text(tab) == "1a ta 2ka kha ga"
  expect tab.texts(css(".notes li")) == ["a] A · e B", "ka kha] A · ka [...] B"]
  tab.click("Copies")
  tab.click("Correct copy A")
  tab.click("Save and align")
  expect edited_text(tab) == "1a ta ka ⌈Bkha B⌉ga"
  expect tab.texts(css(".notes li")) == ["a] A · e B", "B is lost at “kha”"]
}

// ## From when quotation marks and full stops were letters

test "an edition from when a quotation mark was a letter opens, with every copy exact" {
  tab = with_edition(older_edition(3, "ཞེས་⟦1 ‘ཆོས་’གསུངས།⟧", `1 rejected in B C "ཆོས་གསུངས།"`))
  expect evidence(tab) == []
  expect ["A: Copy 1", "B: Copy 2", "C: Copy 3"].map(it => downloaded_copy(tab, it))
    == ["ཞེས་‘ཆོས་’གསུངས།", "ཞེས་ཆོས་གསུངས།", "ཞེས་ཆོས་གསུངས།"]
}

// Back then, B's reading was called mere spelling and C's was joined to D's. E's was joined to F's,
// which now has the same words as D's, and G's was joined to H's, which now has the printed words.
const joined_readings: List<Text> = [
  "ka kha", "ki.khi", "ko", "ku.khu", "ke", "ku khu", "kau", "ka.kha",
]

fn work_with_joins() -> Text {
  verdict = `"verdict":{"printed":"ka kha","spellings":["ki.khi"],`
    + `"joins":{"ko":1,"ku.khu":1,"ke":2,"ku khu":2,"kau":3,"ka.kha":3}}`
  older_work(2, 8, [older_place(2, joined_readings, verdict)])
}

fn edition_with_joins() -> Text {
  older_edition(
    8,
    "⟦1 ka kha⟧",
    """
      1 spelling in B "ki.khi"
      1 rejected in C "ko"
      1 rejected and joined with C in D "ku.khu"
      1 rejected in E "ke"
      1 rejected and joined with E in F "ku khu"
      1 rejected in G "kau"
      1 rejected and joined with G in H "ka.kha"
      """,
  )
}

test "older work and editions keep their spellings and joins, with nothing newly rejected" {
  tab = if each(false, true) {
    with_work(work_with_joins())
  } else {
    with_edition(edition_with_joins())
  }

  tab.reload()
  expect standings(tab)
    == ["Printed", "Mere spelling"] + List<Text>.filled(5, "Rejected") + ["Mere spelling"]
  expect evidence(tab) == ["C D E F 1 Family α 1"]
  edition = edition_file.read(downloaded(tab))
  expect List.filled_by(8, witness => edition.rebuild(witness)) == joined_readings
}

test "a reading that now has the words of a joined one is in that join, and is noted so" {
  tab = with_edition(
    older_edition(
      5,
      "⟦1 ka kha⟧",
      """
        1 rejected in B "ko"
        1 rejected and joined with B in C "ku.khu"
        1 rejected in D "ku khu"
        1 rejected in E "ke"
        """,
    )
  )
  expect evidence(tab) == ["B C D 1 Family α 1"]
  expect downloaded(tab).cut_text("NOTES\n").1 == """
    1 rejected in B "ko"
    1 rejected and joined with B in C "ku.khu"
    1 rejected and joined with B in D "ku khu"
    1 rejected in E "ke"

    END

    """
}

test "an edition whose joins don't add up is still refused, if it has no such punctuation" {
  tab = with_edition(
    edition_with_joins().replace("ki.", "ki ").replace("ku.", "ku ").replace("ka.", "ka ")
  )
  expect tab.is_visible("edition.txt is damaged. The notes on place 1 don't add up.")
}
