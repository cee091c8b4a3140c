// Quotation marks and full stops, which Wylie also uses for letters.
import json
import test_tabs
import ./rules/edition_file
import ./rules/helpers { following, work_of }
import ./visits { downloaded, downloaded_copy, evidence, open_edition, open_page, standings }

with test_tabs

test "two copies that differ from a third only in quotation marks or a full stop are no family" {
  (ours, theirs) = each(("ཞེས་‘ཆོས་’གསུངས།", "ཞེས་ཆོས་གསུངས།"), ("ka. kha ga", "ka.kha ga"))
  work = work_of([ours, theirs, theirs])
  expect open_page(work).is_visible("Only the punctuation differs. Which should be printed?")
  expect evidence(open_page(following(work, 0))) == []
}

test "the full stop of g.yag and the apostrophe of 'di are still parts of their words" {
  (ours, theirs) = each(("g.yag ga", "gyag ga"), ("ka 'di ga", "ka di ga"))
  expect evidence(open_page(following(work_of([ours, theirs, theirs]), 0))) == ["B C 1 Family α 1"]
}

test "an edition from when a quotation mark was a letter opens, with every copy exact" {
  tab = open_page()
  tab.click("Copies")
  open_edition(tab, """
    An edition made with Choose Among the Readings

    TITLE
    "Older"

    COPIES
    A "One"
    B "Two"
    C "Three"

    TEXT
    ཞེས་⟦1 ‘ཆོས་’གསུངས།⟧

    NOTES
    1 rejected in B C "ཆོས་གསུངས།"

    END
    """)
  expect evidence(tab) == []
  expect ["A: One", "B: Two", "C: Three"].map(it => downloaded_copy(tab, it))
    == ["ཞེས་‘ཆོས་’གསུངས།", "ཞེས་ཆོས་གསུངས།", "ཞེས་ཆོས་གསུངས།"]
}

// Back then, B's reading was called mere spelling and C's was joined to D's. E's was joined to F's,
// which now has the same words as D's, and G's was joined to H's, which now has the printed words.
const older_readings: List<Text> = [
  "ka kha", "ki.khi", "ko", "ku.khu", "ke", "ku khu", "kau", "ka.kha",
]

fn older_work() -> Text {
  witnesses = List.filled_by(8, i => `{"siglum":"` + "{Char(u8(65 + i))}" + `","name":"One"}`)
  `{"stet_version":2,"title":"Older","ending":"","witnesses":[`
    + witnesses.join(",")
    + `],"places":[{"stet_version":2,"before":"","readings":`
    + json.encode(older_readings)
    + `,"verdict":{"printed":"ka kha","spellings":["ki.khi"],`
    + `"joins":{"ko":1,"ku.khu":1,"ke":2,"ku khu":2,"kau":3,"ka.kha":3}}}]}`
}

fn older_edition() -> Text {
  copies = List.filled_by(8, i => "{Char(u8(65 + i))} \"One\"\n").join("")
  "An edition made with Choose Among the Readings\n\nTITLE\n\"Older\"\n\nCOPIES\n{copies}\n" + """
    TEXT
    ⟦1 ka kha⟧

    NOTES
    1 spelling in B "ki.khi"
    1 rejected in C "ko"
    1 rejected and joined with C in D "ku.khu"
    1 rejected in E "ke"
    1 rejected and joined with E in F "ku khu"
    1 rejected in G "kau"
    1 rejected and joined with G in H "ka.kha"

    END
    """
}

test "older work and editions keep their spellings and joins, with nothing newly rejected" {
  tab = open_page()
  if each(false, true) {
    tab.store(:unsent, "work", older_work())
  } else {
    tab.click("Copies")
    open_edition(tab, older_edition())
  }

  tab.reload()
  expect standings(tab)
    == ["Printed", "Mere spelling"] + List<Text>.filled(5, "Rejected") + ["Mere spelling"]
  expect evidence(tab) == ["C D E F 1 Family α 1"]
  edition = edition_file.read(downloaded(tab))
  expect List.filled_by(8, witness => edition.rebuild(witness)) == older_readings
}

test "a reading that now has the words of a joined one is in that join, and is noted so" {
  tab = open_page()
  tab.click("Copies")
  open_edition(tab, """
    An edition made with Choose Among the Readings

    TITLE
    "Older"

    COPIES
    A "One"
    B "Two"
    C "Three"
    D "Four"
    E "Five"

    TEXT
    ⟦1 ka kha⟧

    NOTES
    1 rejected in B "ko"
    1 rejected and joined with B in C "ku.khu"
    1 rejected in D "ku khu"
    1 rejected in E "ke"

    END
    """)
  expect evidence(tab) == ["B C D 1 Family α 1"]
  expect downloaded(tab).cut_text("NOTES\n").1 == """
    1 rejected in B "ko"
    1 rejected and joined with B in C "ku.khu"
    1 rejected and joined with B in D "ku khu"
    1 rejected in E "ke"

    END

    """
}

test "an edition whose joins don't add up is still refused, if it has no such punctuation" {
  tab = open_page()
  tab.click("Copies")
  open_edition(
    tab,
    older_edition().replace("ki.", "ki ").replace("ku.", "ku ").replace("ka.", "ka "),
  )
  expect tab.is_visible("edition.txt is damaged. The notes on place 1 don't add up.")
}
