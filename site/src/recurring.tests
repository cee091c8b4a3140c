// The offer to settle a spelling wherever it recurs.
import json
import random
import test_tabs { BrowserTab, css, open_tab }
import ./rules/helpers { following, work_of }
import ./visits { downloaded, edited_text, evidence, heading, judge, open_page, standings, tally }

with test_tabs

const all_med = "chos med la sems med na lus med do"

const habits: List<Text> = [
  all_med,
  "chos myed la sems myed na lus med do",
  "chos med la sems myed na lus myed do",
]

fn offers(tab: BrowserTab) -> List<Text> { tab.texts(css(".offer button")) }

fn states(tab: BrowserTab) -> List<Text> {
  List.filled_by(tab.count(css(".bead")), i => {
    tab.attribute(css(".bead:nth-child({i + 1})"), "data-state") else panic("a bead has a state")
  })
}

test "a spelling is settled in one step, just as it would be by hand" {
  tab = open_page(work_of(habits))
  expect offers(tab).is_empty()
  judge(tab, "s1")
  expect tab.texts(css(".last .offer > span")) == [
    "The spellings “med” and “myed” recur elsewhere. Call them mere spelling there too, and print “med”?",
  ]
  expect offers(tab) == ["Settle 2 places"] and states(tab) == ["spelling", "open", "open"]
  tab.click("Settle 2 places like place 1")
  expect offers(tab).is_empty() and states(tab) == ["spelling", "spelling", "spelling"]
  expect edited_text(tab) == "chos 1med la sems 2med na lus 3med do" and evidence(tab).is_empty()
  file = downloaded(tab)

  tab.click("Undo")
  tab.click("Choose")
  expect states(tab) == ["spelling", "open", "open"]
  judge(tab, "s1 s1")
  expect downloaded(tab) == file
}

test "earlier places are settled too, and each can be reopened alone" {
  tab = open_page(work_of(habits))
  tab.click("Place 3: Open")
  judge(tab, "s2")
  tab.click("Settle 2 places like place 3")
  expect edited_text(tab) == "chos 1myed la sems 2myed na lus 3myed do"
  tab.click("Go to place 2")
  tab.click("Reopen this place")
  expect states(tab) == ["spelling", "open", "spelling"]
  for number in [1, 3] {
    tab.click("Place {number}: Mere spelling")
    expect tab.name_of(css(".readings .offer button")) == "Settle 1 place like place {number}"
  }
}

test "each place keeps its own punctuation, in either script" {
  (ours, theirs, named, text) = each(
    (
      "chos med la sems med/ lus med//",
      "chos myed la sems myed/ lus myed//",
      "“med” and “myed”",
      "chos 1med la sems 2med/ lus 3med//",
    ),
    (
      "ཆོས་མེད་ལ་སེམས་མེད། ལུས་མེད།",
      "ཆོས་མྱེད་ལ་སེམས་མྱེད། ལུས་མྱེད།",
      "“མེད” and “མྱེད”",
      "ཆོས་1མེད་ལ་སེམས་2མེད། ལུས་3མེད།",
    ),
  )

  tab = open_page(work_of([ours, theirs]))
  if tab.is_visible("Tibetan") { tab.click("Tibetan") }
  judge(tab, "s1")
  expect tab.has_text(css(".offer"), named)
  tab.click("Settle 2 places like place 1")
  expect edited_text(tab) == text
}

test "a spelling of two syllables is named in the script that's showing" {
  tab = open_page(work_of(["ཐམས་ཅད་ལ་ཐམས་ཅད།", "ཐཾས་ཅདྲ་ལ་ཐཾས་ཅདྲ།"]))
  judge(tab, "s1")
  expect tab.texts(css(".offer .words"))[0] == "thams cad"
  tab.click("Tibetan")
  expect tab.texts(css(".offer .words")) == ["ཐམས་ཅད", "ཐཾས་ཅདྲ", "ཐམས་ཅད"]
}

test "a place that's decided keeps its verdict and its family, and remarks stay where they are" {
  tab = open_page(work_of(habits))
  tab.type("Remark, for the notes", "The old spelling.")
  tab.click("Place 3: Open")
  tab.type("Remark, for the notes", "See the commentary.")
  tab.click("Place 2: Open")
  judge(tab, "1")
  tab.click("Place 1: Open")
  judge(tab, "s1")
  tab.click("Settle 1 place like place 1")
  expect states(tab) == ["spelling", "chosen", "spelling"]
  for i, remark in ["The old spelling.", "", "See the commentary."] {
    tab.click(css(".bead:nth-child({i + 1})"))
    expect tab.value("Remark, for the notes") == remark
  }

  tab.click("Place 2: Chosen")
  expect standings(tab) == ["Printed", "Rejected"] and evidence(tab) == ["B C 1 Family α 2"]
}

const with_a_slip: List<Text> = [
  all_med,
  "chos myed la sems myed na lus myed do",
  "chos med la sems yod na lus med do",
]

test "a place that has another wording stays open, and stays showing" {
  tab = open_page(work_of(with_a_slip))
  judge(tab, "s1")
  tab.click("Settle 1 place like place 1")
  expect states(tab) == ["spelling", "open", "spelling"] and heading(tab) == "Place 2 of 3"
}

test "calling one reading spelling makes an offer, which leaves the other rejected" {
  tab = open_page(work_of(with_a_slip))
  tab.click("Place 2: Open")
  judge(tab, "1")
  expect offers(tab).is_empty()
  tab.click("Call it spelling: reading 2 of place 2")
  tab.click("Settle 2 places like place 2")
  expect states(tab) == ["spelling", "chosen", "spelling"]
  tab.click("Place 2: Chosen")
  expect standings(tab) == ["Printed", "Mere spelling", "Rejected"]
}

test "three spellings settle a place that has two of them, but two don't settle three" {
  work =
    work_of(["thams cad la thams cad na", "thaMs cad la thaMs cad na", "tham cad la thams cad na"])

  tab = open_page(work)
  judge(tab, "s1")
  expect tab.has_text(css(".offer"), "The spellings “thams”, “thaMs” and “tham” recur elsewhere.")
  tab.click("Settle 1 place like place 1")
  expect states(tab) == ["spelling", "spelling"]

  tab.store(:unsent, "work", json.encode(work))
  tab.click("Place 2: Open")
  judge(tab, "s1")
  expect states(tab) == ["open", "spelling"] and offers(tab).is_empty()
}

test "a copy that's lost doesn't stop the offer, and is still lost afterward" {
  tab = open_page(work_of(habits + ["chos med la [...] do"]))
  judge(tab, "s1")
  tab.click("Settle 2 places like place 1")
  for number in [2, 3] {
    tab.click("Place {number}: Mere spelling")
    expect tab.is_visible("D is lost here.")
  }
}

test "there's no offer for an omission, or for punctuation alone" {
  (ours, theirs, verdict) = each(
    ("chos pa la sems pa na", "chos la sems na", "s1"),
    ("chos pa la sems pa na", "chos la sems na", "s2"),
    ("chos/ la sems/ na", "chos la sems na", "1"),
  )

  tab = open_page(work_of([ours, theirs]))
  judge(tab, verdict)
  expect states(tab) == ["spelling", "open"] and offers(tab).is_empty()
  tab.click("Previous place")
  expect offers(tab).is_empty()
}

const two_habits: List<Text> = [
  "med a med b kyi c med d kyi e ka",
  "myed a myed b gyi c myed d gyi e ki",
]

test "the queue moves on only if the place that's showing is settled" {
  tab = open_page(work_of(two_habits))
  judge(tab, "s1")
  expect heading(tab) == "Place 2 of 6"
  tab.click("Settle 2 places like place 1")
  expect heading(tab) == "Place 3 of 6"
  judge(tab, "s1")
  tab.click("Place 3: Mere spelling")
  tab.click("Settle 1 place like place 3")
  expect heading(tab) == "Place 3 of 6" and tally(tab) == "5 decided, 1 open"
}

test "of two offers on one screen, each is for its own verdict, and a double click takes one" {
  tab = open_page(work_of(two_habits))
  judge(tab, "s1")
  tab.click("Place 3: Open")
  judge(tab, "s2")
  tab.click("Place 1: Mere spelling")
  expect offers(tab) == ["Settle 2 places", "Settle 1 place"]
  (label, text) = each(
    ("Settle 2 places like place 1", "1med a 2med b 3gyi c 4med d 5⟨open⟩ e 6⟨open⟩"),
    ("Settle 1 place like place 3", "1med a 2⟨open⟩ b 3gyi c 4⟨open⟩ d 5gyi e 6⟨open⟩"),
  )

  tab.double_click(label)
  expect edited_text(tab) == text
}

test "an offer counts what another tab has decided, and keeps it" {
  (first, second) = (open_page(work_of(habits)), open_tab("/"))
  judge(first, "s1")
  second.click("Place 3: Open")
  judge(second, "2")
  first.click("Place 1: Mere spelling")
  first.click("Settle 1 place like place 1")
  expect states(second) == ["spelling", "spelling", "chosen"]
}

test "an offer in a tab that was asleep isn't saved over what another has decided" {
  tab = open_page(work_of(habits))
  judge(tab, "s1")
  newer = json.encode(following(work_of(habits), 1))
  tab.store(:unsent, "work", newer, is_heard: false)
  tab.click("Settle 2 places like place 1")
  expect tab.stored(:unsent, "work") == newer and tab.screen().contains("That wasn't saved")
}

// In each run of thirty syllables, some of the six copies have med and the rest myed. One also has
// a slip there, another drops a syllable, and a third breaks its line.
fn long_copy(witness: Int, runs: Int) -> Text {
  letters = "ཀཁགངཅཉཏདནཔབཚཞཡརལཤ".char_list()
  var rng = random.new(1), text = ""
  for run in 0..runs {
    for at in 0..30 {
      usual =
        "{letters[rng.below(letters.size)]}{["", "\u{f72}", "\u{f74}", "\u{f7c}"][rng.below(4)]}ང་"
      text.add(match at {
        2 => if witness > 0 and (run + witness) % 3 == 0 { "མྱེད་" } else { "མེད་" }
        10 if witness == run % 6 => "ཧཱ་"
        18 if witness == (run + 1) % 6 => ""
        26 if witness == (run + 2) % 6 => "{usual}\n"
        else => usual
      })
    }
  }

  text
}

test "a spelling is settled at a thousand places in six long copies, and stays so after a reload" {
  set_time_limit(5m)
  work = work_of(List.filled_by(6, witness => long_copy(witness, 1000)))
  tab = open_page(work)
  expect tally(tab) == "0 decided, 4000 open"
  judge(tab, "s1")
  tab.click("Settle 999 places like place 1")
  tab.reload()
  expect tally(tab) == "1000 decided, 3000 open" and heading(tab) == "Place 2 of 4000"
}

const unsure_shad: List<Text> = [
  "chos med la sems med/ lus med do",
  "chos myed la sems myed/ lus myed do",
  "chos med la sems med lus med do",
]

test "a place stays open if the printed wording has two punctuations there, whichever is first" {
  tab = open_page(work_of(each(unsure_shad, unsure_shad.reversed())))
  judge(tab, "s1")
  expect offers(tab) == ["Settle 1 place"]
  tab.click("Settle 1 place like place 1")
  expect states(tab) == ["spelling", "open", "spelling"]
}

test "it's settled if only a wording that isn't printed has two" {
  tab = open_page(work_of(unsure_shad))
  judge(tab, "s2")
  tab.click("Settle 2 places like place 1")
  expect edited_text(tab) == "chos 1myed la sems 2myed/ lus 3myed do"
}
