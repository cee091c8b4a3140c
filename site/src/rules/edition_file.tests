import ./breaks { Break }
import ./collation { Collation }
import ./edition { edition_of }
import ./evidence { groups }
import ./helpers { Act, Piece, edited, joining, judged_by_a, typed, work_of }
import ./place { Place, Verdict }
import ./resuming { resume }
import ./sections { Damaged, is_edition_file }
import ./testimony { Testimony }
import ./work { Work }

fn opened(file: Str) -> Work { resume(read(file)) }

fn example() -> Text {
  var work = work_of(["ka kha ga nga\n", "ka khi ga ngi\n", "ka khu ga nga\n"])
  work.decide(0, Verdict { printed: "kha ", spellings: ["khu"] })
  work.annotate(1, "Ask\nthe abbot.")
  write(edition_of(work))
}

test "the file has the text and the notes" {
  expect example().cut_text("TITLE\n").1 == """
    "Test"

    COPIES
    A "Copy 1"
    B "Copy 2"
    C "Copy 3"

    TEXT
    ka ⟦1 kha ⟧ga ⟦2?⟧

    NOTES
    1 rejected in B "khi "
    1 spelling in C "khu "
    2 undecided in A C "nga\\n"
    2 undecided in B "ngi\\n"
    2 remark "Ask\\nthe abbot."

    END

    """
}

test "every copy and verdict comes back from the file" (
  copies: List<List<Piece>>,
  acts: List<Act>,
) {
  edition = edition_of(edited(copies, acts))
  reopened = edition_of(resume(read(write(edition).replace("\n", "\r\n"))))
  expect reopened == edition
  for witness in 0..edition.witnesses.size {
    expect reopened.rebuild(witness) == typed(copies[witness])
  }
}

test "any text at all comes back" (title: Text, first: Text, second: Text) {
  var work = work_of([first + "\n\nNOTES\nEND\n" + second, second + `\\r\[` + first])
  work.title = title
  expect read(write(edition_of(work))) == edition_of(work)
}

test "the file begins by saying what it is, and opens after an editor has touched its spacing" {
  expect example().starts_with("An edition made with Choose Among the Readings\nIn the text, ⟦7 x⟧")
  touched = "\u{feff}" + example().replace("\n2 ", "\n \n2  ").replace(`"Test"`, `"Test" `) + "\n\n"
  expect is_edition_file(touched) and read(touched) == read(example())
}

test "a file that's cut short is refused" {
  file = example()
  for size in 0..file.size - 1 { expect read(file.first_bytes(size)) fails Damaged { .. } }
}

test "a file whose notes don't add up is refused" {
  for (was, becomes) in [
    ("2 undecided in B \"ngi\\n\"\n", ""),
    ("1 rejected in B \"khi \"\n1 spelling in C \"khu \"\n", ""),
    ("spelling in C", "spelling in B"),
    ("spelling in C", "spelling in Z"),
    ("rejected in B", "rejected in A B C"),
    ("2 remark", "3 remark"),
    ("⟦2?⟧", "⟦3?⟧"),
    ("B \"Copy 2\"", "A \"Copy 2\""),
  ] {
    expect example().contains(was)
    expect opened(example().replace(was, becomes)) fails Damaged { .. }
  }
}

fn example_with_joins() -> Text {
  forms = ["yod", "med", "myed", "yin", "mad", "myed", "min", "myed/"]
  work = judged_by_a(forms.map(form => "chos {form} pa"))
  write(edition_of(joining(joining(joining(work, 1, 2), 4, 2), 6, 3)))
}

test "the notes show each join, and it comes back from the file" {
  expect example_with_joins().cut_text("NOTES\n").1 == """
    1 rejected in B "med "
    1 rejected and joined with B in C F "myed "
    1 rejected in D "yin "
    1 rejected and joined with B in E "mad "
    1 rejected and joined with D in G "min "
    1 rejected and joined with B in H "myed/ "

    END

    """
  expect groups(Testimony(opened(example_with_joins()))).map(group => group.members)
    == [[1, 2, 4, 5, 7], [3, 6]]
}

test "a join that no editor could have made is refused" {
  for (was, becomes) in [
    ("with D in G", "with A in G"),
    ("with D in G", "with G in G"),
    ("with D in G", "with Z in G"),
    ("with D in G", "with in G"),
    ("with B in H", "with D in H"),
    ("and joined with B in H", "in H"),
    ("rejected in D", "spelling in D"),
    ("rejected and joined with D", "spelling and joined with D"),
    ("\"min \"", "\"\""),
  ] {
    expect example_with_joins().contains(was)
    expect opened(example_with_joins().replace(was, becomes)) fails Damaged { .. }
  }
}

// ## Losses

fn example_with_losses() -> Work {
  (nobody, just_c) = ([false, false, false].list(), [false, false, true].list())
  first = Break { before: "ka ", is_lost: nobody, witness: 2, mark: "[…]\n" }
  places = [Place("kha ", ["ga ", "gi ", none], breaks: [first]), Place("nga ", ["ca ", "", none])]
  breaks = [
    Break { before: "cha ", is_lost: just_c, witness: 2 },
    Break { before: "ja ", is_lost: nobody, witness: 2, mark: "[...]" },
    Break { before: "nya", is_lost: just_c, witness: 2 },
  ]
  var work = Work.of("Test", work_of(["", "", ""]).witnesses, Collation { places, breaks })
  work.decide(0, Verdict { printed: "ga " })
  work
}

test "each loss has one note, the text shows its ends, and the copy comes back with its marks" {
  file = write(edition_of(example_with_losses()))
  expect file.cut_text("TEXT\n").1 == """
    ka ⟦C lost from here⟧kha ⟦1 ga ⟧nga ⟦2?⟧cha ⟦C lost to here⟧ja ⟦C lost from here⟧nya⟦C lost to here⟧

    NOTES
    C lost before any place and marked "[…]\\n"
    C lost after place 2 and marked "[...]"
    1 rejected in B "gi "
    2 undecided in A "ca "
    2 undecided in B ""

    END

    """
  expect opened(file) == example_with_losses()
  expect read(file).rebuild(2) == "ka […]\nja [...]"
  expect read(file).rebuild(1) == "ka kha gi nga cha ja nya"
}

test "a file whose losses don't add up is refused" {
  file = write(edition_of(example_with_losses()))
  for (was, becomes) in [
    ("C lost after place 2 and marked \"[...]\"\n", ""),
    ("C lost after place 2", "B lost after place 2"),
    ("C lost after place 2", "C lost after place 1"),
    ("nya⟦C lost to here⟧", "nya"),
    ("cha ⟦C lost to here⟧", "cha "),
    ("ja ⟦C lost from here⟧nya⟦C lost to here⟧", "ja nya"),
    ("ka ⟦C lost from here⟧", "ka ⟦Z lost from here⟧"),
    ("1 rejected in B", "1 rejected in B C"),
    ("2 undecided in B", "2 undecided in C"),
  ] {
    expect file.contains(was)
    expect opened(file.replace(was, becomes)) fails Damaged { .. }
  }
}
