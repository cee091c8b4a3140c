import ./edition { edition_of }
import ./helpers { work_of }

fn leaves_of(texts: [Text]) -> List<Leaf> { leaves(edition_of(work_of(texts))) }

test "a short text is one leaf, and no text is none" {
  expect leaves_of(["ka\nkha ga", "ka\nkhi ga"])
    == [Leaf { runs: [:shared("ka\n"), :entry(0), :shared("ga")] }]
  expect leaves_of([]).is_empty()
}

test "a full leaf ends with its line, and keeps its own notes" {
  line = "ka ".repeat(95)
  found = leaves_of(["{line}kha ga\nkha ga", "{line}khi ga\nkhi ga"])
  expect found == [
    Leaf { runs: [:shared(line), :entry(0), :shared("ga\n")] },
    Leaf { runs: [:entry(1), :shared("ga")] },
  ]
  expect found[1].entries() == [1]
}

test "a text with no line breaks is still divided" {
  expect leaves_of(["ka kha/ ".repeat(300)]).size == 3
  expect leaves_of(["ka ".repeat(800)]).size == 2
}
