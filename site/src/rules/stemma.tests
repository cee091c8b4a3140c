import ./helpers { groups_in, judged_by_a, leaving_out, with_slips }

fn stemma_with(slips: [Str]) -> Stemma { stemma_of(Testimony(with_slips(6, slips))) }

fn members(kins: [Kin]) -> List<List<Int>> { kins.map(kin => kin.group.members) }

test "groups that are nested or disjoint are all families" {
  stemma = stemma_with(["CDEF", "CD", "B", "EF", "CD"])
  expect members(stemma.families) == [[2, 3, 4, 5], [2, 3], [4, 5]]
  expect stemma.families.map(kin => kin.slips) == [1, 2, 1]
  expect stemma.doubts.is_empty()
}

test "of two groups that contradict each other, the one with more slips is a family" {
  stemma = stemma_with(["BD", "CD", "CD"])
  expect members(stemma.families) == [[2, 3]]
  expect members(stemma.doubts) == [[1, 3]]
  expect stemma.strongest_rival(stemma.doubts[0])?.group.members == [2, 3]
}

test "a tie leaves both groups in doubt" {
  stemma = stemma_with(["BD", "CD", "EF"])
  expect members(stemma.families) == [[4, 5]]
  expect members(stemma.doubts) == [[1, 3], [2, 3]]
  expect stemma.strongest_rival(stemma.doubts[0])?.group.members == [2, 3]
}

test "advice goes by kinship" {
  stemma = stemma_with(["CDEF", "CD"])
  expect stemma.advice([3]) == :alone
  expect stemma.advice([2, 3, 4, 5]) == :family(0)
  expect stemma.advice([2, 3]) == :family(1)
  expect stemma.advice([0, 1]) == :unrelated
  expect stemma.advice([2, 3, 4]) == :unrelated
  expect stemma.advice([1, 4]) == :crosses(0)
  expect stemma.advice([3, 4]) == :crosses(1)
}

expect family_name(0) == "α" and family_name(23) == "ω" and family_name(24) == "25"

test "advice goes by each family's surviving members, and names the smallest that fits" {
  stemma = stemma_with(["BCDEF", "CDEF", "CD", "EF"])
  expect stemma.advice([2, 3], lost: [1, 4, 5]) == :family(2)
  expect stemma.advice([2, 3, 4], lost: [1, 5]) == :family(1)
  expect stemma.advice([1, 2, 4], lost: [3, 5]) == :family(0)
  expect stemma.advice([2, 4], lost: [5]) == :crosses(2)
  expect stemma.advice([1, 2], lost: [3]) == :crosses(1)
  expect stemma.advice([0, 1], lost: [2]) == :crosses(0)
}

test "copies that have the same loss aren't kin" {
  expect groups_in(judged_by_a(["a ka kha z", "a ka khi z", "a [...] z", "a [...] z"])) == []
}

test "a dropped line is one slip though a loss lies inside it, even a loss of nothing" {
  dropped = "ka kha nya ta"
  expect groups_in(judged_by_a([
    "ka kha ga nga ca cha ja nya ta",
    "ka kha ga [...] cha ja nya ta",
    dropped,
    dropped,
  ])) == ["C D: 1 slip at 1 3", "Apart: C D: 1 slip at 2"]
  expect groups_in(judged_by_a([
    "ka kha ga nga nya ta",
    "ka kha ga [...] nga nya ta",
    dropped,
    dropped,
  ])) == ["C D: 1 slip at 1 2"]
}

test "slips on either side of a loss are two, and their gaps aren't taken for one" {
  whole = "a ka kha ga nga z"
  expect groups_in(judged_by_a([whole, "a ka [...] nga z", "a kha ga z", "a kha ga z"]))
    == ["C D: 2 slips at 1 2"]
  expect groups_in(judged_by_a([whole, "a ka [...] nga z", "a kha ga z", "a kha ga nga z"]))
    == ["C D: 1 slip at 1"]
}

test "gaps that differ only where another copy is lost aren't shared" {
  expect groups_in(judged_by_a(["a ka kha ga z", "a ka [...] z", "a ga z", "a z"])) == []
}

// ## Leaving a copy out

test "a copy that's left out is in no group, and its losses set nothing apart" {
  work = judged_by_a(["a ka b ka", "a ki b ki", "a ki b ki", "a ki [...]", "[...] b ka"])
  expect groups_in(leaving_out(work, "D")) == ["B C: 1 slip at 2", "Apart: B C: 1 slip at 1"]
  expect groups_in(leaving_out(work, "D E")) == ["B C: 2 slips at 1 2"]
  expect groups_in(leaving_out(work, "C D E")) == []
}

test "an open place that only a left-out copy makes doesn't join two slips" {
  slipped = "ka khi ga ngi ca"
  var work = judged_by_a(["ka kha ga nga ca", slipped, slipped, "ka kha gu nga ca"])
  work.decide(1, none)
  expect groups_in(work) == ["B C: 1 slip at 1 3"]
  expect groups_in(leaving_out(work, "D")) == ["B C: 2 slips at 1 3"]
}

test "a left-out copy's slip inside a shared gap doesn't hide it" {
  work = judged_by_a(["a ka kha ga nga z", "a ka nga z", "a pa nga z", "a ka pa ga nga z"])
  expect groups_in(work) == []
  expect groups_in(leaving_out(work, "D")) == ["B C: 1 slip at 2 3"]
}

type Fate = kept | slipped | spoiled | lost

// Each word has agreed text on both sides, so no copy can change how the others are aligned.
fn copied(fates: [Fate]) -> Text {
  words = List.filled_by(5, n => match fates.get(n) else Fate.kept {
    :kept => "ka{n}"
    :slipped => "ki{n}"
    :spoiled => "ku{n}"
    :lost => "[...]"
  })

  words.join(" one two ")
}

test "the tree with a copy left out is the tree without that copy" (
  others: List<List<Fate>>,
  last: List<Fate>,
) {
  copies = [copied([])] + others.first_items(5).map(fates => copied(fates))
  work = judged_by_a(copies + [copied(last)])
  expect groups_in(leaving_out(work, work.witnesses[copies.size].siglum), has_places: false)
    == groups_in(judged_by_a(copies), has_places: false)
}
