import ./helpers { following, with_slips, work_of }

fn stemma_with(slips: [Str]) -> Stemma { stemma_of(with_slips(6, slips).places) }

fn members(kins: [Kin]) -> List<List<Int>> { kins.map(kin => kin.group.members) }

test "groups that are nested or apart are all families" {
  stemma = stemma_with(["CDEF", "CD", "B", "EF", "CD"])
  expect members(stemma.families) == [[2, 3, 4, 5], [2, 3], [4, 5]]
  expect stemma.families.map(kin => kin.slips) == [1, 2, 1]
  expect stemma.doubts.is_empty()
}

test "of two groups that contradict each other, the one with more slips is a family" {
  stemma = stemma_with(["BD", "CD", "CD"])
  expect members(stemma.families) == [[2, 3]]
  expect members(stemma.doubts) == [[1, 3]]
  expect stemma.strongest_rival(stemma.doubts[0])?.group.members == [2, 3]
}

test "a tie leaves both groups in doubt" {
  stemma = stemma_with(["BD", "CD", "EF"])
  expect members(stemma.families) == [[4, 5]]
  expect members(stemma.doubts) == [[1, 3], [2, 3]]
  expect stemma.strongest_rival(stemma.doubts[0])?.group.members == [2, 3]
}

test "advice goes by kinship" {
  stemma = stemma_with(["CDEF", "CD"])
  expect stemma.advice([3]) == :alone
  expect stemma.advice([2, 3, 4, 5]) == :family(0)
  expect stemma.advice([2, 3]) == :family(1)
  expect stemma.advice([0, 1]) == :unrelated
  expect stemma.advice([2, 3, 4]) == :unrelated
  expect stemma.advice([1, 4]) == :crosses(0)
  expect stemma.advice([3, 4]) == :crosses(1)
}

expect family_name(0) == "α" and family_name(23) == "ω" and family_name(24) == "25"

test "advice goes by each family's surviving members, and names the smallest that fits" {
  stemma = stemma_with(["BCDEF", "CDEF", "CD", "EF"])
  expect stemma.advice([2, 3], lost: [1, 4, 5]) == :family(2)
  expect stemma.advice([2, 3, 4], lost: [1, 5]) == :family(1)
  expect stemma.advice([1, 2, 4], lost: [3, 5]) == :family(0)
  expect stemma.advice([2, 4], lost: [5]) == :crosses(2)
  expect stemma.advice([1, 2], lost: [3]) == :crosses(1)
  expect stemma.advice([0, 1], lost: [2]) == :crosses(0)
}

fn found_in(copies: [Text], left_out: [Int] = []) -> List<List<(List<Int>, Int, List<Int>)>> {
  stemma = stemma_of(following(work_of(copies), 0).places, left_out: left_out)
  [stemma.families, stemma.doubts, stemma.apart].map(kins => {
    kins.map(kin => (kin.group.members, kin.slips, kin.group.places))
  })
}

test "copies that have the same loss aren't kin" {
  expect found_in(["a ka kha z", "a ka khi z", "a [...] z", "a [...] z"]) == [[], [], []]
}

test "a dropped line is one slip though a loss lies inside it, even a loss of nothing" {
  dropped = "ka kha nya ta"
  expect found_in([
    "ka kha ga nga ca cha ja nya ta",
    "ka kha ga [...] cha ja nya ta",
    dropped,
    dropped,
  ]) == [[([2, 3], 1, [0, 2])], [], [([2, 3], 1, [1])]]
  expect found_in(["ka kha ga nga nya ta", "ka kha ga [...] nga nya ta", dropped, dropped])
    == [[([2, 3], 1, [0, 1])], [], []]
}

test "slips on either side of a loss are two, and their gaps aren't taken for one" {
  whole = "a ka kha ga nga z"
  expect found_in([whole, "a ka [...] nga z", "a kha ga z", "a kha ga z"])
    == [[([2, 3], 2, [0, 1])], [], []]
  expect found_in([whole, "a ka [...] nga z", "a kha ga z", "a kha ga nga z"])
    == [[([2, 3], 1, [0])], [], []]
}

test "gaps that differ only where another copy is lost aren't shared" {
  expect found_in(["a ka kha ga z", "a ka [...] z", "a ga z", "a z"]) == [[], [], []]
}

// ## Leaving a copy out

test "a copy that's left out is in no group, and its losses set nothing apart" {
  copies: List<Text> = ["a ka b ka", "a ki b ki", "a ki b ki", "a ki [...]", "[...] b ka"]
  expect found_in(copies, left_out: [3]) == [[([1, 2], 1, [1])], [], [([1, 2], 1, [0])]]
  expect found_in(copies, left_out: [3, 4]) == [[([1, 2], 2, [0, 1])], [], []]
  expect found_in(copies, left_out: [2, 3, 4]) == [[], [], []]
}

test "an open place that only a left-out copy makes doesn't join two slips" {
  slipped = "ka khi ga ngi ca"
  var work = following(work_of(["ka kha ga nga ca", slipped, slipped, "ka kha gu nga ca"]), 0)
  work.decide(1, none)
  expect stemma_of(work.places).families.map(kin => kin.slips) == [1]
  expect stemma_of(work.places, left_out: [3]).families.map(kin => kin.slips) == [2]
}

test "a left-out copy's slip inside a shared gap doesn't hide it" {
  copies: List<Text> = ["a ka kha ga nga z", "a ka nga z", "a pa nga z", "a ka pa ga nga z"]
  expect found_in(copies) == [[], [], []]
  expect found_in(copies, left_out: [3]) == [[([1, 2], 1, [1, 2])], [], []]
}

type Fate = kept | slipped | spoiled | lost

// Each word has agreed text on both sides, so no copy can change how the others are aligned.
fn copied(fates: [Fate]) -> Text {
  words = List.filled_by(5, n => match fates.get(n) else Fate.kept {
    :kept => "ka{n}"
    :slipped => "ki{n}"
    :spoiled => "ku{n}"
    :lost => "[...]"
  })

  words.join(" one two ")
}

fn weights(copies: [Text], left_out: [Int]) -> List<List<(List<Int>, Int)>> {
  found_in(copies, left_out: left_out).map(kins => kins.map(it => (it.0, it.1)))
}

test "the tree with a copy left out is the tree without that copy" (
  others: List<List<Fate>>,
  last: List<Fate>,
) {
  copies = [copied([])] + others.first_items(5).map(fates => copied(fates))
  expect weights(copies + [copied(last)], [copies.size]) == weights(copies, [])
}
