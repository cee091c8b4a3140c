import ./helpers { following, with_slips, work_of }

fn stemma_with(slips: [Str]) -> Stemma { stemma_of(with_slips(6, slips).places) }

fn members(kins: [Kin]) -> List<List<Int>> { kins.map(kin => kin.group.members) }

test "groups that are nested or apart are all families" {
  stemma = stemma_with(["CDEF", "CD", "B", "EF", "CD"])
  expect members(stemma.families) == [[2, 3, 4, 5], [2, 3], [4, 5]]
  expect stemma.families.map(kin => kin.slips) == [1, 2, 1]
  expect stemma.doubts.is_empty()
}

test "of two groups that contradict each other, the one with more slips is a family" {
  stemma = stemma_with(["BD", "CD", "CD"])
  expect members(stemma.families) == [[2, 3]]
  expect members(stemma.doubts) == [[1, 3]]
  expect stemma.strongest_rival(stemma.doubts[0])?.group.members == [2, 3]
}

test "a tie leaves both groups in doubt" {
  stemma = stemma_with(["BD", "CD", "EF"])
  expect members(stemma.families) == [[4, 5]]
  expect members(stemma.doubts) == [[1, 3], [2, 3]]
  expect stemma.strongest_rival(stemma.doubts[0])?.group.members == [2, 3]
}

test "advice goes by kinship" {
  stemma = stemma_with(["CDEF", "CD"])
  expect stemma.advice([3]) == :alone
  expect stemma.advice([2, 3, 4, 5]) == :family(0)
  expect stemma.advice([2, 3]) == :family(1)
  expect stemma.advice([0, 1]) == :unrelated
  expect stemma.advice([2, 3, 4]) == :unrelated
  expect stemma.advice([1, 4]) == :crosses(0)
  expect stemma.advice([3, 4]) == :crosses(1)
}

expect family_name(0) == "α" and family_name(23) == "ω" and family_name(24) == "25"

test "advice goes by each family's surviving members, and names the smallest that fits" {
  stemma = stemma_with(["BCDEF", "CDEF", "CD", "EF"])
  expect stemma.advice([2, 3], lost: [1, 4, 5]) == :family(2)
  expect stemma.advice([2, 3, 4], lost: [1, 5]) == :family(1)
  expect stemma.advice([1, 2, 4], lost: [3, 5]) == :family(0)
  expect stemma.advice([2, 4], lost: [5]) == :crosses(2)
  expect stemma.advice([1, 2], lost: [3]) == :crosses(1)
  expect stemma.advice([0, 1], lost: [2]) == :crosses(0)
}

fn found_in(copies: [Text]) -> List<List<(List<Int>, Int, List<Int>)>> {
  stemma = stemma_of(following(work_of(copies), 0).places)
  [stemma.families, stemma.doubts, stemma.apart].map(kins => {
    kins.map(kin => (kin.group.members, kin.slips, kin.group.places))
  })
}

test "copies that have the same loss aren't kin" {
  expect found_in(["a ka kha z", "a ka khi z", "a [...] z", "a [...] z"]) == [[], [], []]
}

test "a dropped line is one slip though a loss lies inside it, even a loss of nothing" {
  dropped = "ka kha nya ta"
  expect found_in([
    "ka kha ga nga ca cha ja nya ta",
    "ka kha ga [...] cha ja nya ta",
    dropped,
    dropped,
  ]) == [[([2, 3], 1, [0, 2])], [], [([2, 3], 1, [1])]]
  expect found_in(["ka kha ga nga nya ta", "ka kha ga [...] nga nya ta", dropped, dropped])
    == [[([2, 3], 1, [0, 1])], [], []]
}

test "slips on either side of a loss are two, and their gaps aren't taken for one" {
  whole = "a ka kha ga nga z"
  expect found_in([whole, "a ka [...] nga z", "a kha ga z", "a kha ga z"])
    == [[([2, 3], 2, [0, 1])], [], []]
  expect found_in([whole, "a ka [...] nga z", "a kha ga z", "a kha ga nga z"])
    == [[([2, 3], 1, [0])], [], []]
}

test "gaps that differ only where another copy is lost aren't shared" {
  expect found_in(["a ka kha ga z", "a ka [...] z", "a ga z", "a z"]) == [[], [], []]
}
