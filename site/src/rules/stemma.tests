import ./helpers { with_slips }

fn stemma_with(slips: [Str]) -> Stemma { stemma_of(with_slips(6, slips).places) }

fn members(kins: [Kin]) -> List<List<Int>> { kins.map(kin => kin.group.members) }

test "groups that are nested or apart are all families" {
  stemma = stemma_with(["CDEF", "CD", "B", "EF", "CD"])
  expect members(stemma.families) == [[2, 3, 4, 5], [2, 3], [4, 5]]
  expect stemma.families.map(kin => kin.slips) == [1, 2, 1]
  expect stemma.doubts.is_empty()
}

test "of two groups that contradict each other, the one with more slips is a family" {
  stemma = stemma_with(["BD", "CD", "CD"])
  expect members(stemma.families) == [[2, 3]]
  expect members(stemma.doubts) == [[1, 3]]
  expect stemma.strongest_rival(stemma.doubts[0])?.group.members == [2, 3]
}

test "a tie leaves both groups in doubt" {
  stemma = stemma_with(["BD", "CD", "EF"])
  expect members(stemma.families) == [[4, 5]]
  expect members(stemma.doubts) == [[1, 3], [2, 3]]
  expect stemma.strongest_rival(stemma.doubts[0])?.group.members == [2, 3]
}

test "advice goes by kinship" {
  stemma = stemma_with(["CDEF", "CD"])
  expect stemma.advice([3]) == :alone
  expect stemma.advice([2, 3, 4, 5]) == :family(0)
  expect stemma.advice([2, 3]) == :family(1)
  expect stemma.advice([0, 1]) == :unrelated
  expect stemma.advice([2, 3, 4]) == :unrelated
  expect stemma.advice([1, 4]) == :crosses(0)
  expect stemma.advice([3, 4]) == :crosses(1)
}

expect family_name(0) == "α" and family_name(23) == "ω" and family_name(24) == "25"
