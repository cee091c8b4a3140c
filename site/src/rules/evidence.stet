// What the verdicts say about kinship. Copies that agree in a right reading only show that their
// scribes were careful, so nothing counts here but a rejected reading that they share.
// `left_out` has the copies that the editor has left out of the tree, which count for nothing.
import ../text/cutting { longest_move }
import ../text/syllables { letters_of, wording }
import ./gaps { Gap, are_gaps_at, gap_at, gap_of, known_gaps }
import ./place { Place, do_differ, rejects }

// Just these copies share a rejected reading, at each of these places. It's apart if another copy
// is lost at them, since that one may have had the reading too.
pub data Group { members: List<Int>, places: List<Int>, is_apart: Bool = false }

// The places from one index to another.
data Run { first: Int, last: Int }

// The editor has printed something else, and hasn't called either copy's reading mere spelling. The
// two have the same words, or spellings that the editor has joined, or lack just the same stretch.
pub spec fn share_a_rejected_reading(
  places: [Place],
  index: Int,
  a: Int,
  b: Int,
  left_out: [Int],
) -> Bool {
  place = places.get(index) else return false
  verdict = place.verdict else return false
  some(some(ours)) = place.readings.get(a) else return false
  some(some(theirs)) = place.readings.get(b) else return false
  not left_out.has(a)
    and not left_out.has(b)
    and rejects(verdict, ours)
    and rejects(verdict, theirs)
    and if place.is_omission(ours) or place.is_omission(theirs) {
      wording(ours) == wording(theirs)
        and gap_of(places, index, a, left_out) == gap_of(places, index, b, left_out)
    } else {
      verdict.equates(wording(ours), wording(theirs))
    }
}

// Some copy in the tree is lost here.
pub fn has_a_loss(place: Place, left_out: [Int]) -> Bool {
  claim result
    == any witness, reading in place.readings { reading is none and not left_out.has(witness) }

  place.lost().any(witness => not left_out.has(witness))
}

// The members are all the copies that share one rejected reading, and never just some of them.
pub spec fn is_clue(places: [Place], index: Int, members: [Int], left_out: [Int]) -> Bool {
  members.size >= 2
    and (every i in 1..members.size { members[i - 1] < members[i] })
    and (every a in members {
      every b: Int {
        members.has(b) == share_a_rejected_reading(places, index, a, b, left_out)
      }
    })
}

// Each of the group's places is a clue, and none is listed twice. A copy is lost at all of them or
// at none.
pub spec fn is_borne_out(group: Group, places: [Place], left_out: [Int]) -> Bool {
  group.places.size >= 1
    and (every i in 1..group.places.size { group.places[i - 1] < group.places[i] })
    and every index in group.places {
      0 <= index < places.size
        and is_clue(places, index, group.members, left_out)
        and group.is_apart == has_a_loss(places[index], left_out)
    }
}

// Wherever two copies share a rejected reading, a group with both of them has that place.
pub spec fn miss_no_clue(groups: [Group], places: [Place], left_out: [Int]) -> Bool {
  every index in 0..places.size { has_clues_of(groups, places, index, left_out) }
}

spec fn has_clues_of(groups: [Group], places: [Place], index: Int, left_out: [Int]) -> Bool {
  place = places.get(index) else return true
  every a in 0..place.readings.size {
    every b in 0..a {
      if share_a_rejected_reading(places, index, a, b, left_out) {
        any group in groups {
          group.members.has(a) and group.members.has(b) and group.places.has(index)
        }
      }
    }
  }
}

// The groups are in the order of their first places.
pub fn groups(places: [Place], left_out: [Int] = []) -> List<Group> {
  claim every group in result { is_borne_out(group, places, left_out) }
  claim miss_no_clue(result, places, left_out)

  var found = List<Group>()
  for index, gaps in known_gaps(places, left_out) {
    invariant every group in found {
      is_borne_out(group, places, left_out) and group.places.all(it => it < index)
    }

    invariant every earlier in 0..index { has_clues_of(found, places, earlier, left_out) }

    here = clues(places, index, gaps, left_out)
    is_apart = has_a_loss(places[index], left_out)
    for count, members in here {
      invariant every group in found {
        is_borne_out(group, places, left_out) and every it in group.places {
          it < index or (it == index and here[..count].has(group.members))
        }
      }

      invariant every earlier in 0..index { has_clues_of(found, places, earlier, left_out) }
      invariant every clue in here[..count] {
        any group in found { group.members == clue and group.places.has(index) }
      }

      if found.find_where(group => group.members == members and group.is_apart == is_apart)
          is some(known) {
        found[known].places.push(index)
      } else {
        found.push(Group { members, places: [index], is_apart })
      }
    }
  }

  found
}

// For each rejected reading that's shared at a place, gives the copies that share it.
fn clues(places: [Place], index: Int, gaps: [Gap?], left_out: [Int]) -> List<List<Int>> {
  require 0 <= index < places.size
  proved require are_gaps_at(gaps, places, index, left_out)
  claim every members in result { is_clue(places, index, members, left_out) }
  claim result.all_distinct(members => members)
  claim every a in 0..places[index].readings.size {
    every b in 0..a {
      if share_a_rejected_reading(places, index, a, b, left_out) {
        any members in result { members.has(a) and members.has(b) }
      }
    }
  }

  place = places[index]
  var found = List<List<Int>>()
  for witness, found_here in place.readings {
    invariant every members in found { is_clue(places, index, members, left_out) }
    invariant every a in 0..witness {
      every b in 0..a {
        if share_a_rejected_reading(places, index, a, b, left_out) {
          any members in found { members.has(a) and members.has(b) }
        }
      }
    }

    reading = found_here else continue
    if left_out.has(witness)
        or found.any(it => it.has(witness))
        or place.standing(reading) != :rejected {
      continue
    }

    members = agreeing_with(places, index, witness, gaps, left_out: left_out)
    prove share_a_rejected_reading(places, index, witness, witness, left_out)
    if members.size >= 2 { found.push_unique(members) }
  }

  found
}

// Whichever form is printed, a place that's been called mere spelling gives no evidence.
pub fn spelling_is_no_clue(
  take places: List<Place>,
  index: Int,
  printed: Str,
  left_out: [Int],
) -> Bool {
  require 0 <= index < places.size, places[index].readings.has(printed)
  claim result

  verdict = places[index].as_spelling(printed)
  places[index].decide(verdict)
  prove every it: Int {
    not share_a_rejected_reading(places, index, it, it, left_out)
  }

  groups(places, left_out: left_out).all(group => not group.places.has(index))
}

// The copies that would share this one's slip, if it's a slip. `gaps` has any that are known
// already.
pub fn agreeing_with(
  places: [Place],
  index: Int,
  witness: Int,
  gaps: [Gap?] = [],
  left_out: [Int] = [],
) -> List<Int> {
  require 0 <= index < places.size, 0 <= witness < places[index].readings.size
  require places[index].readings[witness] is not none
  proved require are_gaps_at(gaps, places, index, left_out)
  claim every i in 1..result.size { result[i - 1] < result[i] }
  spec here = places[index]
  claim every member in result {
    0 <= member < here.readings.size
      and not left_out.has(member)
      and here.readings[member] is some(reading)
      and (wording(reading) == wording(here.text_of(witness))
        or here.are_joined(here.text_of(witness), reading))
  }

  claim every other, it in here.readings {
    if it is some(reading)
        and not left_out.has(other)
        and wording(reading) == wording(here.text_of(witness)) {
      result.has(other)
        == (not here.is_omission(reading)
          or gap_of(places, index, other, left_out) == gap_of(places, index, witness, left_out))
    }
  }

  claim if share_a_rejected_reading(places, index, witness, witness, left_out) {
    every other: Int {
      result.has(other) == share_a_rejected_reading(places, index, witness, other, left_out)
    }
  }

  place = places[index]
  ours = place.text_of(witness)
  words = wording(ours)
  gap: Gap? = if place.is_omission(ours) {
    gap_at(places, index, witness, known: gaps, left_out: left_out)
  } else {
    none
  }

  var members = List<Int>()
  for other, theirs in place.readings {
    invariant if share_a_rejected_reading(places, index, witness, witness, left_out) {
      every it: Int {
        members.has(it)
          == (it < other and share_a_rejected_reading(places, index, witness, it, left_out))
      }
    }

    reading = theirs else continue
    if left_out.has(other) { continue }
    is_same = (reading == ours or wording(reading) == words)
      and (gap is none or gap == gap_at(places, index, other, known: gaps, left_out: left_out))
    if is_same or place.are_joined(ours, reading) { members.push(other) }
  }

  members
}

// How many slips a group shares. A dropped line or a moved syllable is cut into several places
// wherever the other copies differ or break off inside it, but it's still one slip.
pub fn Group.slip_count(self, places: [Place], left_out: [Int] = []) -> Int {
  claim result <= @places.size and (result >= 1 or @places.is_empty())
  claim if any member in @members { is_one_gap(@places, places, member) } { result <= 1 }

  runs = @runs(places, left_out)
  var count = 0
  for i, run in runs {
    if i == 0 or not @members.any(it => is_move(places, runs[i - 1], run, it)) { count += 1 }
  }

  count
}

// The copy says nothing at all from the first of these places to the last.
spec fn is_one_gap(indexes: [Int], places: [Place], witness: Int) -> Bool {
  every i in 1..indexes.size {
    every at, place in places {
      if indexes[i - 1] < at <= indexes[i] {
        place.follows_directly()
          and place.readings.get(witness) is some(some(reading))
          and reading == ""
      }
    }
  }
}

// Joins neighboring places if one of the copies runs through them without getting back to the
// edited text.
fn Group.runs(self, places: [Place], left_out: [Int]) -> List<Run> {
  claim result.size <= @places.size and (result.size >= 1 or @places.is_empty())
  claim if any member in @members { is_one_gap(@places, places, member) } { result.size <= 1 }

  var found = List<Run>()
  for i, index in @places {
    if i > 0
        and @members.any(it => stays_astray(places[@places[i - 1] + 1..=index], it, left_out)) {
      found[found.size - 1].last = index
    } else {
      found.push(Run { first: index, last: index })
    }
  }

  found
}

// A copy that says nothing hasn't got back, whatever the editor made of the others there.
fn stays_astray(places: [Place], witness: Int, left_out: [Int]) -> Bool {
  places.all(place => {
    reading = place.readings[witness] else return false
    place.follows_directly()
      and (reading.is_empty()
        or place.standing(reading) == :rejected
        or is_open_in_tree(place, left_out))
  })
}

// A place that's only there for the sake of a copy that's left out is as good as shared text.
fn is_open_in_tree(place: Place, left_out: [Int]) -> Bool {
  place.verdict is none
    and do_differ(List.filled_by(place.readings.size, it => if left_out.has(it) {
      none
    } else {
      place.readings[it]
    }))
}

// Whether what a copy lacks in one run is just what it has too much of in the other, close by.
fn is_move(places: [Place], from: Run, to: Run, witness: Int) -> Bool {
  var written = List<Text>(), printed = List<Text>()
  for run in [from, to] {
    for place in places[run.first..=run.last] {
      written.append(letters_of(place.text_of(witness)))
      printed.append(letters_of(place.verdict?.printed else place.text_of(witness)))
    }
  }

  if written.sorted() != printed.sorted() { return false }
  between = places[from.last + 1..to.first].map(
    place => place.lead_in() + (place.readings[witness] else place.surviving()[0])
  )
  letters_of(between.join("") + places[to.first].lead_in()).size <= longest_move
}
