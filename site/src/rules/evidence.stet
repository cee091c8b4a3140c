// What the verdicts say about kinship. Copies that agree in a right reading only show that their
// scribes were careful, so nothing counts here but a rejected reading that they share.
import ../text/cutting { longest_move }
import ../text/syllables { letters_of, wording }
import ./gaps { Gap, Hearing, gap_of, hearings }
import ./place { Place, rejects }
import ./testimony { Testimony }

// Just these copies share a rejected reading, at each of these places. It's apart if another copy
// is lost at them, since that one may have had the reading too.
pub data Group { members: List<Int>, places: List<Int>, is_apart: Bool = false }

// The places from one index to another.
data Run { first: Int, last: Int }

// The editor has printed something else, and hasn't called either copy's reading mere spelling. The
// two have the same words, or spellings that the editor has joined, or lack just the same stretch.
pub spec fn share_a_rejected_reading(testimony: Testimony, index: Int, a: Int, b: Int) -> Bool {
  place = testimony.places.get(index) else return false
  verdict = place.verdict else return false
  some(some(ours)) = place.readings.get(a) else return false
  some(some(theirs)) = place.readings.get(b) else return false
  not testimony.left_out.has(a)
    and not testimony.left_out.has(b)
    and rejects(verdict, ours)
    and rejects(verdict, theirs)
    and if place.is_omission(ours) or place.is_omission(theirs) {
      wording(ours) == wording(theirs)
        and gap_of(testimony, index, a) == gap_of(testimony, index, b)
    } else {
      verdict.equates(wording(ours), wording(theirs))
    }
}

// Some copy in the tree is lost here.
spec fn has_a_loss(testimony: Testimony, place: Place) -> Bool {
  any witness, reading in place.readings { reading is none and not testimony.left_out.has(witness) }
}

// The members are all the copies that share one rejected reading, and never just some of them.
pub spec fn is_clue(testimony: Testimony, index: Int, members: [Int]) -> Bool {
  members.size >= 2
    and (every i in 1..members.size { members[i - 1] < members[i] })
    and (every a in members {
      every b: Int {
        members.has(b) == share_a_rejected_reading(testimony, index, a, b)
      }
    })
}

// Each of the group's places is a clue, and none is listed twice. A copy is lost at all of them or
// at none.
pub spec fn is_borne_out(group: Group, testimony: Testimony) -> Bool {
  group.places.size >= 1
    and (every i in 1..group.places.size { group.places[i - 1] < group.places[i] })
    and every index in group.places {
      0 <= index < testimony.places.size
        and is_clue(testimony, index, group.members)
        and group.is_apart == has_a_loss(testimony, testimony.places[index])
    }
}

// Wherever two copies share a rejected reading, a group with both of them has that place.
pub spec fn miss_no_clue(groups: [Group], testimony: Testimony) -> Bool {
  every index in 0..testimony.places.size { has_clues_of(groups, testimony, index) }
}

spec fn has_clues_of(groups: [Group], testimony: Testimony, index: Int) -> Bool {
  place = testimony.places.get(index) else return true
  every a in 0..place.readings.size {
    every b in 0..a {
      if share_a_rejected_reading(testimony, index, a, b) {
        any group in groups {
          group.members.has(a) and group.members.has(b) and group.places.has(index)
        }
      }
    }
  }
}

// The groups are in the order of their first places.
pub fn groups(testimony: Testimony) -> List<Group> {
  claim every group in result { is_borne_out(group, testimony) }
  claim miss_no_clue(result, testimony)

  var found = List<Group>()
  for index, hearing in hearings(testimony) {
    invariant every group in found {
      is_borne_out(group, testimony) and group.places.all(it => it < index)
    }

    // No clue has been missed so far.
    invariant every earlier in 0..index { has_clues_of(found, testimony, earlier) }

    here = clues(hearing)
    for count, members in here {
      invariant every group in found {
        is_borne_out(group, testimony) and every it in group.places {
          it < index or (it == index and here[..count].has(group.members))
        }
      }

      invariant every earlier in 0..index { has_clues_of(found, testimony, earlier) }
      invariant every clue in here[..count] {
        any group in found { group.members == clue and group.places.has(index) }
      }

      is_apart = not testimony.lost_at(hearing.place()).is_empty()
      if found.find_where(group => group.members == members and group.is_apart == is_apart)
          is some(known) {
        found[known].places.push(index)
      } else {
        found.push(Group { members, places: [index], is_apart })
      }
    }
  }

  found
}

// For each rejected reading that's shared at a place, gives the copies that share it.
fn clues(hearing: Hearing) -> List<List<Int>> {
  spec testimony = hearing.testimony
  spec index = hearing.index
  claim every members in result { is_clue(testimony, index, members) }
  claim result.all_distinct(members => members)
  claim every a in 0..hearing.place().readings.size {
    every b in 0..a {
      if share_a_rejected_reading(testimony, index, a, b) {
        any members in result { members.has(a) and members.has(b) }
      }
    }
  }

  place = hearing.place()
  var found = List<List<Int>>()
  for witness, found_here in place.readings {
    invariant every members in found { is_clue(testimony, index, members) }
    invariant every a in 0..witness {
      every b in 0..a {
        if share_a_rejected_reading(testimony, index, a, b) {
          any members in found { members.has(a) and members.has(b) }
        }
      }
    }

    reading = found_here else continue
    if not hearing.testimony.is_in_tree(witness)
        or found.any(it => it.has(witness))
        or place.standing(reading) != :rejected {
      continue
    }

    members = agreeing_with(hearing, witness)
    prove share_a_rejected_reading(testimony, index, witness, witness)
    if members.size >= 2 { found.push_unique(members) }
  }

  found
}

// The copies that would share this one's slip, if it's a slip.
pub fn agreeing_with(hearing: Hearing, witness: Int) -> List<Int> {
  require hearing.place().readings.get(witness) is some(some(_))
  spec testimony = hearing.testimony
  spec index = hearing.index
  spec here = hearing.place()
  claim every i in 1..result.size { result[i - 1] < result[i] }
  claim every member in result {
    0 <= member < here.readings.size
      and not testimony.left_out.has(member)
      and here.readings[member] is some(reading)
      and (wording(reading) == wording(here.text_of(witness))
        or here.are_joined(here.text_of(witness), reading))
  }

  claim every other, it in here.readings {
    if it is some(reading)
        and not testimony.left_out.has(other)
        and wording(reading) == wording(here.text_of(witness)) {
      result.has(other)
        == (not here.is_omission(reading)
          or gap_of(testimony, index, other) == gap_of(testimony, index, witness))
    }
  }

  claim if share_a_rejected_reading(testimony, index, witness, witness) {
    every other: Int {
      result.has(other) == share_a_rejected_reading(testimony, index, witness, other)
    }
  }

  place = hearing.place()
  ours = place.text_of(witness)
  words = wording(ours)
  gap: Gap? = if place.is_omission(ours) { hearing.gap(witness) } else { none }

  var members = List<Int>()
  for other, theirs in place.readings {
    invariant if share_a_rejected_reading(testimony, index, witness, witness) {
      every it: Int {
        members.has(it) == (it < other and share_a_rejected_reading(testimony, index, witness, it))
      }
    }

    reading = theirs else continue
    if not hearing.testimony.is_in_tree(other) { continue }
    is_same =
      (reading == ours or wording(reading) == words) and (gap is none or gap == hearing.gap(other))
    if is_same or place.are_joined(ours, reading) { members.push(other) }
  }

  members
}

// How many slips a group shares. A dropped line or a moved syllable is cut into several places
// wherever the other copies differ or break off inside it, but it's still one slip.
pub fn Group.slip_count(self, testimony: Testimony) -> Int {
  claim result <= @places.size and (result >= 1 or @places.is_empty())
  claim if any member in @members { is_one_gap(@places, testimony.places, member) } { result <= 1 }

  runs = @runs(testimony)
  var count = 0
  for i, run in runs {
    if i == 0 or not @members.any(it => is_move(testimony.places, runs[i - 1], run, it)) {
      count += 1
    }
  }

  count
}

// The copy says nothing at all from the first of these places to the last.
spec fn is_one_gap(indexes: [Int], places: [Place], witness: Int) -> Bool {
  every i in 1..indexes.size {
    every at, place in places {
      if indexes[i - 1] < at <= indexes[i] {
        place.follows_directly()
          and place.readings.get(witness) is some(some(reading))
          and reading == ""
      }
    }
  }
}

// Joins neighboring places if one of the copies runs through them without getting back to the
// edited text.
fn Group.runs(self, testimony: Testimony) -> List<Run> {
  claim result.size <= @places.size and (result.size >= 1 or @places.is_empty())
  claim if any member in @members { is_one_gap(@places, testimony.places, member) } {
    result.size <= 1
  }

  var found = List<Run>()
  for i, index in @places {
    if i > 0
        and @members.any(
          it => stays_astray(testimony, Run { first: @places[i - 1] + 1, last: index }, it)
        ) {
      found[found.size - 1].last = index
    } else {
      found.push(Run { first: index, last: index })
    }
  }

  found
}

// A copy that says nothing hasn't got back, whatever the editor made of the others there.
fn stays_astray(testimony: Testimony, run: Run, witness: Int) -> Bool {
  testimony.places[run.first..=run.last].all(place => {
    reading = place.readings[witness] else return false
    place.follows_directly()
      and (reading.is_empty() or place.standing(reading) == :rejected or testimony.is_open(place))
  })
}

// Whether what a copy lacks in one run is just what it has too much of in the other, close by.
fn is_move(places: [Place], from: Run, to: Run, witness: Int) -> Bool {
  var written = List<Text>(), printed = List<Text>()
  for run in [from, to] {
    for place in places[run.first..=run.last] {
      written.append(letters_of(place.text_of(witness)))
      printed.append(letters_of(place.verdict?.printed else place.text_of(witness)))
    }
  }

  if written.sorted() != printed.sorted() { return false }
  between = places[from.last + 1..to.first].map(
    place => place.lead_in() + (place.readings[witness] else place.surviving()[0])
  )
  letters_of(between.join("") + places[to.first].lead_in()).size <= longest_move
}

// Nothing calls this. It's here to carry its claim: whichever form is printed, a place that's been
// called mere spelling gives no evidence.
pub fn spelling_is_no_clue(
  take places: List<Place>,
  index: Int,
  printed: Str,
  left_out: [Int],
) -> Bool {
  require 0 <= index < places.size, places[index].readings.has(printed)
  claim result

  verdict = places[index].as_spelling(printed)
  places[index].decide(verdict)
  testimony = Testimony { places, left_out: left_out.list() }
  prove every it: Int { not share_a_rejected_reading(testimony, index, it, it) }

  groups(testimony).all(group => not group.places.has(index))
}
