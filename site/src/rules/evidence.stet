// What the verdicts say about kinship. Copies that agree in a right reading only show that their
// scribes were careful, so nothing counts here but a rejected reading that they share.
import ../text/syllables { wording }
import ./place { Place }

// Just these copies share a rejected reading, at each of these places.
pub data Group { members: List<Int>, places: List<Int> }

// Two copies say the same thing here, and the editor has printed something else without calling
// theirs mere spelling.
pub spec fn share_a_rejected_reading(place: Place, a: Int, b: Int) -> Bool {
  place.verdict is some(verdict)
    and 0 <= a < place.readings.size
    and 0 <= b < place.readings.size
    and wording(place.readings[a]) == wording(place.readings[b])
    and wording(place.readings[a]) != wording(verdict.printed)
    and not verdict.spellings.has(wording(place.readings[a]))
}

pub spec fn is_clue(place: Place, members: [Int]) -> Bool {
  members.size >= 2
    and (every i in 1..members.size { members[i - 1] < members[i] })
    and (every a in members {
      every b in members { share_a_rejected_reading(place, a, b) }
    })
}

pub spec fn is_borne_out(group: Group, places: [Place]) -> Bool {
  group.places.size >= 1 and every index in group.places {
    0 <= index < places.size and is_clue(places[index], group.members)
  }
}

// The groups are in the order of their first places.
pub fn groups(places: [Place]) -> List<Group> {
  claim every group in result { is_borne_out(group, places) }

  var found = List<Group>()
  for index, place in places {
    invariant every group in found { is_borne_out(group, places) }

    for members in clues(place) {
      if found.find_where(group => group.members == members) is some(known) {
        found[known].places.push(index)
      } else {
        found.push(Group { members, places: [index] })
      }
    }
  }

  found
}

// For each rejected reading that's shared at a place, gives the copies that share it.
pub fn clues(place: Place) -> List<List<Int>> {
  claim every members in result { is_clue(place, members) }

  var found = List<List<Int>>()
  for reading in place.distinct_readings() {
    if place.standing(reading) != :rejected { continue }
    members = agreeing_in_words(place, reading)
    if members.size >= 2 { found.push_unique(members) }
  }

  found
}

// Whichever form is printed, a place that's been called mere spelling gives no evidence.
pub fn spelling_is_no_clue(take place: Place, printed: Str) -> Bool {
  require place.readings.has(printed)
  claim result

  place.decide(place.as_spelling(printed))
  clues(place).is_empty()
}

// The copies that say what this reading says, however they punctuate it.
pub fn agreeing_in_words(place: Place, reading: Str) -> List<Int> {
  claim every i in 1..result.size { result[i - 1] < result[i] }
  claim every member in result {
    0 <= member < place.readings.size and wording(place.readings[member]) == wording(reading)
  }

  words = wording(reading)
  var members = List<Int>()
  for witness, other in place.readings {
    if other == reading or wording(other) == words { members.push(witness) }
  }

  members
}

// How many slips a group shares. A dropped line is cut into several places wherever the other
// copies differ inside it, but it's still one slip.
pub fn Group.slip_count(self, places: [Place]) -> Int {
  claim result <= @places.size and (result >= 1 or @places.is_empty())

  var count = 0
  for i, index in @places {
    if i == 0 or not is_one_slip(places[@places[i - 1]..=index], @members[0]) { count += 1 }
  }

  count
}

// Whether a copy runs through these places without getting back to the edited text.
fn is_one_slip(run: [Place], witness: Int) -> Bool {
  run[1..].all(place => {
    place.before.is_empty() and place.standing(place.readings[witness]) is :rejected | :undecided
  })
}
