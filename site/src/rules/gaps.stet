// Where a copy leaves off and where it takes up again. One gap is cut into several places wherever
// the other copies differ inside it, so no single place shows whether two copies lack the same.
import ../text/syllables { has_letters, letters_of }
import ./place { Place, are_all_alike }

// Copies lack the same stretch if their gaps are equal.
pub data Gap { start: Edge, end: Edge }

// An edge is in a place, or in the shared text before it. `count` is how many syllables the copy
// has in that place beside the gap. `stray` is the nearest of them, if it belongs inside the gap.
pub data Edge { place: Int, count: Int = 0, stray: Text? = none }

// The whole gap that a copy's omission at this place is part of.
pub spec fn gap_of(places: [Place], index: Size, witness: Size, left_out: [Int]) -> Gap {
  opaque
  gap_between(
    places,
    leaves_off(places, index, witness),
    takes_up(places, index, witness),
    witness,
    left_out,
  )
}

// The nearest place where the copy isn't silent, going back from this one.
spec fn leaves_off(places: [Place], index: Int, witness: Int) -> Int {
  decreases index
  claim min(0, index) <= result <= index

  if index > 0 and is_silent(places, index, witness) {
    leaves_off(places, index - 1, witness)
  } else {
    index
  }
}

// The nearest after this one, or else the end of the text.
spec fn takes_up(places: [Place], index: Int, witness: Int) -> Int {
  decreases places.size - index
  claim index < result <= max(places.size, index + 1)

  if index + 1 < places.size and is_silent(places, index + 1, witness) {
    takes_up(places, index + 1, witness)
  } else {
    index + 1
  }
}

// The copy survives here, but has no syllable in this place or since the last one.
fn is_silent(places: [Place], index: Int, witness: Int) -> Bool {
  places.get(index) is some(place)
    and place.readings.get(witness) is some(some(reading))
    and not follows_words(place)
    and not has_letters(reading)
}

fn follows_words(place: Place) -> Bool {
  has_letters(place.before) or place.breaks.any(edge => has_letters(edge.before))
}

// Any gap that's given for a copy is the one that it has at this place.
pub spec fn are_gaps_at(known: [Gap?], places: [Place], index: Int, left_out: [Int]) -> Bool {
  0 <= index < places.size
    and known.size <= places[index].readings.size
    and every witness, gap in known {
      gap is none or gap == gap_of(places, index, witness, left_out)
    }
}

// At each decided place, gives the gap of each copy that says nothing there. A long gap may have
// thousands of places, and is measured only once.
pub fn known_gaps(places: [Place], left_out: [Int]) -> List<List<Gap?>> {
  claim result.size == places.size
  claim every index, known in result { are_gaps_at(known, places, index, left_out) }

  var found = List<List<Gap?>>()
  for index, place in places {
    invariant found.size == index
      and every at, known in found { are_gaps_at(known, places, at, left_out) }

    found.push(List.filled_by(place.readings.size, witness => {
      previous = found.last()?.get(witness) else none
      if previous is not none and is_silent(places, index, witness) { return previous }
      reading = try place.readings[witness]
      if place.verdict is none or has_letters(reading) { return none }
      gap_at(places, index, witness, left_out: left_out)
    }))
  }

  found
}

// `known` has any of the gaps at this place that have been measured already.
pub fn gap_at(
  places: [Place],
  index: Int,
  witness: Int,
  known: [Gap?] = [],
  left_out: [Int] = [],
) -> Gap {
  require 0 <= index < places.size, 0 <= witness < places[index].readings.size
  proved require are_gaps_at(known, places, index, left_out)
  claim result == gap_of(places, index, witness, left_out)

  if known.get(witness) is some(some(gap)) { return gap }
  var from = index, to = index + 1
  while from > 0 and is_silent(places, from, witness) {
    invariant leaves_off(places, from, witness) == leaves_off(places, index, witness)

    from -= 1
  }

  while is_silent(places, to, witness) { to += 1 }

  gap_between(places, from, to, witness, left_out)
}

// The copy leaves off in or before one place, and takes up again in or before the other.
fn gap_between(places: [Place], from: Int, to: Int, witness: Int, left_out: [Int]) -> Gap {
  leaving = places[from].text_of(witness)
  inside = places[if places[from].is_omission(leaving) { from } else { from + 1 }..to]
  var gap = Gap { start: Edge { place: from }, end: Edge { place: to } }
  before = letters_of(leaving)
  if before.last() is some(last) {
    gap.start.count = before.size
    if is_stray(last, places[from], inside, witness, left_out) { gap.start.stray = last }
  }

  if places.get(to) is some(next) and not opens_alike(next, left_out) {
    after = letters_of(next.text_of(witness))
    gap.end.count = after.size
    if after.first() is some(first) and is_stray(first, next, inside, witness, left_out) {
      gap.end.stray = first
    }
  }

  gap
}

// Every copy that takes up here does so with the same syllable, whatever it goes on to say.
fn opens_alike(place: Place, left_out: [Int]) -> Bool {
  follows_words(place)
    or are_all_alike(heeded_readings(place, left_out).filter_map(it => letters_of(it).first()))
}

// The alignment likes to put a gap where another copy has one, even if that moves a syllable across
// it. The copies that have the passage then have that syllable inside the gap, and not beside it.
fn is_stray(syllable: Text, beside: Place, inside: [Place], witness: Int, left_out: [Int]) -> Bool {
  for other in 0..beside.readings.size {
    reading = heeded(beside, other, left_out) else continue
    has_passage = inside.any(place => {
      heeded(place, other, left_out) is some(theirs) and place.readings[witness] != theirs
    })

    if has_passage and letters_of(reading).has(syllable) { return false }
  }

  inside.any(place => heeded_readings(place, left_out).any(it => letters_of(it).has(syllable)))
}

// A copy that's left out of the tree has no say in where a gap ends, unless its reading is printed.
fn heeded(place: Place, witness: Int, left_out: [Int]) -> Text? {
  reading = try place.readings[witness]
  if left_out.has(witness) and place.verdict?.printed != reading { none } else { reading }
}

fn heeded_readings(place: Place, left_out: [Int]) -> List<Text> {
  var found = List<Text>()
  for witness in 0..place.readings.size {
    found.push_unique(heeded(place, witness, left_out) else continue)
  }

  found
}
