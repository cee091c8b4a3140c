// Where a copy leaves off and where it takes up again. One gap is cut into several places wherever
// the other copies differ inside it, so no single place shows whether two copies lack the same.
import ../text/syllables { has_letters, letters_of }
import ./place { Place, are_all_alike }
import ./testimony { Testimony }

// Copies lack the same stretch if their gaps are equal.
pub data Gap { start: Edge, end: Edge }

// An edge is in a place, or in the shared text before it. `count` is how many syllables the copy
// has in that place beside the gap. `stray` is the nearest of them, if it belongs inside the gap.
pub data Edge { place: Int, count: Int = 0, stray: Text? = none }

// The testimony at one place. `known` has any of the gaps there that have been measured already,
// which only saves time.
pub type Hearing {
  pub readonly testimony: read Testimony,
  pub readonly index: Int,
  known: List<Gap?> = [],
}
  claim 0 <= @index < @testimony.places.size
  claim @known.size <= @testimony.places[@index].readings.size
  claim every witness, gap in @known { gap is none or gap == gap_of(@testimony, @index, witness) }

pub fn Hearing.new(testimony: Testimony, index: Int) -> Hearing {
  require 0 <= index < testimony.places.size
  claim identical(result.testimony, testimony) and result.index == index

  Hearing { testimony, index }
}

// There's one for each place. A long gap may have thousands of places, and is measured only once.
pub fn hearings(testimony: Testimony) -> List<Hearing> {
  claim result.size == testimony.places.size
  claim every index, it in result { identical(it.testimony, testimony) and it.index == index }

  var found = List<Hearing>()
  for index, place in testimony.places {
    invariant found.size == index
      and every at, it in found { identical(it.testimony, testimony) and it.index == at }

    known = List.filled_by(place.readings.size, witness => {
      previous = found.last()?.known.get(witness) else none
      if previous is not none and is_silent(testimony.places, index, witness) { return previous }
      reading = try place.readings[witness]
      if place.verdict is none or has_letters(reading) { return none }
      measured(testimony, index, witness)
    })

    found.push(Hearing { testimony, index, known })
  }

  found
}

pub fn Hearing.place(self) -> read Place { @testimony.places[@index] }

// The whole gap that a copy's omission here is part of.
pub fn Hearing.gap(self, witness: Int) -> Gap {
  require 0 <= witness < @place().readings.size
  claim result == gap_of(@testimony, @index, witness)

  if @known.get(witness) is some(some(gap)) { gap } else { measured(@testimony, @index, witness) }
}

fn measured(testimony: Testimony, index: Int, witness: Int) -> Gap {
  require 0 <= index < testimony.places.size, 0 <= witness < testimony.places[index].readings.size
  claim result == gap_of(testimony, index, witness)

  places = testimony.places
  var from = index, to = index + 1
  while from > 0 and is_silent(places, from, witness) {
    invariant leaves_off(places, from, witness) == leaves_off(places, index, witness)

    from -= 1
  }

  while is_silent(places, to, witness) { to += 1 }

  gap_between(testimony, from, to, witness)
}

// The copy survives here, but has no syllable in this place or since the last one.
fn is_silent(places: [Place], index: Int, witness: Int) -> Bool {
  places.get(index) is some(place)
    and place.readings.get(witness) is some(some(reading))
    and not follows_words(place)
    and not has_letters(reading)
}

fn follows_words(place: Place) -> Bool {
  has_letters(place.before) or place.breaks.any(edge => has_letters(edge.before))
}

// The copy leaves off in or before one place, and takes up again in or before the other.
fn gap_between(testimony: Testimony, from: Int, to: Int, witness: Int) -> Gap {
  places = testimony.places
  leaving = places[from].text_of(witness)
  inside = places[if places[from].is_omission(leaving) { from } else { from + 1 }..to]
  var gap = Gap { start: Edge { place: from }, end: Edge { place: to } }
  before = letters_of(leaving)
  if before.last() is some(last) {
    gap.start.count = before.size
    if is_stray(testimony, last, places[from], inside, witness) { gap.start.stray = last }
  }

  if places.get(to) is some(next) and not opens_alike(testimony, next) {
    after = letters_of(next.text_of(witness))
    gap.end.count = after.size
    if after.first() is some(first) and is_stray(testimony, first, next, inside, witness) {
      gap.end.stray = first
    }
  }

  gap
}

// Every copy that takes up here does so with the same syllable, whatever it goes on to say.
fn opens_alike(testimony: Testimony, place: Place) -> Bool {
  follows_words(place)
    or are_all_alike(testimony.heeded_readings(place).filter_map(it => letters_of(it).first()))
}

// The alignment likes to put a gap where another copy has one, even if that moves a syllable across
// it. The copies that have the passage then have that syllable inside the gap, and not beside it.
fn is_stray(
  testimony: Testimony,
  syllable: Text,
  beside: Place,
  inside: [Place],
  witness: Int,
) -> Bool {
  for other in 0..beside.readings.size {
    reading = testimony.heeded(beside, other) else continue
    has_passage = inside.any(place => {
      testimony.heeded(place, other) is some(theirs) and place.readings[witness] != theirs
    })

    if has_passage and letters_of(reading).has(syllable) { return false }
  }

  inside.any(place => testimony.heeded_readings(place).any(it => letters_of(it).has(syllable)))
}

// ## What a gap is, for the claims

pub spec fn gap_of(testimony: Testimony, index: Size, witness: Size) -> Gap {
  opaque
  gap_between(
    testimony,
    leaves_off(testimony.places, index, witness),
    takes_up(testimony.places, index, witness),
    witness,
  )
}

// The nearest place where the copy isn't silent, going back from this one.
spec fn leaves_off(places: [Place], index: Int, witness: Int) -> Int {
  decreases index
  claim min(0, index) <= result <= index

  if index > 0 and is_silent(places, index, witness) {
    leaves_off(places, index - 1, witness)
  } else {
    index
  }
}

// The nearest after this one, or else the end of the text.
spec fn takes_up(places: [Place], index: Int, witness: Int) -> Int {
  decreases places.size - index
  claim index < result <= max(places.size, index + 1)

  if index + 1 < places.size and is_silent(places, index + 1, witness) {
    takes_up(places, index + 1, witness)
  } else {
    index + 1
  }
}
