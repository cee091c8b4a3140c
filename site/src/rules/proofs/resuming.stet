// Why an edition tells just which work it was made from.
part of resuming

proof fn edition_is_writable(edition: Edition, work: Work) {
  require is_edition_of(edition, work)
  claim edition_file.is_writable(edition)

  prove every index in 0..=edition.entries.size {
    edition_file.lost_at(edition, index - 1) == lost_before(work.places, index, work.witnesses.size)
  }

  prove every index in 0..=edition.entries.size {
    every edge in edition.breaks_before(index) { edge.is_lost.size == edition.witnesses.size }
  } by {
    size_is_kept(
      edition_file.lost_at(edition, index - 1),
      edition.breaks_before(index),
      edition.breaks_before(index).size,
    )
  }
}

proof fn one_work_fits(edition: Edition, work: Work, other: Work) {
  require is_edition_of(edition, work), is_edition_of(edition, other)
  claim other.has_copies_of(work)
  claim every witness in 0..work.witnesses.size { other.says(witness) == work.says(witness) }
  claim every i, place in work.places { is_judged_alike(other.places[i], place) }

  prove every i, place in work.places {
    other.places[i].readings == place.readings and is_judged_alike(other.places[i], place)
  } by {
    one_place_fits(edition.entries[i], place, other.places[i])
  }
}

proof fn one_place_fits(entry: Entry, place: Place, other: Place) {
  require records(entry, place), records(entry, other), place.readings.size == other.readings.size
  claim other.readings == place.readings and is_judged_alike(other, place)

  notes_keep_joins(entry, place, other)
  notes_keep_joins(entry, other, place)
}

proof fn verdict_is_recovered(entry: Entry, place: Place) {
  require records(entry, place)
  claim if verdict_in(entry) is some(found) and place.verdict is some(given) {
    every variant in entry.variants { rejects(found, variant.text) == rejects(given, variant.text) }
  }
}

// ## Why the notes tell just which readings are joined

// The verdict has a number for just the wordings that the notes join, and it's the copy they name.
spec fn has_joins_in(verdict: Verdict, entry: Entry, count: Int) -> Bool {
  (every i in 0..min(count, entry.variants.size) {
    if entry.variants[i].joined_with is some(first) {
      verdict.joins.has(wording(entry.variants[i].text))
        and verdict.joins.has(wording(entry.reading_of(first)))
    }
  })
    and every words, first in verdict.joins {
      any variant in entry.variants { names_join(entry, variant, words, first) }
    }
}

spec fn names_join(entry: Entry, variant: Variant, words: Text, first: Int) -> Bool {
  variant.joined_with == first
    and (words == wording(variant.text) or words == wording(entry.reading_of(first)))
}

spec fn keeps_joins(place: Place, other: Place) -> Bool {
  every a in place.surviving() {
    every b in place.surviving() {
      if place.are_joined(a, b) { other.are_joined(a, b) }
    }
  }
}

// The reading has this copy's words, or else its note names this copy.
spec fn leads_to(entry: Entry, reading: Text, first: Int) -> Bool {
  wording(entry.reading_of(first)) == wording(reading)
    or any variant in entry.variants { variant.text == reading and variant.joined_with == first }
}

spec fn are_one(place: Place, a: Text, b: Text) -> Bool {
  wording(a) == wording(b) or place.are_joined(a, b)
}

spec fn is_one_with(place: Place, reading: Text, witness: Int) -> Bool {
  place.readings.get(witness) is some(some(other)) and are_one(place, reading, other)
}

proof fn first_is_noted(entry: Entry, place: Place, reading: Text, first: Int) {
  require records(entry, place), place.readings.has(reading), 0 <= first < place.readings.size
  require is_one_with(place, reading, first)
  require every earlier in 0..first { not is_one_with(place, reading, earlier) }
  claim leads_to(entry, reading, first)

  if place.are_joined(reading, place.text_of(first)) {
    prove is_first_in_join(place, first, reading)
    prove entry.printed != reading
    prove every variant in entry.variants {
      if variant.text == reading { variant.joined_with == first }
    } by {
      prove has_join_of(variant, place)
      unfold has_join_of(variant, place)
    }
  }
}

proof fn join_is_noted(entry: Entry, place: Place, a: Text, b: Text) {
  require records(entry, place), place.readings.has(a), place.readings.has(b)
  claim if place.are_joined(a, b) {
    any first in 0..place.readings.size { leads_to(entry, a, first) and leads_to(entry, b, first) }
  }

  if place.are_joined(a, b)
      and place.readings.find_where(it => it is some(other) and are_one(place, a, other))
        is some(first) {
    prove every at in 0..place.readings.size {
      is_one_with(place, a, at) == is_one_with(place, b, at)
    }

    first_is_noted(entry, place, a, first)
    first_is_noted(entry, place, b, first)
  }
}

proof fn notes_keep_joins(entry: Entry, place: Place, other: Place) {
  require records(entry, place), records(entry, other), place.readings == other.readings
  claim every a in place.surviving() {
    every b in place.surviving() {
      if place.are_joined(a, b) { other.are_joined(a, b) }
    }
  } by {
    join_is_noted(entry, place, a, b)
  }
}

// These are the words of a reading in the join whose first copy this is.
spec fn is_in_join(place: Place, words: Text, first: Int) -> Bool {
  any reading in place.surviving() {
    is_first_in_join(place, first, reading)
      and (words == wording(reading) or words == wording(place.text_of(first)))
  }
}

proof fn number_is_first(entry: Entry, place: Place, verdict: Verdict, words: Text) {
  require records(entry, place), has_joins_in(verdict, entry, entry.variants.size)
  claim if verdict.joins.get(words) is some(first) { is_in_join(place, words, first) }

  if verdict.joins.get(words) is some(first) {
    prove any it in entry.variants { names_join(entry, it, words, first) }
    if entry.variants.first_where(it => names_join(entry, it, words, first)) is some(variant) {
      prove is_note_on(variant, place)
      unfold has_join_of(variant, place)
      prove place.readings[variant.holders[0]] == variant.text
      prove is_first_in_join(place, first, variant.text)
      prove entry.reading_of(first) == place.text_of(first)
    }
  }
}

proof fn first_is_unique(place: Place, words: Text, first: Int, other: Int) {
  require is_in_join(place, words, first), is_in_join(place, words, other)
  claim first == other
}

proof fn join_is_recovered(entry: Entry, place: Place, verdict: Verdict, a: Text, b: Text) {
  require records(entry, place), has_joins_in(verdict, entry, entry.variants.size)
  require place.readings.has(a), place.readings.has(b), wording(a) != wording(b)
  claim place.are_joined(a, b) == verdict.equates(wording(a), wording(b))

  number_is_first(entry, place, verdict, wording(a))
  number_is_first(entry, place, verdict, wording(b))
  if place.are_joined(a, b) {
    join_is_noted(entry, place, a, b)
    (first, other) = (verdict.joins[wording(a)], verdict.joins[wording(b)])
    prove is_in_join(place, wording(a), other)
    first_is_unique(place, wording(a), first, other)
  }
}

proof fn joins_are_recovered(entry: Entry, original: Place, place: Place) {
  require records(entry, original), place.readings == original.readings
  require place.verdict is some(found) and has_joins_in(found, entry, entry.variants.size)
  require every reading in place.surviving() {
    place.can_join(reading) == original.can_join(reading)
  }

  claim every variant in entry.variants { has_join_of(variant, place) } by {
    prove is_note_on(variant, original)
    prove place.readings[variant.holders[0]] == variant.text
    prove every it in place.readings {
      if it is some(other) {
        place.are_joined(variant.text, other) == original.are_joined(variant.text, other)
      }
    } by {
      if it is some(other)
          and place.verdict is some(found)
          and wording(variant.text) != wording(other) {
        join_is_recovered(entry, original, found, variant.text, other)
      }
    }

    prove every first in 0..place.readings.size {
      is_first_in_join(place, first, variant.text)
        == is_first_in_join(original, first, variant.text)
    }

    unfold has_join_of(variant, place)
    unfold has_join_of(variant, original)
  }
}
