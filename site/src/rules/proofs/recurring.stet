// Why a precedent settles just the places that its verdict should.
part of recurring

spec fn Precedent.is_from(self, source: Place) -> Bool {
  opaque
  printed_words(source) == @printed and not has_omitted_spelling(source) and every words: Text {
    is_spelling_at(source, words) == (words == @printed or @others.has(words))
  }
}

spec fn Precedent.fits(self, place: Place) -> Bool {
  opaque
  place.verdict is none
    and (every it in place.surviving() { wording(it) == @printed or @others.has(wording(it)) })
    and (any it in place.surviving() { wording(it) == @printed })
    and (any it in place.surviving() { wording(it) != @printed })
    and has_one_form(place, @printed)
}

proof fn fits_if_settled(precedent: Precedent, source: Place, place: Place) {
  require precedent.is_from(source)
  claim precedent.fits(place) == settles(source, place)
}

// The verdict has been carried to the places before `count`, and the rest are as they were.
spec fn is_carried_up_to(earlier: Work, now: Work, index: Int, count: Int) -> Bool {
  source = earlier.places.get(index) else return false
  now.has_copies_of(earlier) and every i, was in earlier.places {
    if i < count {
      is_carried_to(now.places[i], was, source)
    } else {
      identical(now.places[i], was)
    }
  }
}

// Of the first `count` places, those that were open still are, unless they've been settled.
proof fn open_places_are_counted(earlier: [Place], later: [Place], source: Place, count: Int) {
  require 0 <= count <= earlier.size, later.size == earlier.size
  require every i, was in earlier { is_carried_to(later[i], was, source) }
  decreases count
  claim later[..count].count(place => place.verdict is none)
    == earlier[..count].count(place => place.verdict is none)
      - settled_count(earlier[..count], source)

  if count > 0 { open_places_are_counted(earlier, later, source, count - 1) }
}

// Each of the readings is one of the spellings. `printable` has just those with the printed
// wording, and `has_other` says whether there's any other.
spec fn Precedent.sorts_into(self, readings: [Text], printable: [Text], has_other: Bool) -> Bool {
  (every it in readings { wording(it) returns _ })
    and (every it in printable { readings.has(it) and wording(it) == @printed })
    and has_other == (any it in readings { wording(it) != @printed })
    and every it in readings {
      if wording(it) == @printed { printable.has(it) } else { @others.has(wording(it)) }
    }
}

proof fn fit_is_found(
  precedent: Precedent,
  place: Place,
  readings: [Text],
  printable: [Text],
  has_other: Bool,
) {
  require place.verdict is none, precedent.sorts_into(readings, printable, has_other)
  require every it in readings { place.surviving().has(it) }
  require every it in place.surviving() { readings.has(it) }
  claim precedent.fits(place)
    == (has_other and not printable.is_empty() and are_all_alike(printable))

  printed = precedent.printed
  prove has_other == any it in place.surviving() { wording(it) != printed }
  prove if printable.first() is some(it) { place.surviving().has(it) and wording(it) == printed }
  prove every it in printable { place.surviving().has(it) and wording(it) == printed }
  prove every it in place.surviving() { wording(it) != printed or printable.has(it) }
  prove has_one_form(place, printed) == every it in printable { it == printable[0] }
}
