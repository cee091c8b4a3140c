// Carries a verdict of mere spelling to the other places where the same spellings recur.
import ../text/syllables { wording }
import ./place { Place, are_all_alike, rejects }
import ./work { Work }

part proofs/recurring

// `spellings` has the printed wording first, and `count` is how many places would be settled.
pub data Offer { spellings: List<Text>, count: Int }

// What a verdict has to carry.
data Precedent { printed: Text, others: List<Text> }

// The offer that goes with the verdict at one place.
pub fn offer_at(work: Work, index: Int) -> Offer? {
  claim (result is not none)
    == (work.places.get(index) is some(source) and settled_count(work.places, source) > 0)

  claim if result is some(offer) and work.places.get(index) is some(source) {
    offer.count == settled_count(work.places, source)
      and offer.spellings.first() == printed_words(source)
      and every words: Text { offer.spellings.has(words) == is_spelling_at(source, words) }
  }

  source = try work.places.get(index)
  precedent = try precedent_at(source)
  prove every place in work.places { precedent.fits(place) == settles(source, place) }
  count = work.places.count(place => precedent.reading_for(place) is not none)
  if count == 0 { return none }
  Offer { spellings: [precedent.printed] + precedent.others, count }
}

pub fn take_offer(edit work: Work, index: Int) {
  require 0 <= index < work.places.size
  claim carries_verdict(old work, work, index)
  claim every witness in 0..work.witnesses.size { work.says(witness) == (old work).says(witness) }

  // No place that was decided changes, and no reading is newly rejected.
  claim every i, was in (old work).places {
    if was.verdict is none { work.places[i].state() != :chosen } else { work.places[i] == was }
  }

  // It never chooses between two ways in which the copies have what it prints.
  claim every i, was in (old work).places {
    if was.verdict is none and work.places[i].verdict is some(verdict) {
      every reading in was.surviving() {
        reading == verdict.printed or wording(reading) != wording(verdict.printed)
      }
    }
  }

  // It settles just as many places as the offer said.
  claim if offer_at(old work, index) returns offer {
    work.open_count() == (old work).open_count() - (offer?.count else 0)
  }

  precedent = precedent_at(work.places[index]) else return
  spec source = work.places[index]
  for at in 0..work.places.size {
    invariant is_carried_up_to(old work, work, index, at)

    proof fits_if_settled(precedent, source, work.places[at])
    if precedent.reading_for(work.places[at]) is some(printed) {
      work.decide(at, work.places[at].as_spelling(printed))
    }
  }

  proof open_places_are_counted((old work).places, work.places, source, work.places.size)
}

// It goes by the readings, since a verdict may still list a wording whose copy has been removed.
fn precedent_at(source: Place) -> Precedent? {
  claim if result is some(precedent) {
    precedent.is_from(source)
  } else {
    every place: Place { not settles(source, place) }
  }

  verdict = try source.verdict
  printed = wording(verdict.printed)
  var others = List<Text>()
  readings = source.distinct_readings()
  for at, reading in readings {
    invariant every words in others { words != printed and is_spelling_at(source, words) }
    invariant every seen in readings[..at] {
      rejects(verdict, seen)
        or (not source.is_omission(seen)
          and (wording(seen) == printed or others.has(wording(seen))))
    }

    if source.standing(reading) == :rejected { continue }
    if source.is_omission(reading) { return none }
    if wording(reading) != printed { others.push_unique(wording(reading)) }
  }

  prove not has_omitted_spelling(source)
  prove every words: Text {
    is_spelling_at(source, words) == (words == printed or others.has(words))
  }

  if others.is_empty() { return none }
  Precedent { printed, others }
}

// What a place would print. It's none if the place is to be left as it is.
fn Precedent.reading_for(self, place: Place) -> Text? {
  claim (result is not none) == @fits(place)
  claim if result is some(reading) { place.readings.has(reading) and wording(reading) == @printed }

  if place.verdict is not none { return none }
  var printable = List<Text>(), has_other = false
  readings = place.distinct_readings()
  for at, reading in readings {
    invariant @sorts_into(readings[..at], printable, has_other)

    words = wording(reading)
    if words == @printed {
      printable.push(reading)
    } else if @others.has(words) {
      has_other = true
    } else {
      return none
    }
  }

  proof fit_is_found(self, place, readings, printable, has_other)

  // Which of two punctuations to print is the editor's choice.
  if has_other and are_all_alike(printable) { printable.first() } else { none }
}

// ## What the claims mean

// The places that the verdict settles are mere spelling, and keep their remarks. No other changes.
pub spec fn carries_verdict(earlier: Work, later: Work, index: Int) -> Bool {
  source = earlier.places.get(index) else return false
  later.has_copies_of(earlier)
    and later.title == earlier.title
    and later.left_out == earlier.left_out
    and every i, was in earlier.places { is_carried_to(later.places[i], was, source) }
}

spec fn is_carried_to(now: Place, was: Place, source: Place) -> Bool {
  if not settles(source, was) { return now == was }
  now.remark == was.remark
    and now.verdict is some(verdict)
    and printed_words(now) == printed_words(source)
    and verdict.joins.is_empty()
    and every reading in was.surviving() { not rejects(verdict, reading) }
}

// The place is open, and has the printed wording, another of the spellings and nothing else. The
// copies that have the printed wording have it exactly alike, and no spelling is an omission.
spec fn settles(source: Place, place: Place) -> Bool {
  opaque
  place.verdict is none
    and (every reading in place.surviving() { is_spelling_at(source, wording(reading)) })
    and (any reading in place.surviving() { wording(reading) == printed_words(source) })
    and (any reading in place.surviving() { wording(reading) != printed_words(source) })
    and has_one_form(place, printed_words(source))
    and not has_omitted_spelling(source)
}

spec fn has_one_form(place: Place, words: Text?) -> Bool {
  every a in place.surviving() {
    every b in place.surviving() { a == b or wording(a) != words or wording(b) != words }
  }
}

spec fn settled_count(places: [Place], source: Place) -> Int {
  places.count(place => settles(source, place))
}

spec fn printed_words(place: Place) -> Text? {
  if place.verdict is some(verdict) { wording(verdict.printed) } else { none }
}

spec fn is_spelling_at(source: Place, words: Text) -> Bool {
  opaque
  source.verdict is some(verdict) and any reading in source.surviving() {
    wording(reading) == words and not rejects(verdict, reading)
  }
}

spec fn has_omitted_spelling(source: Place) -> Bool {
  source.verdict is some(verdict) and any reading in source.surviving() {
    source.is_omission(reading) and not rejects(verdict, reading)
  }
}
