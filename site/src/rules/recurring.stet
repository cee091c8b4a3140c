// Carries a verdict of mere spelling to the other places where the same spellings recur.
import ../text/syllables { wording }
import ./place { Place, rejects }
import ./work { Work }

// `spellings` has the printed wording first, and `count` is how many places would be settled.
pub data Offer { spellings: List<Text>, count: Int }

// What a verdict has to carry. `holders` are the copies whose reading it prints.
data Precedent { printed: Text, others: List<Text>, holders: List<Int> }

// The offer that goes with the verdict at one place.
pub fn offer_at(work: Work, index: Int) -> Offer? {
  precedent = try precedent_at(try work.places.get(index))
  count = work.places.count(place => precedent.reading_for(place) is not none)
  if count == 0 { return none }
  Offer { spellings: [precedent.printed] + precedent.others, count }
}

pub fn take_offer(edit work: Work, index: Int) {
  require 0 <= index < work.places.size

  precedent = precedent_at(work.places[index]) else return
  for at in 0..work.places.size {
    if precedent.reading_for(work.places[at]) is some(printed) {
      work.decide(at, work.places[at].as_spelling(printed))
    }
  }
}

// It goes by the readings, since a verdict may still list a wording whose copy has been removed.
fn precedent_at(source: Place) -> Precedent? {
  verdict = try source.verdict
  printed = wording(verdict.printed)
  var others = List<Text>()
  for reading in source.distinct_readings() {
    if source.standing(reading) == :rejected { continue }
    if source.is_omission(reading) { return none }
    if wording(reading) != printed { others.push_unique(wording(reading)) }
  }

  if others.is_empty() { return none }
  Precedent { printed, others, holders: source.holders(verdict.printed) }
}

// What a place would print. It's none if the place is to be left as it is.
fn Precedent.reading_for(self, place: Place) -> Text? {
  if place.verdict is not none { return none }
  var printable = List<Text>(), has_other = false
  for reading in place.distinct_readings() {
    words = wording(reading)
    if words == @printed {
      printable.push(reading)
    } else if @others.has(words) {
      has_other = true
    } else {
      return none
    }
  }

  if not has_other { return none }

  // The wording may have more than one punctuation here.
  for holder in @holders {
    if place.readings[holder] is some(reading) and printable.has(reading) { return reading }
  }

  printable.first()
}
