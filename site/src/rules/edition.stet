// The edited text with its notes. It stands alone: every copy can be rebuilt from an Edition.
import ./breaks { Break, copy_across, text_across }
import ./place { Place, Standing, is_first_in_join, losses_in, rejects }
import ./work { Witness, Work }

pub data Edition {
  title: Text,
  witnesses: List<Witness>,
  entries: List<Entry>,
  breaks: List<Break>,
  ending: Text,
}

// The text up to and including one place, with that place's note. `printed` is none until the
// editor has decided. The note has each reading that isn't printed. `is_lost` has an item for each
// copy.
pub data Entry {
  breaks: List<Break>,
  before: Text,
  is_lost: List<Bool>,
  printed: Text?,
  variants: List<Variant>,
  remark: Text,
}

// Of readings that the editor has joined, each but the first names the first one's first copy.
pub data Variant { text: Text, holders: List<Int>, standing: Standing, joined_with: Int? = none }

pub fn edition_of(work: Work) -> Edition {
  claim is_edition_of(result, work)

  var entries = List<Entry>()
  for place in work.places { entries.push(entry_for(place)) }

  Edition {
    title: work.title,
    witnesses: work.witnesses,
    entries,
    breaks: work.breaks,
    ending: work.ending,
  }
}

pub spec fn is_edition_of(edition: Edition, work: Work) -> Bool {
  edition.title == work.title
    and edition.witnesses == work.witnesses
    and edition.breaks == work.breaks
    and edition.ending == work.ending
    and edition.entries.size == work.places.size
    and every i, entry in edition.entries { records(entry, work.places[i]) }
}

// An entry prints just what the editor chose, if anything, and has their remark. It notes every
// other reading, even an omission, and so tells what each copy says.
pub spec fn records(entry: Entry, place: Place) -> Bool {
  entry.breaks == place.breaks
    and entry.before == place.before
    and entry.is_lost == losses_in(place.readings)
    and entry.printed == place.verdict?.printed
    and entry.remark == place.remark
    and (every variant in entry.variants { is_note_on(variant, place) })
    and (every reading in place.surviving() {
      entry.printed == reading or any variant in entry.variants { variant.text == reading }
    })
    and every witness in 0..place.readings.size {
      entry.reading_of(witness) == place.text_of(witness)
    }
}

// A variant isn't what's printed, names just the copies that have it, and is labeled and joined as
// the editor judged it.
pub spec fn is_note_on(variant: Variant, place: Place) -> Bool {
  variant.standing == label(place, variant.text)
    and has_join_of(variant, place)
    and place.verdict?.printed != variant.text
    and variant.holders.size >= 1
    and (every holder in variant.holders {
      0 <= holder < place.readings.size and place.readings[holder] == variant.text
    })
    and every witness, reading in place.readings {
      if reading == variant.text { variant.holders.has(witness) }
    }
}

pub spec fn has_join_of(variant: Variant, place: Place) -> Bool {
  opaque
  if variant.joined_with is some(first) {
    is_first_in_join(place, first, variant.text)
  } else {
    every first in 0..place.readings.size { not is_first_in_join(place, first, variant.text) }
  }
}

spec fn label(place: Place, reading: Str) -> Standing {
  verdict = place.verdict else return :undecided
  if rejects(verdict, reading) { :rejected } else { :spelling }
}

fn entry_for(place: Place) -> Entry {
  claim records(result, place)

  printed = place.verdict?.printed
  var variants = List<Variant>()
  texts = place.distinct_readings()
  for at, text in texts {
    invariant every variant in variants { is_note_on(variant, place) }
    invariant every witness, it in place.readings {
      if it is some(reading) and texts[..at].has(reading) and printed != reading {
        any variant in variants { variant.holders.has(witness) }
      }
    }

    if printed == text { continue }
    variants.push(Variant {
      text,
      holders: place.holders(text),
      standing: place.standing(text),
      joined_with: place.joined_with(text),
    })
  }

  Entry {
    breaks: place.breaks,
    before: place.before,
    is_lost: losses_in(place.readings),
    printed,
    variants,
    remark: place.remark,
  }
}

// A copy says what's printed, unless the note names it or it's lost.
pub fn Entry.reading_of(self, witness: Int) -> Text {
  if @is_lost.get(witness) == true { return "" }
  for variant in @variants {
    if variant.holders.has(witness) { return variant.text }
  }

  @printed else ""
}

// The breaks before a place, or after the last one.
pub fn Edition.breaks_before(self, index: Int) -> [Break] {
  if @entries.get(index) is some(entry) { entry.breaks } else { @breaks }
}

// The copies that have what's printed.
pub fn Entry.agreeing(self, witness_count: Int) -> List<Int> {
  List
    .filled_by(witness_count, witness => witness)
    .filter(
      witness => not @is_lost[witness]
        and not @variants.any(variant => variant.holders.has(witness))
    )
}

pub fn Edition.rebuild(self, witness: Int) -> Text {
  claim result
    == @entries.flat_map(it => {
      text_across(it.breaks, it.before, it.is_lost.get(witness) == true, witness)
        + it.reading_of(witness).bytes
    }) + text_across(@breaks, @ending, false, witness)

  var text = ""
  for entry in @entries {
    text.add(copy_across(entry.breaks, entry.before, entry.is_lost.get(witness) == true, witness))
    text.add(entry.reading_of(witness))
  }

  text.add(copy_across(@breaks, @ending, false, witness))
  text
}

// Returns what a copy says, by way of the edition and its notes alone.
pub fn rebuilt_copy(work: Work, witness: Int) -> Text {
  require 0 <= witness < work.witnesses.size
  claim result == work.says(witness)

  edition_of(work).rebuild(witness)
}
