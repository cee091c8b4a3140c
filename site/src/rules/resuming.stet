// Takes up the work again from an edition, by rebuilding what each copy says at each place.
import ../text/syllables { wording }
import ./collation { Collation }
import ./edition { Edition, Entry, Variant, is_edition_of, is_note_on, records }
import ./place { Place, Verdict, are_all_alike, rejects }
import ./sections { Damaged }
import ./work { Work, are_lettered }

// Notes that contradict themselves are refused, and so is a place whose notes have been lost.
pub fn resume(edition: Edition) -> Work {
  // The work has just the copies, verdicts and remarks that the edition records.
  claim if succeeds { is_edition_of(edition, result) }

  // A true edition is never refused.
  claim every work: Work {
    if is_edition_of(edition, work) { succeeds }
  }

  if not are_lettered(edition.witnesses) {
    fail Damaged { reason: "Its copies don't each have a letter." }
  }

  var places = List<Place>()
  for i, entry in edition.entries {
    places.push(place_for(entry, edition.witnesses.size)
      else fail Damaged { reason: "The notes on place {i + 1} don't add up." })
  }

  Work.of(edition.title, edition.witnesses, Collation { places, ending: edition.ending })
}

fn place_for(entry: Entry, witness_count: Size) -> Place? {
  claim if result is some(place) {
    records(entry, place) and place.readings.size == witness_count
  }

  claim every original: Place {
    if records(entry, original) and original.readings.size == witness_count { result is not none }
  }

  readings = List.filled_by(witness_count, witness => entry.reading_of(witness))
  prove every original: Place {
    if records(entry, original) and original.readings.size == witness_count {
      readings == original.readings
    }
  }

  if are_all_alike(readings) { return none }
  var place = Place(entry.before, readings)
  place.remark = entry.remark
  place.decide(verdict_in(entry))
  prove every original: Place {
    if records(entry, original) and original.readings.size == witness_count {
      records(entry, place)
    }
  } by {
    verdict_is_recovered(entry, original)
    prove place.verdict == verdict_in(entry)
  }

  is_sound = entry.printed == place.verdict?.printed
    and entry.variants.all(it => fits(it, place))
    and place.readings.all(
      reading => entry.printed == reading or entry.variants.any(it => it.text == reading)
    )
  if is_sound { place } else { none }
}

fn fits(variant: Variant, place: Place) -> Bool {
  claim result == is_note_on(variant, place)

  holders = place.holders(variant.text)
  variant.standing != :printed
    and variant.standing == place.standing(variant.text)
    and not holders.is_empty()
    and holders.all(holder => variant.holders.has(holder))
    and variant.holders.all(holder => holders.has(holder))
}

fn verdict_in(entry: Entry) -> Verdict? {
  claim result?.printed == entry.printed
  claim if result is some(verdict) {
    (every variant in entry.variants {
      if variant.standing == :spelling { verdict.spellings.has(wording(variant.text)) }
    })
      and every words in verdict.spellings {
        any variant in entry.variants {
          variant.standing == :spelling and wording(variant.text) == words
        }
      }
  }

  var verdict = Verdict { printed: try entry.printed }
  for variant in entry.variants {
    if variant.standing == :spelling { verdict.spellings.push(wording(variant.text)) }
  }

  verdict
}

proof fn verdict_is_recovered(entry: Entry, place: Place) {
  require records(entry, place)
  claim if verdict_in(entry) is some(found) and place.verdict is some(given) {
    every variant in entry.variants { rejects(found, variant.text) == rejects(given, variant.text) }
  }
}
