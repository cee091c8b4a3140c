// Takes up the work again from an edition, by rebuilding what each copy says at each place.
import ../text/syllables { wording }
import ./breaks { size_is_kept }
import ./collation { Collation, are_in_step, lost_before }
import ./edition {
  Edition, Entry, Variant, edition_of, has_join_of, is_edition_of, is_note_on, records,
}
import ./edition_file
import ./older_forms { brought_up_to_date }
import ./place { Place, Verdict, do_differ, is_first_in_join, losses_in, rejects }
import ./sections { Damaged, is_edition_file }
import ./work { Work, are_lettered }

part proofs/resuming

// Notes that contradict themselves are refused, and so is a place whose notes are missing.
pub fn resume(edition: Edition) -> Work {
  // The work has just the copies, verdicts and remarks that the edition records.
  claim if succeeds { is_edition_of(edition, result) }

  // A true edition is never refused.
  claim every work: Work {
    if is_edition_of(edition, work) { succeeds }
  }

  if not are_lettered(edition.witnesses) {
    fail Damaged { reason: "Its copies don't each have a letter." }
  }

  var places = List<Place>()
  for i, entry in edition.entries {
    // Without this, the proof takes a long search.
    invariant places.size == i and every j, place in places { records(edition.entries[j], place) }

    places.push(place_for(entry, edition.witnesses.size)
      else fail Damaged { reason: "The notes on place {i + 1} don't add up." })
  }

  if not are_in_step(places, edition.breaks, edition.witnesses.size) {
    fail Damaged { reason: "Its losses don't add up." }
  }

  collation = Collation { places, breaks: edition.breaks, ending: edition.ending }
  Work.of(edition.title, edition.witnesses, collation)
}

pub fn place_for(entry: Entry, witness_count: Size) -> Place? {
  claim if result is some(place) {
    records(entry, place) and place.readings.size == witness_count
  }

  claim every original: Place {
    if records(entry, original) and original.readings.size == witness_count { result is not none }
  }

  readings = readings_in(entry, witness_count)
  prove every original: Place {
    if records(entry, original) and original.readings.size == witness_count {
      readings == original.readings
    }
  }

  if not do_differ(readings) { return none }
  var place = Place(entry.before, readings, breaks: entry.breaks)
  place.remark = entry.remark
  place.decide(verdict_in(entry))
  prove every original: Place {
    if records(entry, original) and original.readings.size == witness_count {
      records(entry, place)
    }
  } by {
    verdict_is_recovered(entry, original)
    prove place.verdict == verdict_in(entry)
    if place.verdict is not none { joins_are_recovered(entry, original, place) }
  }

  is_sound = entry.printed == place.verdict?.printed
    and entry.is_lost == losses_in(readings)
    and entry.variants.all(it => fits(it, place))
    and place.surviving()
      .all(reading => entry.printed == reading or entry.variants.any(it => it.text == reading))
  if is_sound { place } else { none }
}

pub fn readings_in(entry: Entry, witness_count: Size) -> List<Text?> {
  List.filled_by(witness_count, witness => {
    if entry.is_lost.get(witness) == true { none } else { some(entry.reading_of(witness)) }
  })
}

fn fits(variant: Variant, place: Place) -> Bool {
  claim result == is_note_on(variant, place)

  holders = place.holders(variant.text)
  variant.standing != :printed
    and variant.standing == place.standing(variant.text)
    and variant.joined_with == place.joined_with(variant.text)
    and not holders.is_empty()
    and holders.all(holder => variant.holders.has(holder))
    and variant.holders.all(holder => holders.has(holder))
}

pub fn verdict_in(entry: Entry) -> Verdict? {
  claim result?.printed == entry.printed
  claim if result is some(verdict) {
    (every variant in entry.variants {
      if variant.standing == :spelling { verdict.spellings.has(wording(variant.text)) }
    })
      and every words in verdict.spellings {
        any variant in entry.variants {
          variant.standing == :spelling and wording(variant.text) == words
        }
      }
  }

  claim if result is some(verdict) { has_joins_in(verdict, entry, entry.variants.size) }

  var verdict = Verdict { printed: try entry.printed }
  for count, variant in entry.variants {
    invariant has_joins_in(verdict, entry, count)

    if variant.standing == :spelling { verdict.spellings.push(wording(variant.text)) }
    if variant.joined_with is some(first) {
      verdict.joins[wording(entry.reading_of(first))] = first
      verdict.joins[wording(variant.text)] = first
    }
  }

  verdict
}

// Nothing calls this. It takes the steps of downloading an edition and opening it, and is here to
// carry its claims. That file is the only backup, so whatever the work, it has to open and give
// back every byte of every copy and all that the editor has said of them.
pub fn by_way_of_file(work: Work) -> Work {
  claim succeeds and result.title == work.title and result.has_copies_of(work)
  claim succeeds
    and every witness in 0..work.witnesses.size { result.says(witness) == work.says(witness) }
  claim succeeds and every i, place in work.places { is_judged_alike(result.places[i], place) }

  edition = edition_of(work)
  proof edition_is_writable(edition, work)
  file = edition_file.write(edition)
  if not is_edition_file(file) { fail Damaged { reason: "It has no heading." } }
  as_read = edition_file.read(file)
  prove as_read == edition and is_edition_of(as_read, work)
  opened = brought_up_to_date(as_read)
  prove opened == edition and is_edition_of(opened, work)
  resumed = resume(opened)
  proof one_work_fits(opened, work, resumed)
  resumed
}

spec fn is_judged_alike(a: Place, b: Place) -> Bool {
  a.verdict?.printed == b.verdict?.printed
    and a.remark == b.remark
    and (every reading in b.surviving() { a.standing(reading) == b.standing(reading) })
    and keeps_joins(a, b)
    and keeps_joins(b, a)
}
