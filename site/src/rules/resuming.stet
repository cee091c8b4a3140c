// Takes up the work again from an edition, by rebuilding what each copy says at each place.
import ../text/syllables { wording }
import ./collation { Collation }
import ./edition { Edition, Entry, edition_of }
import ./edition_file { Damaged }
import ./place { Place, Verdict }
import ./work { Work }

// Notes that contradict themselves are refused, and so is a place whose notes have been lost.
pub fn resume(edition: Edition) -> Work {
  places = edition.entries.map(entry => place_for(entry, edition.witnesses.size))
  work = Work.of(edition.title, edition.witnesses, Collation { places, ending: edition.ending })
  for i, entry in edition_of(work).entries {
    if entry != edition.entries[i] or work.places[i].distinct_readings().size < 2 {
      fail Damaged { reason: "The notes on place {i + 1} don't add up." }
    }
  }

  work
}

fn place_for(entry: Entry, witness_count: Int) -> Place {
  var place =
    Place(entry.before, List.filled_by(witness_count, witness => entry.reading_of(witness)))
  place.remark = entry.remark
  spelled = entry.variants.filter(variant => variant.standing == :spelling)
  if entry.printed is some(printed) {
    place.decide(Verdict { printed, spellings: spelled.map(variant => wording(variant.text)) })
  }

  place
}
