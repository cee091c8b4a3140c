// Several copies of a text, held as what they share and the places where they differ.
import json { Json }
import ../text/cutting
import ./breaks { Break, lead_to, none_lost, text_across }
import ./place { Place, are_all_alike, do_differ, losses_in }

// After the last place come the ends of any more losses, and then text that all the copies share.
pub data Collation { places: List<Place> = [], breaks: List<Break> = [], ending: Text = "" }

pub Collation is Json

// All that one copy says.
pub spec fn text_in(places: [Place], ending: [u8], witness: Int) -> [u8] {
  places.flat_map(place => text_before(place, witness) + reading_at(place, witness)) + ending
}

pub spec fn text_before(place: Place, witness: Int) -> [u8] {
  text_across(place.breaks, place.before, place.readings.get(witness) is some(none), witness)
}

// A copy is lost at just the places between the two ends of one of its losses.
pub fn are_in_step(places: [Place], last: [Break], copy_count: Size) -> Bool {
  claim result
    == (losses_match(places, copy_count)
      and lead_to(lost_at_last(places, copy_count), last, none_lost(copy_count)))

  for at, place in places {
    if not lead_to(
      lost_at_last(places[..at], copy_count),
      place.breaks,
      losses_in(place.readings),
    ) {
      return false
    }
  }

  lead_to(lost_at_last(places, copy_count), last, none_lost(copy_count))
}

pub spec fn losses_match(places: [Place], copy_count: Size) -> Bool {
  every at, place in places {
    lead_to(lost_at_last(places[..at], copy_count), place.breaks, losses_in(place.readings))
  }
}

pub fn lost_at_last(places: [Place], copy_count: Size) -> List<Bool> {
  if places.last() is some(place) { losses_in(place.readings) } else { none_lost(copy_count) }
}

pub spec fn reading_at(place: Place, witness: Int) -> [u8] {
  if 0 <= witness < place.readings.size { place.text_of(witness).bytes } else { [] }
}

pub spec fn is_open_question(place: Place, copy_count: Int) -> Bool {
  place.readings.size == copy_count and do_differ(place.readings) and place.verdict is none
}

// Cuts the texts where the alignment proposes. The claims hold whatever it proposes.
pub fn collate(texts: [Text]) -> Collation {
  // Not a byte of any copy is lost, added or moved.
  claim every witness, text in texts { text_in(result.places, result.ending, witness) == text }

  // Each place is a real difference, and is left for the editor to decide.
  claim every place in result.places { is_open_question(place, texts.size) }

  var collation = Collation {}, starts = List.filled(texts.size, 0)
  for ends in cutting.cuts(texts) {
    invariant every witness, text in texts {
      0 <= starts[witness] <= text.size
        and text_in(collation.places, collation.ending, witness) == text.bytes[..starts[witness]]
    }

    collation.extend(pieces(texts, starts, ends))
    starts = List.filled_by(texts.size, witness => ends[witness])
  }

  collation.extend(pieces(texts, starts, texts.map(text => Int(text.size))))
  collation
}

// Adds a piece to the end of each copy.
fn Collation.extend(edit self, take readings: List<Text>) {
  claim every witness, reading in old readings {
    text_in(@places, @ending, witness) == text_in(old @places, old @ending, witness) + reading.bytes
  }

  claim every place in @places {
    (old @places).has(place) or is_open_question(place, (old readings).size)
  }

  if not are_all_alike(readings) {
    @places.push(Place(replace(edit @ending, ""), readings.map(it => some(it))))
  } else if readings.first() is some(shared) {
    @ending.add(shared)
  }
}

fn pieces(texts: [Text], starts: [Int], ends: [Int]) -> List<Text> {
  claim result.size == texts.size
  claim every witness, text in texts {
    witness < starts.size
      and witness < ends.size
      and 0 <= starts[witness] <= ends[witness] <= text.size
      and result[witness] == text.bytes[starts[witness]..ends[witness]]
  }

  var found = List<Text>()
  for witness, text in texts { found.push(text[starts[witness]..ends[witness]]) }

  found
}
