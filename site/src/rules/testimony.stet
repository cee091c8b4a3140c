// What the family tree is made from. The editor may leave copies out of the tree, and this is the
// one place that works out what that means at a place.
import ./place { Place, do_differ }
import ./work { Work }

// `left_out` has the positions of the copies that are left out, which count for nothing.
pub data Testimony { places: [Place], left_out: List<Int> }

pub fn Testimony.new(work: Work) -> Testimony {
  claim identical(result.places, work.places)
  claim every witness: Int {
    result.left_out.has(witness)
      == (work.witnesses.get(witness) is some(it) and work.left_out.has(it.siglum))
  }

  Testimony { places: work.places, left_out: work.left_out_positions() }
}

pub fn Testimony.is_in_tree(self, witness: Int) -> Bool { not @left_out.has(witness) }

// The copies in the tree that are lost at a place.
pub fn Testimony.lost_at(self, place: Place) -> List<Int> {
  claim every witness: Int {
    result.has(witness)
      == (place.readings.get(witness) is some(none) and not @left_out.has(witness))
  }

  place.lost().filter(witness => @is_in_tree(witness))
}

// A place that's only there for the sake of a copy that's left out is as good as shared text.
pub fn Testimony.is_open(self, place: Place) -> Bool {
  place.verdict is none and do_differ(List.filled_by(place.readings.size, it => @heeded(place, it)))
}

// A copy's reading. One that's left out has no say, unless its reading is printed.
pub fn Testimony.heeded(self, place: Place, witness: Int) -> Text? {
  reading = try place.readings[witness]
  if @is_in_tree(witness) or place.verdict?.printed == reading { reading } else { none }
}

// Each of the readings that are heeded, once.
pub fn Testimony.heeded_readings(self, place: Place) -> List<Text> {
  var found = List<Text>()
  for witness in 0..place.readings.size { found.push_unique(@heeded(place, witness) else continue) }

  found
}
