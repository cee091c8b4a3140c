// Several copies of a text, held as what they share and the places where they differ.
import json { Json }
import ../text/cutting
import ../text/marks { common_mark }
import ./breaks { Break, lead_to, none_lost, text_across }
import ./place { Place, do_differ, losses_in }

// After the last place come the ends of any more losses, and then text that all the copies share.
pub data Collation { places: List<Place> = [], breaks: List<Break> = [], ending: Text = "" }

pub Collation is Json

// All that one copy says.
pub spec fn text_in(places: [Place], ending: [u8], witness: Int) -> [u8] {
  places.flat_map(place => text_before(place, witness) + reading_at(place, witness)) + ending
}

pub spec fn text_before(place: Place, witness: Int) -> [u8] {
  text_across(place.breaks, place.before, place.readings.get(witness) is some(none), witness)
}

// A copy is lost at just the places between the two ends of one of its losses.
pub fn are_in_step(places: [Place], last: [Break], copy_count: Size) -> Bool {
  require copy_count <= Size.max_items()
  claim never panics
  claim result
    == (losses_match(places, copy_count)
      and lead_to(lost_before(places, places.size, copy_count), last, none_lost(copy_count)))

  for at, place in places {
    if not lead_to(lost_before(places, at, copy_count), place.breaks, losses_in(place.readings)) {
      return false
    }
  }

  lead_to(lost_before(places, places.size, copy_count), last, none_lost(copy_count))
}

pub spec fn losses_match(places: [Place], copy_count: Size) -> Bool {
  every at, place in places {
    lead_to(lost_before(places, at, copy_count), place.breaks, losses_in(place.readings))
  }
}

// Who is lost at the place before this one.
pub fn lost_before(places: [Place], index: Size, copy_count: Size) -> List<Bool> {
  if places.get(index - 1) is some(place) {
    losses_in(place.readings)
  } else {
    none_lost(copy_count)
  }
}

pub spec fn reading_at(place: Place, witness: Int) -> [u8] {
  if 0 <= witness < place.readings.size { place.text_of(witness).bytes } else { [] }
}

pub spec fn is_open_question(place: Place, copy_count: Int) -> Bool {
  place.readings.size == copy_count and do_differ(place.readings) and place.verdict is none
}

// A collation that has got this far. `marks` has the mark of each copy that's now lost.
data Draft {
  places: List<Place> = [],
  breaks: List<Break> = [],
  shared: Text = "",
  marks: List<Text?>,
}

// Cuts the texts where the alignment proposes. The claims hold whatever it proposes.
pub fn collate(texts: [Text]) -> Collation {
  // Not a byte of any copy is lost, added or moved.
  claim every witness, text in texts {
    text_in(result.places, text_across(result.breaks, result.ending, false, witness), witness)
      == text
  }

  // Each place is a real difference, and is left for the editor to decide.
  claim every place in result.places { is_open_question(place, texts.size) }
  claim are_in_step(result.places, result.breaks, texts.size)

  var draft = Draft { marks: List.filled(texts.size, none) }, starts = List.filled(texts.size, 0)
  for cut in cutting.cuts(texts) {
    // The draft is a true collation of each text up to its start.
    invariant draft.is_sound() and draft.marks.size == texts.size and starts.size == texts.size
    invariant every witness, text in texts {
      0 <= starts[witness] <= text.size and draft.says(witness) == text.bytes[..starts[witness]]
    }

    match cut {
      :stretch(ends) => {
        draft.extend(pieces(texts, starts, ends))
        starts = List.filled_by(texts.size, witness => ends[witness])
      }
      :leaves_off(witness, end) => {
        draft.leave_off(witness, texts[witness][starts[witness]..end])
        starts[witness] = end
      }
      :takes_up(witness) => draft.take_up(witness)
    }
  }

  if draft.marks.any(mark => mark is not none) { panic("every loss ends by the end of the text") }
  draft.extend(pieces(texts, starts, texts.map(text => Int(text.size))))
  Collation { places: draft.places, breaks: draft.breaks, ending: draft.shared }
}

fn Draft.is_lost(self) -> List<Bool> { @marks.map(mark => mark is not none) }

spec fn Draft.says(self, witness: Int) -> [u8] {
  text_in(@places, text_across(@breaks, @shared, @is_lost().get(witness) == true, witness), witness)
}

spec fn Draft.is_sound(self) -> Bool {
  (every place in @places { is_open_question(place, @marks.size) })
    and losses_match(@places, @marks.size)
    and lead_to(lost_before(@places, @places.size, @marks.size), @breaks, @is_lost())
}

// Adds a piece to the end of each copy. Only those that survive are compared.
fn Draft.extend(edit self, added: [Text]) {
  require added.size == @marks.size
  require every witness, mark in @marks { mark is none or added[witness].is_empty() }
  proved require @is_sound()
  claim @is_sound() and @marks == old @marks
  claim every witness, piece in added { @says(witness) == (old self).says(witness) + piece.bytes }

  readings =
    List.filled_by(added.size, it => if @marks[it] is none { some(added[it]) } else { none })
  if do_differ(readings) {
    @places.push(Place(replace(edit @shared, ""), readings, breaks: @breaks.take()))
  } else if readings.first_where(it => it is not none) is some(some(agreed)) {
    @shared.add(agreed)
  }
}

fn Draft.leave_off(edit self, witness: Int, mark: Str) {
  require 0 <= witness < @marks.size, @marks[witness] is none
  proved require @is_sound()
  claim @is_sound() and @marks.size == (old @marks).size
  claim every other in 0..@marks.size {
    @says(other) == (old self).says(other) + if other == witness { mark.bytes } else { [] }
  }

  @breaks.push(Break { before: replace(edit @shared, ""), is_lost: @is_lost(), witness, mark })
  @marks[witness] = mark
}

// Where no copy survives, the shared text is a mark, which belongs to none of them.
fn Draft.take_up(edit self, witness: Int) {
  require 0 <= witness < @marks.size, @marks[witness] is not none
  proved require @is_sound()
  claim @is_sound() and @marks.size == (old @marks).size
  claim every other in 0..@marks.size { @says(other) == (old self).says(other) }

  if not @marks.has(none) { @shared.add(common_mark(@marks.filter_map(mark => mark))) }
  @breaks.push(Break { before: replace(edit @shared, ""), is_lost: @is_lost(), witness })
  @marks[witness] = none
}

fn pieces(texts: [Text], starts: [Int], ends: [Int]) -> List<Text> {
  claim result.size == texts.size
  claim every witness, text in texts {
    witness < starts.size
      and witness < ends.size
      and 0 <= starts[witness] <= ends[witness] <= text.size
      and result[witness] == text.bytes[starts[witness]..ends[witness]]
  }

  var found = List<Text>()
  for witness, text in texts { found.push(text[starts[witness]..ends[witness]]) }

  found
}
