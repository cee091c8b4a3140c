// Where a copy's losses begin and end. That's always between places, so a copy is lost for all of a
// place or none of it.
import json { Json }

// One end of a loss. `before` is what the surviving copies share up to here, and `is_lost` says of
// each copy whether it's lost for that. `mark` is what the typist wrote, and is none at a loss's
// end.
pub data Break { before: Text, is_lost: List<Bool>, witness: Int, mark: Text? = none }

pub Break is Json

// What one copy has between two places. `rest` is the shared text after the last of the breaks.
pub spec fn text_across(breaks: [Break], rest: [u8], is_lost: Bool, witness: Int) -> [u8] {
  breaks.flat_map(it => text_up_to(it, witness)) + if is_lost { [] } else { rest }
}

spec fn text_up_to(edge: Break, witness: Int) -> [u8] {
  (if edge.is_lost.get(witness) == true { [] } else { edge.before.bytes })
    + if edge.witness == witness and edge.mark is some(mark) { mark.bytes } else { [] }
}

pub fn copy_across(breaks: [Break], rest: Str, is_lost: Bool, witness: Int) -> Text {
  claim result == text_across(breaks, rest, is_lost, witness)

  var text = ""
  for edge in breaks {
    if edge.is_lost.get(witness) != true { text.add(edge.before) }
    if edge.witness == witness and edge.mark is some(mark) { text.add(mark) }
  }

  if not is_lost { text.add(rest) }
  text
}

// Who is lost after these breaks, given who was before them.
pub fn lost_after(was: List<Bool>, breaks: [Break]) -> List<Bool> {
  last = breaks.last() else return was
  List.filled_by(last.is_lost.size, it => last.is_lost[it] != (it == last.witness))
}

// Each break takes up from the one before. A loss begins in a copy that survives, and ends in one
// that's lost.
pub fn follow_on(was: List<Bool>, breaks: [Break]) -> Bool {
  claim result == every at, edge in breaks {
    edge.is_lost == lost_after(was, breaks[..at])
      and edge.is_lost.get(edge.witness) == (edge.mark is none)
  }

  for at, edge in breaks {
    if edge.is_lost != lost_after(was, breaks[..at])
        or edge.is_lost.get(edge.witness) != (edge.mark is none) {
      return false
    }
  }

  true
}

pub fn lead_to(was: List<Bool>, breaks: [Break], now: [Bool]) -> Bool {
  follow_on(was, breaks) and lost_after(was, breaks) == now
}

pub fn none_lost(copy_count: Size) -> List<Bool> {
  require copy_count <= Size.max_items()

  List.filled(copy_count, false)
}

pub proof fn size_is_kept(was: List<Bool>, breaks: [Break], count: Int) {
  require follow_on(was, breaks), 0 <= count <= breaks.size
  decreases count
  claim every at in 0..count { breaks[at].is_lost.size == was.size }

  if count > 0 { size_is_kept(was, breaks, count - 1) }
}
