// The earlier texts, as the next one sees them when it's matched: a row of slots, with holes where
// all of them are lost.
import ./grid { Grid, Row }

// A slot has the syllables that earlier texts have at one position. `lead` is that of the fullest
// text which isn't lost there.
pub data Slot { spellings: List<Text>, lead: Text?, has_gap: Bool }

// The positions at which text is lost, in order. Among the slots, it's lost in every earlier text.
pub data Holes { slots: List<Int>, syllables: List<Int> }

// How many slots and syllables have been used.
pub data Point { slot: Int, syllable: Int }

// A gap of this many syllables is more than a slip of the pen.
pub const long_gap = 16

// There's a slot for each column.
pub fn slots_of(grid: Grid) -> List<Slot> {
  by_size = List
    .filled_by(grid.rows.size, it => it)
    .sorted_by(it => -grid.rows[it].cells.count(cell => cell is not none))
  List.filled_by(grid.width(), at => {
    var slot = Slot { spellings: [], lead: none, has_gap: false }
    for it in by_size {
      if grid.rows[it].cells[at] is some(cell) {
        if slot.spellings.is_empty() and not slot.has_gap { slot.lead = cell.letters }
        slot.spellings.push_unique(cell.letters)
      } else if grid.rows[it].has_gap(at) {
        slot.has_gap = true
      }
    }

    slot
  })
}

// `next` is the text that's to be matched, by itself.
pub fn holes_in(grid: Grid, next: Row) -> Holes {
  Holes {
    slots: List
      .filled_by(grid.width() + 1, at => at)
      .filter(at => not grid.rows.is_empty() and grid.rows.all(row => row.is_lost[at])),
    syllables: List.filled_by(next.is_lost.size, at => at).filter(at => next.is_lost[at]),
  }
}

// The syllables to steer by, and the position of each among the slots. Where the leading text has a
// long gap, the others fill it.
pub fn leads_of(slots: [Slot]) -> (List<Text>, List<Int>) {
  var positions = List<Int>(), gap_start = 0
  for at in 0..=slots.size {
    if at < slots.size and slots[at].lead is none { continue }
    if at - gap_start >= long_gap {
      positions.append(List.filled_by(at - gap_start, i => gap_start + i))
    }

    if at < slots.size { positions.push(at) }
    gap_start = at + 1
  }

  (positions.map(at => slots[at].lead else slots[at].spellings[0]), positions)
}

// The way from one point to another, with the holes that lie on it.
pub data Crossing { from: Point, to: Point, slot_holes: [Int], syllable_holes: [Int] }

pub fn Holes.crossing(self, from: Point, to: Point) -> Crossing {
  Crossing {
    from,
    to,
    slot_holes: within(@slots, from.slot, to.slot),
    syllable_holes: within(@syllables, from.syllable, to.syllable),
  }
}

fn within(positions: [Int], from: Int, to: Int) -> [Int] {
  positions[positions.partition_point(it => it < from)..positions.partition_point(it => it <= to)]
}

pub fn Crossing.has_hole(self) -> Bool {
  not @slot_holes.is_empty() or not @syllable_holes.is_empty()
}

// How many syllables lie beside slots before the first hole, and after the last.
pub fn Crossing.margins(self) -> (Int, Int) {
  head = min(
    (@slot_holes.first() else @to.slot) - @from.slot,
    (@syllable_holes.first() else @to.syllable) - @from.syllable,
  )

  tail = min(
    @to.slot - (@slot_holes.last() else @from.slot + head),
    @to.syllable - (@syllable_holes.last() else @from.syllable + head),
  )

  (head, tail)
}
