// Finds the cheapest way to match one text's syllables to a row of slots. It's Gotoh's method, in
// which a gap costs more to open than to continue, so that a dropped line stays in one piece. Only
// a band around a rough route is searched, which keeps the work in proportion to the text.
import ./route { Holes, Slot }

// A step pairs a slot with a syllable, skips a slot, or inserts a syllable that has no slot.
pub type Step = pair | skip | insert

const alike_cost = 4
const unlike_cost = 6
const opening_cost = 5
const gap_cost = 4

// Where another text already has a gap, it's likely that this one has the same gap.
const known_gap_cost = 1

// A text passes over slots for nothing where it's lost. To put a syllable where all the others are
// lost costs a little, so that two pieces overlap if they match.
const filling_cost = 2

// If another text has doubled the syllable beside a loss, this keeps it with the one that all have.
const edge_cost = 2 * known_gap_cost + 1

const unreachable_cost = 1_000_000_000

// How many syllables the match may stray from the rough route.
const reach = 16

// The cheapest way to reach a position, for each step that it might end with.
data Cell {
  pair: Int = unreachable_cost,
  skip: Int = unreachable_cost,
  insert: Int = unreachable_cost,
}

// The cells for one number of slots, starting at `first` syllables.
data Row { first: Int, cells: List<Cell> }

// What a gap costs to open, and then for each syllable.
data Gap { opening: Int, each: Int }

const new_gap = Gap { opening: opening_cost, each: gap_cost }
const known_gap = Gap { opening: known_gap_cost, each: known_gap_cost }

// Around a long omission, another gap costs more than a wrong syllable. Otherwise a slip beside the
// omission would be matched to a repeat inside it, and cut it in two.
const gap_by_leap = Gap { opening: unlike_cost + 1, each: gap_cost }

const loss = Gap { opening: 0, each: 0 }
const filling = Gap { opening: 0, each: filling_cost }

// A syllable, with a bit for each of its letters, by which to see quickly if two are alike.
data Word { letters: Text, bits: u32 }

pub fn cheapest_steps(slots: [Slot], syllables: [Text], holes: Holes) -> List<Step> {
  guide = route.route(slots, syllables, holes)
  is_lost = flags(holes.syllables, syllables.size)
  var gaps = List.filled(slots.size + 1, new_gap)
  for (from, to) in guide.leaps {
    gaps[max(0, from - 2 * reach)..min(gaps.size, to + 2 * reach)].fill(gap_by_leap)
  }

  skipping = List.filled_by(slots.size, at => if slots[at].has_gap { known_gap } else { gaps[at] })
  var inserting = gaps
  for at in holes.slots { inserting[at] = filling }

  words = syllables.map(word_for)
  var rows = List<Row>()
  for slots_used in 0..=slots.size {
    first = max(0, guide.fewest[max(0, slots_used - reach)] - reach)
    last = min(words.size, (guide.most.get(slots_used + reach) else words.size) + reach)
    row = if rows.last() is some(above) {
      next_row(
        above,
        slots[slots_used - 1],
        words,
        is_lost,
        skipping[slots_used - 1],
        inserting[slots_used],
        first,
        last,
      )
    } else {
      first_row(last, inserting[0])
    }

    rows.push(row)
  }

  trace_back(rows, is_lost, skipping, inserting)
}

// For each position up to the last, says whether it's one of these.
fn flags(positions: [Int], last: Int) -> List<Bool> {
  var found = List.filled(last + 1, false)
  for at in positions { found[at] = true }

  found
}

fn first_row(last: Int, inserting: Gap) -> Row {
  cells = List.filled_by(last + 1, used => {
    if used == 0 {
      Cell { pair: 0 }
    } else {
      Cell { insert: inserting.opening + used * inserting.each }
    }
  })

  Row { first: 0, cells }
}

fn next_row(
  above: Row,
  slot: Slot,
  words: [Word],
  is_lost: [Bool],
  skipping: Gap,
  inserting: Gap,
  first: Int,
  last: Int,
) -> Row {
  spellings = slot.spellings.map(word_for)
  var cells = List<Cell>(), left = Cell {}
  for used in first..=last {
    var pairing = if used > 0 { pairing_cost(spellings, words[used - 1]) } else { 0 }
    if slot.has_gap and used > 0 and (is_lost[used - 1] or is_lost[used]) {
      pairing = max(pairing, edge_cost)
    }

    passing = if is_lost[used] { loss } else { skipping }
    left = Cell {
      pair: above.at(used - 1).cheapest(:pair, 0) + pairing,
      skip: above.at(used).cheapest(:skip, passing.opening) + passing.each,
      insert: left.cheapest(:insert, inserting.opening) + inserting.each,
    }

    cells.push(left)
  }

  Row { first, cells }
}

fn trace_back(rows: [Row], is_lost: [Bool], skipping: [Gap], inserting: [Gap]) -> List<Step> {
  var steps = List<Step>(), slots_left = skipping.size, syllables_left = is_lost.size - 1
  var step = Step.pair, opening = 0
  while slots_left > 0 or syllables_left > 0 {
    is_hole = inserting[slots_left] == filling
    step = rows[slots_left].at(syllables_left).step_before(step, opening, is_hole)
    steps.push(step)
    opening = match step {
      :pair => 0
      :skip => if is_lost[syllables_left] { loss.opening } else { skipping[slots_left - 1].opening }
      :insert => inserting[slots_left].opening
    }

    if step != :insert { slots_left -= 1 }
    if step != :skip { syllables_left -= 1 }
  }

  steps.reversed()
}

fn Row.at(self, used: Int) -> Cell { @cells.get(used - @first) else Cell {} }

// What it costs to leave this cell by `next`, where a change of step costs `opening`.
fn Cell.cheapest(self, next: Step, opening: Int) -> Int {
  min(@cost(next), min(@pair, min(@skip, @insert)) + opening)
}

// Which step `cheapest` came by. A tie goes to a gap, which puts gaps as late as they can be, where
// a scribe's eye would have jumped. In a hole it goes to an insertion, so the earlier texts lead.
fn Cell.step_before(self, next: Step, opening: Int, is_hole: Bool) -> Step {
  lowest = @cheapest(next, opening)
  for step in (if is_hole { [Step.insert, :skip] } else { [Step.skip, :insert] }) {
    if @cost(step) + (if step == next { 0 } else { opening }) == lowest { return step }
  }

  :pair
}

fn Cell.cost(self, step: Step) -> Int {
  match step {
    :pair => @pair
    :skip => @skip
    :insert => @insert
  }
}

fn pairing_cost(spellings: [Word], word: Word) -> Int {
  var cost = unlike_cost
  for spelling in spellings {
    if spelling.bits == word.bits and spelling.letters == word.letters { return 0 }
    shared = (spelling.bits & word.bits).count_ones()
    if shared * 2 >= (spelling.bits | word.bits).count_ones() { cost = alike_cost }
  }

  cost
}

fn word_for(letters: Text) -> Word {
  var bits: u32 = 0
  for c in letters.chars { bits |= u32(1) << (Int(c) % 31) }

  Word { letters, bits }
}
