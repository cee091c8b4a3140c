// Finds the cheapest way to match one text's syllables to a row of slots. It's Gotoh's method, in
// which a gap costs more to open than to continue, so that a dropped line stays in one piece. Only
// a band around a rough route is searched, which keeps the work in proportion to the text.
import ./route { Route }
import ./slots { Holes, Slot }

// A step pairs a slot with a syllable, skips a slot, or inserts a syllable that has no slot.
pub type Step = pair | skip | insert

const alike_cost = 4
const unlike_cost = 6

// What a run of skips or insertions costs to open, and then for each step.
data Price { opening: Int, each: Int }

const new_gap = Price { opening: 5, each: 4 }

// Where another text already has a gap, it's likely that this one has the same gap.
const known_gap = Price { opening: 1, each: 1 }

// Around a long omission, another gap costs more than a wrong syllable. Otherwise a slip beside the
// omission would be matched to a repeat inside it, and cut it in two.
const gap_by_leap = Price { opening: unlike_cost + 1, each: new_gap.each }

// A text passes over slots for nothing where it's lost. To put a syllable where all the others are
// lost costs a little, so that two pieces overlap if they match.
const while_lost = Price { opening: 0, each: 0 }
const filling_a_hole = Price { opening: 0, each: 2 }

// If another text has doubled the syllable beside a loss, this keeps it with the one that all have.
const edge_cost = known_gap.opening + known_gap.each + 1

const unreachable_cost = 1_000_000_000

// How many syllables the match may stray from the rough route.
const reach = 16

// What's being matched. The text `is_lost` after some numbers of its words, and all the others are
// after some numbers of slots, which is a hole. `new_gaps` has an item for each number of slots
// too.
data Search {
  slots: [Slot],
  words: List<Word>,
  route: Route,
  is_lost: List<Bool>,
  is_hole: List<Bool>,
  new_gaps: List<Price>,
}

// A syllable, with a bit for each of its letters, by which to see quickly if two are alike.
data Word { letters: Text, bits: u32 }

// The cheapest way to reach a position, for each step that it might end with.
data Costs {
  pair: Int = unreachable_cost,
  skip: Int = unreachable_cost,
  insert: Int = unreachable_cost,
}

// The band where it crosses one number of slots, starting at `first` words.
data Band { first: Int, costs: List<Costs> }

pub fn cheapest_steps(slots: [Slot], syllables: [Text], holes: Holes) -> List<Step> {
  search = Search(slots, syllables, holes)
  var bands: List<Band> = [search.first_band()]
  for slots_used in 1..=slots.size { bands.push(search.band(slots_used, bands[slots_used - 1])) }

  search.trace_back(bands)
}

fn Search.new(slots: [Slot], syllables: [Text], holes: Holes) -> Search {
  guide = route.route(slots, syllables, holes)
  var new_gaps = List.filled(slots.size + 1, new_gap)
  for (from, to) in guide.leaps {
    new_gaps[max(0, from - 2 * reach)..min(new_gaps.size, to + 2 * reach)].fill(gap_by_leap)
  }

  Search {
    slots,
    words: syllables.map(word_for),
    route: guide,
    is_lost: flags(holes.syllables, syllables.size),
    is_hole: flags(holes.slots, slots.size),
    new_gaps,
  }
}

// For each position up to the last, says whether it's one of these.
fn flags(positions: [Int], last: Int) -> List<Bool> {
  var found = List.filled(last + 1, false)
  for at in positions { found[at] = true }

  found
}

// The price of skipping a slot, unless the text is lost there.
fn Search.skipping(self, slot: Int) -> Price {
  if @slots[slot].has_gap { known_gap } else { @new_gaps[slot] }
}

fn Search.inserting(self, slots_used: Int) -> Price {
  if @is_hole[slots_used] { filling_a_hole } else { @new_gaps[slots_used] }
}

fn Search.fewest_words(self, slots_used: Int) -> Int {
  max(0, @route.fewest[max(0, slots_used - reach)] - reach)
}

fn Search.most_words(self, slots_used: Int) -> Int {
  min(@words.size, (@route.most.get(slots_used + reach) else @words.size) + reach)
}

// Before the first slot, words can only be inserted.
fn Search.first_band(self) -> Band {
  inserting = @inserting(0)
  costs = List.filled_by(@most_words(0) + 1, used => {
    if used == 0 {
      Costs { pair: 0 }
    } else {
      Costs { insert: inserting.opening + used * inserting.each }
    }
  })

  Band { first: 0, costs }
}

// `above` is the band for one slot fewer.
fn Search.band(self, slots_used: Int, above: Band) -> Band {
  slot = @slots[slots_used - 1]
  spellings = slot.spellings.map(word_for)
  (skipping, inserting) = (@skipping(slots_used - 1), @inserting(slots_used))
  first = @fewest_words(slots_used)
  var costs = List<Costs>(), left = Costs {}
  for used in first..=@most_words(slots_used) {
    var pairing = if used > 0 { pairing_cost(spellings, @words[used - 1]) } else { 0 }
    if slot.has_gap and used > 0 and (@is_lost[used - 1] or @is_lost[used]) {
      pairing = max(pairing, edge_cost)
    }

    passing = if @is_lost[used] { while_lost } else { skipping }
    left = Costs {
      pair: above.at(used - 1).cheapest(:pair, 0) + pairing,
      skip: above.at(used).cheapest(:skip, passing.opening) + passing.each,
      insert: left.cheapest(:insert, inserting.opening) + inserting.each,
    }

    costs.push(left)
  }

  Band { first, costs }
}

fn Search.trace_back(self, bands: [Band]) -> List<Step> {
  var steps = List<Step>(), slots_left = Int(@slots.size), words_left = Int(@words.size)
  var step = Step.pair, opening = 0
  while slots_left > 0 or words_left > 0 {
    step = bands[slots_left].at(words_left).step_before(step, opening, @is_hole[slots_left])
    steps.push(step)
    opening = match step {
      :pair => 0
      :skip if @is_lost[words_left] => while_lost.opening
      :skip => @skipping(slots_left - 1).opening
      :insert => @inserting(slots_left).opening
    }

    if step != :insert { slots_left -= 1 }
    if step != :skip { words_left -= 1 }
  }

  steps.reversed()
}

fn Band.at(self, used: Int) -> Costs { @costs.get(used - @first) else Costs {} }

// What it costs to leave this position by `next`, where a change of step costs `opening`.
fn Costs.cheapest(self, next: Step, opening: Int) -> Int {
  min(@ending_with(next), min(@pair, min(@skip, @insert)) + opening)
}

// Which step `cheapest` came by. A tie goes to a gap, which puts gaps as late as they can be, where
// a scribe's eye would have jumped. In a hole it goes to an insertion, so the earlier texts lead.
fn Costs.step_before(self, next: Step, opening: Int, is_hole: Bool) -> Step {
  lowest = @cheapest(next, opening)
  for step in (if is_hole { [Step.insert, :skip] } else { [Step.skip, :insert] }) {
    if @ending_with(step) + (if step == next { 0 } else { opening }) == lowest { return step }
  }

  :pair
}

fn Costs.ending_with(self, step: Step) -> Int {
  match step {
    :pair => @pair
    :skip => @skip
    :insert => @insert
  }
}

fn pairing_cost(spellings: [Word], word: Word) -> Int {
  var cost = unlike_cost
  for spelling in spellings {
    if spelling.bits == word.bits and spelling.letters == word.letters { return 0 }
    shared = (spelling.bits & word.bits).count_ones()
    if shared * 2 >= (spelling.bits | word.bits).count_ones() { cost = alike_cost }
  }

  cost
}

fn word_for(letters: Text) -> Word {
  var bits: u32 = 0
  for c in letters.chars { bits |= u32(1) << (Int(c) % 31) }

  Word { letters, bits }
}
