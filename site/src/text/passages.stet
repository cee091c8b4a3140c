// Decides where a text crosses each hole. The pieces on either side of a loss may not belong
// together at all, so it finds the passages that the text and the slots share, and chains those
// that lead to the end most cheaply. The holes are crossed between one passage and the next.
import ./anchors { phrase_at, phrase_size, phrase_starts }
import ./slots { Crossing, Holes, Point, Slot, leads_of, long_gap }

// The slots and the text have the same syllables from one point to the other. It's sure if some
// phrase in it is nowhere else in the slots.
data Passage { start: Point, end: Point, is_sure: Bool = true }

// The longest are enough to steer by, and the time to chain them goes with the square of this.
const most_passages = 1500

// As in the match itself, a syllable costs less where it fills a hole, and a lost slot is free. The
// difference is small, since much that's in no passage does match.
const unmatched_cost = 4
const filling_cost = 3

// Each of these has a hole, and they're in order.
pub fn crossings(slots: [Slot], syllables: [Text], holes: Holes) -> List<Crossing> {
  if holes.slots.is_empty() and holes.syllables.is_empty() { return [] }
  end = Point { slot: slots.size, syllable: syllables.size }
  var found = List<Crossing>(), reached = Point { slot: 0, syllable: 0 }
  for passage in best_chain(shared_passages(slots, syllables, holes), holes, end) {
    crossing = holes.crossing(reached, passage.start)
    if crossing.has_hole() { found.push(crossing) }
    reached = passage.end
  }

  found
}

// Goes through the text, and at each point takes the longest passage that begins there. In a text
// that repeats itself, a tie goes to the one that's nearest to where the last one ended.
fn shared_passages(slots: [Slot], syllables: [Text], holes: Holes) -> List<Passage> {
  (leads, positions) = leads_of(slots)
  starts = phrase_starts(leads)
  lead_holes = holes.slots.map(hole => Int(positions.partition_point(it => it < hole)))
  var found = List<Passage>(), used = 0, shift = 0
  while used <= syllables.size - phrase_size {
    ours = unbroken(syllables, holes.syllables, used)
    var best = 0, size = 0
    if starts.get(phrase_at(syllables, used)) is some(candidates) {
      for at in candidates.sorted_by(it => (it - used - shift).abs()) {
        theirs = unbroken(leads, lead_holes, at)
        if min(ours.size, theirs.size) <= size or ours[size] != theirs[size] { continue }
        var shared = 0
        while shared < min(ours.size, theirs.size) and ours[shared] == theirs[shared] {
          shared += 1
        }

        if shared > size { (best, size) = (at, shared) }
      }
    }

    if size < phrase_size {
      used += 1
      continue
    }

    found.push(Passage {
      start: Point { slot: positions[best], syllable: used },
      end: Point { slot: positions[best + size - 1] + 1, syllable: used + size },
      is_sure: any it in used..=used + size - phrase_size {
        starts[phrase_at(syllables, it)].size == 1
      },
    })

    (used, shift) = (used + size, best - used)
  }

  found
}

// The syllables from a position up to the next hole.
fn unbroken(syllables: [Text], holes: [Int], from: Int) -> [Text] {
  syllables[from..(holes.get(holes.partition_point(it => it <= from)) else syllables.size)]
}

// Of the passages, gives those by which the end is reached most cheaply. The last is the end
// itself.
fn best_chain(found: [Passage], holes: Holes, end: Point) -> List<Passage> {
  start = Point { slot: 0, syllable: 0 }
  opening = Passage { start, end: start }
  longest = found.sorted_by(it => it.start.syllable - it.end.syllable).first_items(most_passages)
  all = longest.sorted_by(it => it.start.syllable) + [Passage { start: end, end }]
  var costs = List<Int>(), previous = List<Int?>()
  for at, passage in all {
    var lowest = crossing_cost(holes, opening, passage), best: Int? = none
    for before, earlier in reverse all[..at] {
      if costs[before] >= lowest { continue }
      rest = passage.after(earlier) else continue
      cost = costs[before] + crossing_cost(holes, earlier, rest)
      if cost < lowest { (lowest, best) = (cost, before) }
    }

    costs.push(lowest)
    previous.push(best)
  }

  var chain = List<Passage>(), next: Int? = all.size - 1
  while next is some(at) {
    next = previous[at]
    chain.push(all[at].after(next.map(it => all[it]) else opening) else panic("they were chained"))
  }

  chain.reversed()
}

// An addition may end as the text before it does, and then the passages on either side overlap.
fn Passage.after(self, earlier: Passage) -> Passage? {
  overlap = max(0, earlier.end.slot - @start.slot)
  if overlap > @end.syllable - @start.syllable { return none }
  Passage {
    ..self,
    start: Point { slot: @start.slot + overlap, syllable: @start.syllable + overlap },
  }
}

// What it costs to get from one passage to the next.
fn crossing_cost(holes: Holes, earlier: Passage, later: Passage) -> Int {
  crossing = holes.crossing(earlier.end, later.start)
  slots = crossing.to.slot - crossing.from.slot
  syllables = crossing.to.syllable - crossing.from.syllable
  if crossing.has_hole() {
    (head, tail) = crossing.margins()
    paired = head + tail
    return unmatched_cost * paired
      + (slots - paired) * (if crossing.syllable_holes.is_empty() { unmatched_cost } else { 0 })
      + (syllables - paired)
        * (if crossing.slot_holes.is_empty() { unmatched_cost } else { filling_cost })
  }

  unmatched = unmatched_cost * max(slots, syllables)
  if not earlier.is_sure or not later.is_sure { return unmatched }

  // An omission costs little more than a loss, or sure passages would be given up to put it in one.
  as_lost = unmatched_cost * min(slots, syllables) + filling_cost * max(0, syllables - slots)
  min(unmatched, as_lost + unmatched_cost * long_gap)
}
