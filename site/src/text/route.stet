// Finds roughly how a text runs beside a row of slots, so that only a band need be searched. A
// plain diff does for whole texts. It would scatter a fragment over the slots, so where anything is
// lost the route goes by way of passages that the two share.
import diff

// A slot has the syllables that earlier texts have at one position. `lead` is that of the first
// text which isn't lost there.
pub data Slot { spellings: List<Text>, lead: Text?, has_gap: Bool }

// The positions at which text is lost, in order. Among the slots, it's lost in every earlier text.
pub data Holes { slots: List<Int>, syllables: List<Int> }

// For each number of slots, the fewest and the most syllables that may have been used by then.
pub data Route { fewest: List<Int> = [0], most: List<Int> = [0], used: Int = 0 }

// How many slots and syllables have been used.
data Point { slot: Int, syllable: Int }

// The slots and the text have the same syllables from one point to the other.
data Passage { start: Point, end: Point }

// Shorter passages are too often chance.
const shortest_passage = 4

// The longest are enough to steer by, and the time to chain them goes with the square of this.
const most_passages = 1500

// A stretch with no more slots or syllables than this is as quick to search whole as a band is.
const narrow = 64

// As in the match itself, a syllable costs less where it fills a hole, and a lost slot is free. The
// difference is small, since much that's in no passage does match.
const unmatched_cost = 4
const filling_cost = 3

pub fn route(slots: [Slot], syllables: [Text], holes: Holes) -> Route {
  var found = Route {}
  end = Point { slot: slots.size, syllable: syllables.size }
  if holes.slots.is_empty() and holes.syllables.is_empty() {
    found.follow_diff(slots, syllables, end)
    return found
  }

  for passage in best_chain(passages(slots, syllables, holes), holes, end) {
    found.cross(slots, syllables, holes, passage.start)
    found.follow_diff(slots, syllables, passage.end)
  }

  found
}

fn Route.end(self) -> Point { Point { slot: @most.size - 1, syllable: @used } }

// Passes over the slots up to this one, and then puts in the syllables up to that one.
fn Route.turn(edit self, slot: Int, syllable: Int) {
  from = @end()
  @fewest.grow_by(slot - from.slot, from.syllable)
  @most.grow_by(slot - from.slot, from.syllable)
  (@most[slot], @used) = (syllable, syllable)
}

// An addition is in no row's range, since the band is wide enough to take it in.
fn Route.follow_diff(edit self, slots: [Slot], syllables: [Text], to: Point) {
  from = @end()
  ours = slots[from.slot..to.slot].map(slot => slot.spellings[0])
  for change in diff.items(ours, syllables[from.syllable..to.syllable]) {
    if change is not :removed(_) { @used += 1 }
    if change is not :added(_) {
      @fewest.push(@used)
      @most.push(@used)
    }
  }
}

// Goes on to a point, through a stretch that has no passage to steer by.
fn Route.cross(edit self, slots: [Slot], syllables: [Text], holes: Holes, to: Point) {
  from = @end()
  if min(to.slot - from.slot, to.syllable - from.syllable) <= narrow {
    @most[from.slot] = to.syllable
    @fewest.grow_by(to.slot - from.slot, from.syllable)
    @most.grow_by(to.slot - from.slot, to.syllable)
    @used = to.syllable
    return
  }

  inside = holes.between(from, to)
  (head, tail) = inside.margins(from, to) else return @follow_diff(slots, syllables, to)
  @follow_diff(slots, syllables, Point { slot: from.slot + head, syllable: from.syllable + head })

  // The text's own syllables go in the last hole among the slots.
  last = Point { slot: to.slot - tail, syllable: to.syllable - tail }
  @turn(from.slot + head, inside.syllables.first() else from.syllable + head)
  @turn(inside.slots.last() else last.slot, last.syllable)
  @turn(last.slot, last.syllable)
  @follow_diff(slots, syllables, to)
}

// Some of the holes, such as those between two points.
data Stretch { slots: [Int], syllables: [Int] }

fn Holes.between(self, from: Point, to: Point) -> Stretch {
  Stretch {
    slots: within(@slots, from.slot, to.slot),
    syllables: within(@syllables, from.syllable, to.syllable),
  }
}

fn within(positions: [Int], from: Int, to: Int) -> [Int] {
  positions[positions.partition_point(it => it < from)..positions.partition_point(it => it <= to)]
}

// How many syllables lie beside slots before the first hole, and after the last.
fn Stretch.margins(self, from: Point, to: Point) -> (Int, Int)? {
  if @slots.is_empty() and @syllables.is_empty() { return none }
  head = min(
    (@slots.first() else to.slot) - from.slot,
    (@syllables.first() else to.syllable) - from.syllable,
  )

  tail = min(
    to.slot - (@slots.last() else from.slot + head),
    to.syllable - (@syllables.last() else from.syllable + head),
  )

  (head, tail)
}

fn crossing_cost(holes: Holes, from: Point, to: Point) -> Int {
  (slots, syllables) = (to.slot - from.slot, to.syllable - from.syllable)
  inside = holes.between(from, to)
  (head, tail) = inside.margins(from, to) else return unmatched_cost * max(slots, syllables)
  paired = head + tail
  unmatched_cost * paired
    + (slots - paired) * (if inside.syllables.is_empty() { unmatched_cost } else { 0 })
    + (syllables - paired) * (if inside.slots.is_empty() { unmatched_cost } else { filling_cost })
}

// Of the passages, gives those by which the end is reached most cheaply. The last is the end
// itself.
fn best_chain(found: [Passage], holes: Holes, end: Point) -> List<Passage> {
  start = Point { slot: 0, syllable: 0 }
  longest = found.sorted_by(it => it.start.syllable - it.end.syllable).first_items(most_passages)
  all = longest.sorted_by(it => it.start.syllable) + [Passage { start: end, end }]
  var costs = List<Int>(), previous = List<Int?>()
  for at, passage in all {
    var lowest = crossing_cost(holes, start, passage.start), best: Int? = none
    for before, earlier in reverse all[..at] {
      if earlier.end.slot > passage.start.slot or costs[before] >= lowest { continue }
      cost = costs[before] + crossing_cost(holes, earlier.end, passage.start)
      if cost < lowest { (lowest, best) = (cost, before) }
    }

    costs.push(lowest)
    previous.push(best)
  }

  var chain = List<Passage>(), next: Int? = all.size - 1
  while next is some(at) {
    chain.push(all[at])
    next = previous[at]
  }

  chain.reversed()
}

// Goes through the text, and at each point takes the longest passage that begins there. In a text
// that repeats itself, a tie goes to the one that's nearest to where the last one ended.
fn passages(slots: [Slot], syllables: [Text], holes: Holes) -> List<Passage> {
  var leads = List<Text>(), positions = List<Int>()
  for at, slot in slots {
    leads.push(slot.lead else continue)
    positions.push(at)
  }

  var starts = Map<Text, List<Int>>()
  for at in 0..=leads.size - shortest_passage {
    starts.get_or_insert(key_at(leads, at), []).push(at)
  }

  lead_holes = holes.slots.map(hole => Int(positions.partition_point(it => it < hole)))
  var found = List<Passage>(), used = 0, shift = 0
  while used <= syllables.size - shortest_passage {
    ours = unbroken(syllables, holes.syllables, used)
    var best = 0, size = 0
    if starts.get(key_at(syllables, used)) is some(candidates) {
      for at in candidates.sorted_by(it => (it - used - shift).abs()) {
        theirs = unbroken(leads, lead_holes, at)
        if min(ours.size, theirs.size) <= size or ours[size] != theirs[size] { continue }
        var shared = 0
        while shared < min(ours.size, theirs.size) and ours[shared] == theirs[shared] {
          shared += 1
        }

        if shared > size { (best, size) = (at, shared) }
      }
    }

    if size < shortest_passage {
      used += 1
      continue
    }

    found.push(Passage {
      start: Point { slot: positions[best], syllable: used },
      end: Point { slot: positions[best + size - 1] + 1, syllable: used + size },
    })

    (used, shift) = (used + size, best - used)
  }

  found
}

fn key_at(syllables: [Text], at: Int) -> Text { syllables[at..at + shortest_passage].join(" ") }

// The syllables from a position up to the next hole.
fn unbroken(syllables: [Text], holes: [Int], from: Int) -> [Text] {
  syllables[from..(holes.get(holes.partition_point(it => it <= from)) else syllables.size)]
}
