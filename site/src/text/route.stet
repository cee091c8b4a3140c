// Finds roughly how a text runs beside a row of slots, so that only a band need be searched. Where
// nothing is lost, it goes from anchor to anchor. Pieces that are lost may not belong together at
// all, so the route past a hole goes by way of passages that the two share.
import diff
import ./anchors { anchors, phrase_at, phrase_size, phrase_starts }

// A slot has the syllables that earlier texts have at one position. `lead` is that of the fullest
// text which isn't lost there.
pub data Slot { spellings: List<Text>, lead: Text?, has_gap: Bool }

// The positions at which text is lost, in order. Among the slots, it's lost in every earlier text.
pub data Holes { slots: List<Int>, syllables: List<Int> }

// For each number of slots, the fewest and the most syllables that may have been used by then.
// `leaps` has the first and last slot of each stretch where one side has a long omission.
pub data Route {
  fewest: List<Int> = [0],
  most: List<Int> = [0],
  used: Int = 0,
  leaps: List<(Int, Int)> = [],
}

// How many slots and syllables have been used.
data Point { slot: Int, syllable: Int }

// The slots and the text have the same syllables from one point to the other. It's sure if some
// phrase in it is nowhere else in the slots.
data Passage { start: Point, end: Point, is_sure: Bool = true }

// Anchoring a text tries about this many matches at most.
const most_matches = 1_000_000

// A gap of this many syllables is more than a slip of the pen.
const long_gap = 16

// The longest are enough to steer by, and the time to chain them goes with the square of this.
const most_passages = 1500

// A stretch with no more slots or syllables than this is as quick to search whole as a band is.
const narrow = 64

// As in the match itself, a syllable costs less where it fills a hole, and a lost slot is free. The
// difference is small, since much that's in no passage does match.
const unmatched_cost = 4
const filling_cost = 3

pub fn route(slots: [Slot], syllables: [Text], holes: Holes) -> Route {
  var found = Route {}
  end = Point { slot: slots.size, syllable: syllables.size }
  if not holes.slots.is_empty() or not holes.syllables.is_empty() {
    var reached = found.end()
    for passage in best_chain(passages(slots, syllables, holes), holes, end) {
      if not holes.between(reached, passage.start).is_empty() {
        found.follow(slots, syllables, reached)
        found.cross(slots, syllables, holes, passage.start)
      }

      reached = passage.end
    }
  }

  found.follow(slots, syllables, end)
  found
}

fn Route.end(self) -> Point { Point { slot: @most.size - 1, syllable: @used } }

// Passes over the slots up to this one, and then puts in the syllables up to that one.
fn Route.turn(edit self, slot: Int, syllable: Int) {
  from = @end()
  @fewest.grow_by(slot - from.slot, from.syllable)
  @most.grow_by(slot - from.slot, from.syllable)
  (@most[slot], @used) = (syllable, syllable)
}

// Goes on to a point, through a stretch that has no hole.
fn Route.follow(edit self, slots: [Slot], syllables: [Text], to: Point) {
  from = @end()
  (leads, positions) = leads_of(slots[from.slot..to.slot])
  most_repeats = most_matches.ceil_div(syllables.size + 1)
  points = anchors(leads, syllables[from.syllable..to.syllable], most_repeats)
    .map(it => Point { slot: from.slot + positions[it.theirs], syllable: from.syllable + it.ours })

  for point in points + [to] {
    last = @end()
    shift = (point.slot - last.slot) - (point.syllable - last.syllable)
    if shift.abs() >= long_gap { @leaps.push((last.slot, point.slot)) }
    if is_narrow(last, point) { @take_in(point) } else { @follow_diff(slots, syllables, point) }
  }
}

fn is_narrow(from: Point, to: Point) -> Bool {
  min(to.slot - from.slot, to.syllable - from.syllable) <= narrow
}

// Leaves every way to a point open.
fn Route.take_in(edit self, to: Point) {
  from = @end()
  @most[from.slot] = to.syllable
  @fewest.grow_by(to.slot - from.slot, from.syllable)
  @most.grow_by(to.slot - from.slot, to.syllable)
  @used = to.syllable
}

// An addition is in no row's range, since the band is wide enough to take it in.
fn Route.follow_diff(edit self, slots: [Slot], syllables: [Text], to: Point) {
  from = @end()
  ours = slots[from.slot..to.slot].map(slot => slot.spellings[0])
  for change in diff.items(ours, syllables[from.syllable..to.syllable]) {
    if change is not :removed(_) { @used += 1 }
    if change is not :added(_) {
      @fewest.push(@used)
      @most.push(@used)
    }
  }
}

// Goes on to a point, through a stretch that has no passage to steer by.
fn Route.cross(edit self, slots: [Slot], syllables: [Text], holes: Holes, to: Point) {
  from = @end()
  if is_narrow(from, to) { return @take_in(to) }
  inside = holes.between(from, to)
  (head, tail) = inside.margins(from, to) else return @follow(slots, syllables, to)
  @follow(slots, syllables, Point { slot: from.slot + head, syllable: from.syllable + head })

  // The text's own syllables go in the last hole among the slots.
  last = Point { slot: to.slot - tail, syllable: to.syllable - tail }
  @turn(from.slot + head, inside.syllables.first() else from.syllable + head)
  @turn(inside.slots.last() else last.slot, last.syllable)
  @turn(last.slot, last.syllable)
  @follow(slots, syllables, to)
}

// Some of the holes, such as those between two points.
data Stretch { slots: [Int], syllables: [Int] }

fn Holes.between(self, from: Point, to: Point) -> Stretch {
  Stretch {
    slots: within(@slots, from.slot, to.slot),
    syllables: within(@syllables, from.syllable, to.syllable),
  }
}

fn within(positions: [Int], from: Int, to: Int) -> [Int] {
  positions[positions.partition_point(it => it < from)..positions.partition_point(it => it <= to)]
}

fn Stretch.is_empty(self) -> Bool { @slots.is_empty() and @syllables.is_empty() }

// How many syllables lie beside slots before the first hole, and after the last.
fn Stretch.margins(self, from: Point, to: Point) -> (Int, Int)? {
  if @is_empty() { return none }
  head = min(
    (@slots.first() else to.slot) - from.slot,
    (@syllables.first() else to.syllable) - from.syllable,
  )

  tail = min(
    to.slot - (@slots.last() else from.slot + head),
    to.syllable - (@syllables.last() else from.syllable + head),
  )

  (head, tail)
}

fn crossing_cost(holes: Holes, earlier: Passage, later: Passage) -> Int {
  (from, to) = (earlier.end, later.start)
  (slots, syllables) = (to.slot - from.slot, to.syllable - from.syllable)
  inside = holes.between(from, to)
  (head, tail) = inside.margins(from, to) else {
    unmatched = unmatched_cost * max(slots, syllables)
    if not earlier.is_sure or not later.is_sure { return unmatched }

    // An omission costs little more than a loss, or sure passages would be given up to put it in
    // one.
    as_lost = unmatched_cost * min(slots, syllables) + filling_cost * max(0, syllables - slots)
    return min(unmatched, as_lost + unmatched_cost * long_gap)
  }

  paired = head + tail
  unmatched_cost * paired
    + (slots - paired) * (if inside.syllables.is_empty() { unmatched_cost } else { 0 })
    + (syllables - paired) * (if inside.slots.is_empty() { unmatched_cost } else { filling_cost })
}

// Of the passages, gives those by which the end is reached most cheaply. The last is the end
// itself.
fn best_chain(found: [Passage], holes: Holes, end: Point) -> List<Passage> {
  start = Point { slot: 0, syllable: 0 }
  opening = Passage { start, end: start }
  longest = found.sorted_by(it => it.start.syllable - it.end.syllable).first_items(most_passages)
  all = longest.sorted_by(it => it.start.syllable) + [Passage { start: end, end }]
  var costs = List<Int>(), previous = List<Int?>()
  for at, passage in all {
    var lowest = crossing_cost(holes, opening, passage), best: Int? = none
    for before, earlier in reverse all[..at] {
      if costs[before] >= lowest { continue }
      rest = passage.after(earlier) else continue
      cost = costs[before] + crossing_cost(holes, earlier, rest)
      if cost < lowest { (lowest, best) = (cost, before) }
    }

    costs.push(lowest)
    previous.push(best)
  }

  var chain = List<Passage>(), next: Int? = all.size - 1
  while next is some(at) {
    next = previous[at]
    chain.push(all[at].after(next.map(it => all[it]) else opening) else panic("they were chained"))
  }

  chain.reversed()
}

// An addition may end as the text before it does, and then the passages on either side overlap.
fn Passage.after(self, earlier: Passage) -> Passage? {
  overlap = max(0, earlier.end.slot - @start.slot)
  if overlap > @end.syllable - @start.syllable { return none }
  Passage {
    ..self,
    start: Point { slot: @start.slot + overlap, syllable: @start.syllable + overlap },
  }
}

// Goes through the text, and at each point takes the longest passage that begins there. In a text
// that repeats itself, a tie goes to the one that's nearest to where the last one ended.
fn passages(slots: [Slot], syllables: [Text], holes: Holes) -> List<Passage> {
  (leads, positions) = leads_of(slots)
  starts = phrase_starts(leads)
  lead_holes = holes.slots.map(hole => Int(positions.partition_point(it => it < hole)))
  var found = List<Passage>(), used = 0, shift = 0
  while used <= syllables.size - phrase_size {
    ours = unbroken(syllables, holes.syllables, used)
    var best = 0, size = 0
    if starts.get(phrase_at(syllables, used)) is some(candidates) {
      for at in candidates.sorted_by(it => (it - used - shift).abs()) {
        theirs = unbroken(leads, lead_holes, at)
        if min(ours.size, theirs.size) <= size or ours[size] != theirs[size] { continue }
        var shared = 0
        while shared < min(ours.size, theirs.size) and ours[shared] == theirs[shared] {
          shared += 1
        }

        if shared > size { (best, size) = (at, shared) }
      }
    }

    if size < phrase_size {
      used += 1
      continue
    }

    found.push(Passage {
      start: Point { slot: positions[best], syllable: used },
      end: Point { slot: positions[best + size - 1] + 1, syllable: used + size },
      is_sure: any it in used..=used + size - phrase_size {
        starts[phrase_at(syllables, it)].size == 1
      },
    })

    (used, shift) = (used + size, best - used)
  }

  found
}

// The syllables to steer by, and the position of each among the slots. Where the leading text has a
// long gap, the others fill it.
fn leads_of(slots: [Slot]) -> (List<Text>, List<Int>) {
  var positions = List<Int>(), gap_start = 0
  for at in 0..=slots.size {
    if at < slots.size and slots[at].lead is none { continue }
    if at - gap_start >= long_gap {
      positions.append(List.filled_by(at - gap_start, i => gap_start + i))
    }

    if at < slots.size { positions.push(at) }
    gap_start = at + 1
  }

  (positions.map(at => slots[at].lead else slots[at].spellings[0]), positions)
}

// The syllables from a position up to the next hole.
fn unbroken(syllables: [Text], holes: [Int], from: Int) -> [Text] {
  syllables[from..(holes.get(holes.partition_point(it => it <= from)) else syllables.size)]
}
