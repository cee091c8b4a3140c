// Finds roughly how a text runs beside a row of slots, so that only a band need be searched. It
// goes from anchor to anchor, and crosses each hole where passages.stet says to.
import diff
import ./anchors { anchors }
import ./passages { crossings }
import ./slots { Crossing, Holes, Point, Slot, leads_of, long_gap }

// For each number of slots, the fewest and the most syllables that may have been used by then.
// `leaps` has the first and last slot of each stretch where one side has a long omission.
pub data Route {
  fewest: List<Int> = [0],
  most: List<Int> = [0],
  used: Int = 0,
  leaps: List<(Int, Int)> = [],
}

// Anchoring a text tries about this many matches at most.
const most_matches = 1_000_000

// A stretch with no more slots or syllables than this is as quick to search whole as a band is.
const narrow = 64

pub fn route(slots: [Slot], syllables: [Text], holes: Holes) -> Route {
  var found = Route {}
  for crossing in crossings(slots, syllables, holes) {
    found.follow(slots, syllables, crossing.from)
    found.cross(slots, syllables, crossing)
  }

  found.follow(slots, syllables, Point { slot: slots.size, syllable: syllables.size })
  found
}

fn Route.end(self) -> Point { Point { slot: @most.size - 1, syllable: @used } }

// Goes on to a point, through a stretch that has no hole.
fn Route.follow(edit self, slots: [Slot], syllables: [Text], to: Point) {
  from = @end()
  (leads, positions) = leads_of(slots[from.slot..to.slot])
  most_repeats = most_matches.ceil_div(syllables.size + 1)
  points = anchors(leads, syllables[from.syllable..to.syllable], most_repeats)
    .map(it => Point { slot: from.slot + positions[it.theirs], syllable: from.syllable + it.ours })

  for point in points + [to] {
    last = @end()
    shift = (point.slot - last.slot) - (point.syllable - last.syllable)
    if shift.abs() >= long_gap { @leaps.push((last.slot, point.slot)) }
    if is_narrow(last, point) { @take_in(point) } else { @follow_diff(slots, syllables, point) }
  }
}

fn is_narrow(from: Point, to: Point) -> Bool {
  min(to.slot - from.slot, to.syllable - from.syllable) <= narrow
}

// Leaves every way to a point open.
fn Route.take_in(edit self, to: Point) {
  from = @end()
  @most[from.slot] = to.syllable
  @fewest.grow_by(to.slot - from.slot, from.syllable)
  @most.grow_by(to.slot - from.slot, to.syllable)
  @used = to.syllable
}

// An addition is in no row's range, since the band is wide enough to take it in.
fn Route.follow_diff(edit self, slots: [Slot], syllables: [Text], to: Point) {
  from = @end()
  ours = slots[from.slot..to.slot].map(slot => slot.spellings[0])
  for change in diff.items(ours, syllables[from.syllable..to.syllable]) {
    if change is not :removed(_) { @used += 1 }
    if change is not :added(_) {
      @fewest.push(@used)
      @most.push(@used)
    }
  }
}

// Goes on from the start of a crossing to its end, with no passage to steer by.
fn Route.cross(edit self, slots: [Slot], syllables: [Text], crossing: Crossing) {
  (from, to) = (crossing.from, crossing.to)
  if is_narrow(from, to) { return @take_in(to) }
  (head, tail) = crossing.margins()
  @follow(slots, syllables, Point { slot: from.slot + head, syllable: from.syllable + head })

  // The text's own syllables go in the last hole among the slots.
  last = Point { slot: to.slot - tail, syllable: to.syllable - tail }
  @turn(from.slot + head, crossing.syllable_holes.first() else from.syllable + head)
  @turn(crossing.slot_holes.last() else last.slot, last.syllable)
  @turn(last.slot, last.syllable)
  @follow(slots, syllables, to)
}

// Passes over the slots up to this one, and then puts in the syllables up to that one.
fn Route.turn(edit self, slot: Int, syllable: Int) {
  from = @end()
  @fewest.grow_by(slot - from.slot, from.syllable)
  @most.grow_by(slot - from.slot, from.syllable)
  (@most[slot], @used) = (syllable, syllable)
}
