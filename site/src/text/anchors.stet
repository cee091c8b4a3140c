// Finds points at which two rows of syllables are in step, however much they repeat themselves. A
// diff would scatter the text after a long omission over the repeats inside it. Here each phrase
// that's matched is a gain, and each jump costs the same whatever its length.

// Shorter phrases are too often chance.
pub const phrase_size = 4

// What a phrase gains if they have it just once. A refrain gains one, since it could be anywhere.
const full_gain = 8
const jump_cost = 3 * full_gain

// Scribes often drop or double a syllable or two, so such a shift costs much less.
const shifts = [0, -1, 1, -2, 2]
const shift_cost = 6

// The same phrase begins at these two positions.
pub data Anchor { theirs: Int, ours: Int }

// `previous` is the position of the link before this one, in the best chain that ends here.
data Link { anchor: Anchor, score: Int, previous: Int }

// `on_diagonal` has the last link for each difference between the two positions. For each score,
// `earliest` has the link that gets at least that soonest in their row.
data Chains { links: List<Link>, on_diagonal: List<Int?>, earliest: List<Int>, our_size: Int }

// A phrase that they have more than `most_repeats` times is tried only now and then.
pub fn anchors(theirs: [Text], ours: [Text], most_repeats: Int) -> List<Anchor> {
  var chains = Chains {
    links: [Link { anchor: Anchor { theirs: -1, ours: -1 }, score: 0, previous: 0 }],
    on_diagonal: List.filled(theirs.size + ours.size + 1, none),
    earliest: [0],
    our_size: ours.size,
  }

  chains.on_diagonal[ours.size] = 0
  starts = phrase_starts(theirs)
  for at in 0..=ours.size - phrase_size {
    repeats = starts.get(phrase_at(ours, at)) else continue
    if at % repeats.size.ceil_div(most_repeats) != 0 { continue }

    // Going backward, no repeat can follow on from another.
    gain = if repeats.size == 1 { full_gain } else { 1 }
    for start in reverse repeats { chains.add(Anchor { theirs: start, ours: at }, gain) }
  }

  var found = List<Anchor>(), link = chains.add(Anchor { theirs: theirs.size, ours: ours.size }, 0)
  while link.previous > 0 {
    link = chains.links[link.previous]
    found.push(link.anchor)
  }

  found.reversed()
}

// A tie goes to the jump, which puts a gap as late as it can be.
fn Chains.add(edit self, anchor: Anchor, gain: Int) -> ignorable Link {
  best = @earliest.partition_point(it => @links[it].anchor.theirs < anchor.theirs) - 1
  var link = Link { anchor, score: best - jump_cost, previous: @earliest[best] }
  diagonal = anchor.theirs - anchor.ours + @our_size
  for shift in shifts {
    some(some(last)) = @on_diagonal.get(diagonal + shift) else continue
    earlier = @links[last]
    score = earlier.score - (if shift == 0 { 0 } else { shift_cost })
    if score > link.score
        and earlier.anchor.theirs < anchor.theirs
        and earlier.anchor.ours < anchor.ours {
      (link.score, link.previous) = (score, last)
    }
  }

  link.score += gain
  @on_diagonal[diagonal] = @links.size
  for score in best + 1..=link.score {
    if score < @earliest.size {
      @earliest[score] = @links.size
    } else {
      @earliest.push(@links.size)
    }
  }

  @links.push(link)
  link
}

pub fn phrase_starts(syllables: [Text]) -> Map<Text, List<Int>> {
  var starts = Map<Text, List<Int>>()
  for at in 0..=syllables.size - phrase_size {
    starts.get_or_insert(phrase_at(syllables, at), []).push(at)
  }

  starts
}

pub fn phrase_at(syllables: [Text], at: Int) -> Text { syllables[at..at + phrase_size].join(" ") }
