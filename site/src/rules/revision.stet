// Collates the copies afresh when one is added, corrected or removed, and keeps the editor's work
// wherever the question that they answered is still the same.
import ../text/syllables { wording }
import ./breaks { copy_across }
import ./collation { reading_at, text_before }
import ./edition { rebuilt_copy }
import ./place { Place, Verdict }
import ./work { Transcript, Work }

// Where a place is, as its first and last byte in each of the copies that haven't changed.
data Site { spans: List<(Int, Int)> }

// The work has just these copies, each with its letter, its name and every byte of its text.
pub spec fn holds(work: Work, transcripts: [Transcript]) -> Bool {
  work.witnesses.size == transcripts.size and every i, transcript in transcripts {
    work.witnesses[i] == transcript.witness and work.says(i) == transcript.text
  }
}

pub fn transcripts_of(work: Work) -> List<Transcript> {
  claim holds(work, result)

  var found = List<Transcript>()
  for i, witness in work.witnesses {
    found.push(Transcript { witness, text: rebuilt_copy(work, i) })
  }

  found
}

pub fn revised(earlier: Work, transcripts: [Transcript]) -> Work {
  claim holds(result, transcripts)
  claim carries_on(earlier, result)

  var work = Work(earlier.title, transcripts)

  // A new copy that gets a removed one's letter is in the tree.
  work.left_out =
    earlier.left_out.filter(siglum => transcripts.any(it => it.witness.siglum == siglum))
  (old_sites, new_sites) = sites_in_common(earlier, work)
  spec fresh = work
  keep_verdicts(edit work, earlier, same_places(old_sites, new_sites))
  put_remarks(edit work, moved_remarks(earlier, old_sites, new_sites))
  proof verdicts_move_no_spot(earlier, fresh, work)
  work
}

// `sources` has the earlier place, if any, that each place takes its verdict from.
fn keep_verdicts(edit work: Work, earlier: Work, sources: [Int?]) {
  claim work.has_copies_of(old work) and work.title == (old work).title
  claim every witness in 0..work.witnesses.size { work.says(witness) == (old work).says(witness) }
  claim every index, place in work.places {
    place.verdict == verdict_after((old work).places[index], earlier, sources.get(index) else none)
  }

  for index, source in sources {
    seen = earlier.places[source else continue]
    if has_nothing_new(work.places[index], seen) { work.decide(index, seen.verdict) }
  }
}

spec fn verdict_after(place: Place, earlier: Work, source: Int?) -> Verdict? {
  seen = earlier.places.get(source else -1) else return place.verdict
  is_attested = if seen.verdict is some(given) { place.readings.has(given.printed) }
  if is_attested and has_nothing_new(place, seen) { seen.verdict } else { place.verdict }
}

fn put_remarks(edit work: Work, remarks: Map<Int, Text>) {
  claim work.has_copies_of(old work) and work.title == (old work).title
  claim every witness in 0..work.witnesses.size { work.says(witness) == (old work).says(witness) }
  claim every index, place in work.places { place.verdict == (old work).places[index].verdict }

  for index, remark in remarks { work.annotate(index, remark) }
}

proof fn verdicts_move_no_spot(earlier: Work, fresh: Work, later: Work) {
  require later.has_copies_of(fresh)
  require every witness in 0..later.witnesses.size { later.says(witness) == fresh.says(witness) }
  claim every source in 0..earlier.places.size {
    every index in 0..later.places.size {
      is_same_spot(earlier, source, later, index) == is_same_spot(earlier, source, fresh, index)
    }
  } by {
    unfold is_same_spot(earlier, source, later, index)
    unfold is_same_spot(earlier, source, fresh, index)
    prove every now in 0..later.witnesses.size {
      span(later.places, index, now) == span(fresh.places, index, now)
    }
  }
}

// The later work is the same edition, with the verdicts that still apply.
pub spec fn carries_on(earlier: Work, later: Work) -> Bool {
  opaque
  later.title == earlier.title
    and invents_no_verdict(earlier, later)
    and drops_no_verdict(earlier, later)
}

// Each verdict is one that the editor gave at the same spot, having seen every wording that's there
// now.
spec fn invents_no_verdict(earlier: Work, later: Work) -> Bool {
  every index, place in later.places {
    place.verdict is none or any source, seen in earlier.places {
      place.verdict == seen.verdict
        and is_same_spot(earlier, source, later, index)
        and has_nothing_new(place, seen)
    }
  }
}

// A verdict is kept if its spot had just that place, still has what it prints, and has no new
// wording.
spec fn drops_no_verdict(earlier: Work, later: Work) -> Bool {
  every index, place in later.places {
    every source, seen in earlier.places {
      if seen.verdict is some(verdict)
          and place.readings.has(verdict.printed)
          and has_nothing_new(place, seen)
          and (every other in 0..earlier.places.size {
            is_same_spot(earlier, other, later, index) == (other == source)
          }) {
        place.verdict == verdict
      }
    }
  }
}

// Some copy hasn't changed, and in every such copy the two places cover the same bytes.
spec fn is_same_spot(earlier: Work, source: Int, later: Work, index: Int) -> Bool {
  opaque
  (any was in 0..earlier.witnesses.size {
    any now in 0..later.witnesses.size { is_unchanged(earlier, was, later, now) }
  })
    and every was in 0..earlier.witnesses.size {
      every now in 0..later.witnesses.size {
        if is_unchanged(earlier, was, later, now) {
          span(earlier.places, source, was) == span(later.places, index, now)
        }
      }
    }
}

spec fn is_unchanged(earlier: Work, was: Int, later: Work, now: Int) -> Bool {
  0 <= was < earlier.witnesses.size
    and 0 <= now < later.witnesses.size
    and earlier.witnesses[was].siglum == later.witnesses[now].siglum
    and earlier.says(was) == later.says(now)
}

// The bytes at which a copy's reading starts and ends.
spec fn span(places: [Place], index: Int, witness: Int) -> (Int, Int) {
  opaque
  place = places.get(index) else return (0, 0)
  start = size_in(places[..index], witness) + text_before(place, witness).size
  (start, start + reading_at(place, witness).size)
}

spec fn size_in(places: [Place], witness: Int) -> Int {
  places.sum(place => text_before(place, witness).size + reading_at(place, witness).size)
}

// A verdict mustn't reject a reading that the editor has never seen. A loss is no reading.
fn has_nothing_new(place: Place, seen: Place) -> Bool {
  claim result == every reading in place.surviving() {
    any other in seen.surviving() { wording(other) == wording(reading) }
  }

  known = seen.surviving()
  place.surviving()
    .all(reading => known.any(other => other == reading or wording(other) == wording(reading)))
}

// Locates the places of both works. If every copy has changed, nothing can be located.
fn sites_in_common(earlier: Work, later: Work) -> (List<Site>, List<Site>) {
  claim result.0.size <= earlier.places.size and result.1.size <= later.places.size
  claim every source in 0..earlier.places.size {
    every index in 0..later.places.size {
      is_same_spot(earlier, source, later, index)
        == (source < result.0.size
          and index < result.1.size
          and result.0[source] == result.1[index])
    }
  }

  pairs = unchanged_copies(earlier, later)
  if pairs.is_empty() { return ([], []) }
  old_sites = sites(earlier.places, pairs.map(pair => pair.0))
  new_sites = sites(later.places, pairs.map(pair => pair.1))
  prove is_unchanged(earlier, pairs[0].0, later, pairs[0].1)
  prove every source in 0..earlier.places.size {
    every index in 0..later.places.size {
      (old_sites[source] == new_sites[index]) == every pair in pairs {
        span(earlier.places, source, pair.0) == span(later.places, index, pair.1)
      }
    }
  }

  (old_sites, new_sites)
}

// Gives each such copy's position in both works.
fn unchanged_copies(earlier: Work, later: Work) -> List<(Int, Int)> {
  claim every pair in result { is_unchanged(earlier, pair.0, later, pair.1) }
  claim every was in 0..earlier.witnesses.size {
    every now in 0..later.witnesses.size {
      if is_unchanged(earlier, was, later, now) { result.has((was, now)) }
    }
  }

  known = transcripts_of(earlier)
  var pairs = List<(Int, Int)>()
  for now, transcript in transcripts_of(later) {
    // Without these, the proof takes a long search.
    invariant every pair in pairs { is_unchanged(earlier, pair.0, later, pair.1) }
    invariant every was in 0..earlier.witnesses.size {
      every done in 0..now {
        if is_unchanged(earlier, was, later, done) { pairs.has((was, done)) }
      }
    }

    was = known.find_where(
      it => it.witness.siglum == transcript.witness.siglum and it.text == transcript.text
    )

    // No two copies have one letter, so the first that's found is the only one.
    prove every other in 0..earlier.witnesses.size {
      is_unchanged(earlier, other, later, now) == (was == other)
    }

    pairs.push((was else continue, now))
  }

  pairs
}

fn sites(places: [Place], witnesses: [Int]) -> List<Site> {
  claim result.size == places.size
  claim every index, site in result {
    site.spans.size == witnesses.size
      and every i, witness in witnesses { site.spans[i] == span(places, index, witness) }
  }

  var found = List<Site>(), spans = List.filled(witnesses.size, (0, 0))
  for index, place in places {
    invariant every i, witness in witnesses { spans[i].1 == size_in(places[..index], witness) }

    spans = List.filled_by(witnesses.size, i => {
      witness = witnesses[i]
      is_lost = place.readings[witness] is none
      start = spans[i].1 + copy_across(place.breaks, place.before, is_lost, witness).size
      (start, start + place.text_of(witness).size)
    })

    found.push(Site { spans })
  }

  found
}

// For each new place, gives the old one that was at just the same site.
fn same_places(old_sites: [Site], new_sites: [Site]) -> List<Int?> {
  claim result.size == new_sites.size
  claim every index, found in result {
    if found is some(source) {
      old_sites.get(source) == new_sites[index]
    } else {
      not old_sites.has(new_sites[index])
    }
  }

  var indexes = Map<Site, Int>()
  for index, site in old_sites {
    invariant every known, source in indexes { old_sites.get(source) == known }
    invariant every i in 0..index { indexes.has(old_sites[i]) }

    indexes[site] = index
  }

  new_sites.map(site => indexes.get(site))
}

fn moved_remarks(earlier: Work, old_sites: [Site], new_sites: [Site]) -> Map<Int, Text> {
  var remarks = Map<Int, Text>()
  for source, site in old_sites {
    remark = earlier.places[source].remark
    if remark.is_empty() { continue }
    index = site.find_among(new_sites) else continue
    remarks[index] = if remarks.get(index) is some(first) { "{first}\n{remark}" } else { remark }
  }

  remarks
}

// How many remarks a revision had no place for.
pub fn dropped_remark_count(earlier: Work, later: Work) -> Int {
  (old_sites, new_sites) = sites_in_common(earlier, later)
  var count = 0
  for source, place in earlier.places {
    if not place.remark.is_empty() and old_sites.get(source)?.find_among(new_sites) is none {
      count += 1
    }
  }

  count
}

// A remark stays at its site. If that's now cut differently, it goes to the first place that has
// some of its text.
fn Site.find_among(self, sites: [Site]) -> Int? {
  sites.find(self) else try sites.find_where(other => @overlaps(other))
}

fn Site.overlaps(self, other: Site) -> Bool {
  for i, (start, end) in @spans {
    if max(start, other.spans[i].0) < min(end, other.spans[i].1) { return true }
  }

  false
}
