// Collates the copies afresh when one is added, corrected or removed, and keeps the editor's work
// wherever the question that they answered is still the same.
import ../text/syllables { wording }
import ./edition { rebuilt_copy }
import ./place { Place }
import ./work { Transcript, Work }

// Where a place is, as its first and last byte in each of the copies that haven't changed.
data Site { spans: List<(Int, Int)> }

pub fn transcripts_of(work: Work) -> List<Transcript> {
  claim result.size == work.witnesses.size
  claim every i, transcript in result { transcript.text == work.says(i) }

  var found = List<Transcript>()
  for i, witness in work.witnesses {
    found.push(Transcript { witness, text: rebuilt_copy(work, i) })
  }

  found
}

pub fn revised(earlier: Work, transcripts: [Transcript]) -> Work {
  claim result.witnesses.size == transcripts.size
  claim every witness, transcript in transcripts { result.says(witness) == transcript.text }

  // Each verdict is one that the editor gave, having seen every wording that's there now.
  claim every place in result.places {
    place.verdict is none or any seen in earlier.places {
      place.verdict == seen.verdict and has_nothing_new(place, seen)
    }
  }

  var work = Work(earlier.title, transcripts)
  (old_sites, new_sites) = sites_in_common(earlier, work)
  for index, source in same_places(old_sites, new_sites) {
    seen = earlier.places[source else continue]
    if has_nothing_new(work.places[index], seen) { work.decide(index, seen.verdict) }
  }

  for index, remark in moved_remarks(earlier, old_sites, new_sites) { work.annotate(index, remark) }

  work
}

// A verdict mustn't reject a reading that the editor has never seen.
fn has_nothing_new(place: Place, seen: Place) -> Bool {
  claim if result {
    every reading in place.readings {
      any other in seen.readings { wording(other) == wording(reading) }
    }
  }

  place.readings.all(
    reading => seen.readings.any(other => other == reading or wording(other) == wording(reading))
  )
}

// Locates the places of both works. If every copy has changed, nothing can be located.
fn sites_in_common(earlier: Work, later: Work) -> (List<Site>, List<Site>) {
  known = transcripts_of(earlier)
  var old_witnesses = List<Int>(), new_witnesses = List<Int>()
  for witness, transcript in transcripts_of(later) {
    same = known.find_where(
      it => it.witness.siglum == transcript.witness.siglum and it.text == transcript.text
    )
    old_witnesses.push(same else continue)
    new_witnesses.push(witness)
  }

  if old_witnesses.is_empty() { return ([], []) }
  (sites(earlier, old_witnesses), sites(later, new_witnesses))
}

fn sites(work: Work, witnesses: [Int]) -> List<Site> {
  var found = List<Site>(), spans = List.filled(witnesses.size, (0, 0))
  for place in work.places {
    for i, witness in witnesses {
      start = spans[i].1 + place.before.size
      spans[i] = (start, start + place.readings[witness].size)
    }

    found.push(Site { spans })
  }

  found
}

// For each new place, gives the old one that was at just the same site.
fn same_places(old_sites: [Site], new_sites: [Site]) -> List<Int?> {
  var indexes = Map<Site, Int>()
  for index, site in old_sites { indexes[site] = index }

  new_sites.map(site => indexes.get(site))
}

// A remark stays at its site. If that's now cut differently, it goes to the first place that
// touches it.
fn moved_remarks(earlier: Work, old_sites: [Site], new_sites: [Site]) -> Map<Int, Text> {
  var remarks = Map<Int, Text>()
  for source, site in old_sites {
    remark = earlier.places[source].remark
    if remark.is_empty() { continue }
    index =
      new_sites.find(site) else new_sites.find_where(other => other.touches(site)) else continue
    remarks[index] = if remarks.get(index) is some(first) { "{first}\n{remark}" } else { remark }
  }

  remarks
}

fn Site.touches(self, other: Site) -> Bool {
  @spans[0].0 <= other.spans[0].1 and other.spans[0].0 <= @spans[0].1
}
