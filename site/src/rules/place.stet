// A place where the copies differ, and the editor's verdict on it.
import json { Json }
import ../text/syllables { wording }
import ./breaks { Break }
import ./older_forms { PlaceV2, reworded }

// The editor prints one reading. `spellings` has the wordings that they've called mere spelling,
// and any other wording is rejected. Rejected wordings that have the same number in `joins` are
// spellings of one another.
pub data Verdict { printed: Text, spellings: List<Text> = [], joins: Map<Text, Int> = Map() }

// These are the same wording, or the editor has joined them.
pub fn Verdict.equates(self, a: Text, b: Text) -> Bool {
  a == b or (@joins.get(a) is some(number) and @joins.get(b) == number)
}

// `breaks` has the ends of any losses since the last place, and `before` is the text that the
// surviving copies share after those. `readings` has exactly what
// each copy says here. That's empty for a copy that says nothing, and none for one that's lost.
pub type Place {
  pub readonly breaks: List<Break> = [],
  pub readonly before: Text,
  pub readonly readings: List<Text?>,
  pub readonly verdict: Verdict? = none,
  pub remark: Text = "",
}
  // The edition never prints what no copy says.
  claim if @verdict is some(verdict) { @readings.has(verdict.printed) }
  // The copies do differ here. An edition with a place where they don't is missing a note.
  // allow(slow-guard): there are only 26 copies.
  claim any a in @readings {
    any b in @readings { a is not none and b is not none and a != b }
  }

// How far a place has got. It's `chosen` if any reading there has been rejected.
pub table State | label: Str {
  open          | "Open"
  chosen        | "Chosen"
  spelling      | "Mere spelling"
}

pub fn Place.new(
  take before: Text,
  take readings: List<Text?>,
  take breaks: List<Break> = [],
) -> Place {
  require do_differ(readings)

  Place { breaks, before, readings }
}

pub fn are_all_alike(readings: [Text]) -> Bool { readings.all(reading => reading == readings[0]) }

// Two copies that survive have different readings.
pub fn do_differ(readings: [Text?]) -> Bool {
  claim result == any a in readings {
    any b in readings { a is not none and b is not none and a != b }
  }

  first = readings.first_where(it => it is not none) else return false
  readings.any(it => it is not none and it != first)
}

// Says of each copy whether it's lost.
pub fn losses_in(readings: List<Text?>) -> List<Bool> { readings.map(it => it is none) }

// The readings of the copies that aren't lost.
pub fn Place.surviving(self) -> List<Text> {
  claim every reading in result { @readings.has(reading) }
  claim every it in @readings {
    if it is some(reading) { result.has(reading) }
  }

  var found = List<Text>()
  for it in @readings {
    if it is some(reading) { found.push(reading) }
  }

  found
}

// The positions of the copies that are lost here.
pub fn Place.lost(self) -> List<Int> {
  claim every witness: Int {
    result.has(witness) == (0 <= witness < @readings.size and @readings[witness] is none)
  }

  var found = List<Int>()
  for witness, reading in @readings {
    if reading is none { found.push(witness) }
  }

  found
}

// All the text since the last place, whichever copies survive for it.
pub fn Place.lead_in(self) -> Text {
  var text = ""
  for edge in @breaks { text.add(edge.before) }

  text + @before
}

// There's no text at all since the last place.
pub fn Place.follows_directly(self) -> Bool {
  @before.is_empty() and @breaks.all(edge => edge.before.is_empty())
}

// All that a copy has in this place, which is nothing if it's lost.
pub fn Place.text_of(self, witness: Int) -> Str {
  if @readings[witness] is some(reading) { reading } else { "" }
}

// Records a verdict, or with none reopens the place. A verdict for a reading that no copy has is
// ignored.
pub fn Place.decide(edit self, verdict: read Verdict?) {
  spec is_attested = if verdict is some(given) { (old @readings).has(given.printed) }
  claim identical(self, Place {
    ..old self,
    verdict: if is_attested { verdict } else { old @verdict },
  })

  if verdict is some(given) and not @readings.has(given.printed) { return }
  @verdict = verdict
}

// The editor has printed other words, and hasn't called these mere spelling.
pub spec fn rejects(verdict: Verdict, reading: Str) -> Bool {
  wording(reading) != wording(verdict.printed) and not verdict.spellings.has(wording(reading))
}

// What has become of a reading.
pub type Standing = undecided | printed | spelling | rejected

// A reading that differs from the printed one only in spacing or punctuation is mere spelling,
// since a typist's line break says nothing about a scribe.
pub fn Place.standing(self, reading: Str) -> Standing {
  claim (result == :undecided) == (@verdict is none)
  claim (result == :printed) == (@verdict?.printed == reading)
  claim (result == :rejected) == (@verdict is some(verdict) and rejects(verdict, reading))

  verdict = @verdict else return :undecided
  if reading == verdict.printed { return :printed }
  words = wording(reading)
  if words == wording(verdict.printed) or verdict.spellings.has(words) { return :spelling }
  :rejected
}

// Each reading once, in the order of the copies, and never by how many have it.
pub fn Place.distinct_readings(self) -> List<Text> {
  claim every it in @readings {
    if it is some(reading) { result.has(reading) }
  }

  claim every reading in result { @readings.has(reading) }
  claim every i in 1..result.size { @first_holder(result[i - 1]) < @first_holder(result[i]) }

  var found = List<Text>()
  for at, reading in @readings {
    invariant every seen in found { @first_holder(seen) < at }

    found.push_unique(reading else continue)
  }

  found
}

spec fn Place.first_holder(self, reading: Text) -> Int {
  @readings.find(reading) else @readings.size
}

// The positions of the copies that have exactly this reading.
pub fn Place.holders(self, reading: Str) -> List<Int> {
  claim every holder in result {
    0 <= holder < @readings.size and @readings[holder] == reading
  }

  claim every holder, other in @readings {
    if other == reading { result.has(holder) }
  }

  var found = List<Int>()
  for holder, other in @readings {
    if other == reading { found.push(holder) }
  }

  found
}

pub fn Place.is_only_punctuation(self) -> Bool {
  claim result == every a in @surviving() {
    every b in @surviving() { wording(a) == wording(b) }
  }

  wordings = @surviving().map(reading => wording(reading))
  wordings.all(words => words == wordings[0])
}

// A copy that drops the end of a sentence has its shad early, so its place begins with the syllable
// that has the shad. That reading is an omission too, though it isn't empty.
pub fn Place.is_omission(self, reading: Str) -> Bool { falls_short(wording(reading), @readings) }

fn falls_short(words: Str, readings: [Text?]) -> Bool {
  words.is_empty()
    or (readings.all(
      it => it is none or (it is some(other) and "{wording(other)} ".starts_with("{words} "))
    ) and readings.any(it => it is some(other) and wording(other) != words))
}

pub fn Place.is_open_punctuation(self) -> Bool { @verdict is none and @is_only_punctuation() }

// The verdict that prints this reading, and calls all the others mere spelling.
pub fn Place.as_spelling(self, printed: Str) -> Verdict {
  claim result.printed == printed and result.joins.is_empty()
  claim every it in @readings {
    if it is some(reading) { result.spellings.has(wording(reading)) }
  }

  var spellings = List<Text>()
  for reading in @surviving() { spellings.push_unique(wording(reading)) }

  Verdict { printed, spellings }
}

// The verdict in which a rejected reading becomes mere spelling, or the reverse. It leaves any
// join. There's none for the printed words, or at an open place.
pub fn Place.with_spelling_toggled(self, reading: Str) -> Verdict? {
  claim (result is not none)
    == (@verdict is some(given) and wording(reading) != wording(given.printed))

  claim if result is some(toggled) and @verdict is some(given) {
    toggled.printed == given.printed and every other in @surviving() {
      (rejects(toggled, other) != rejects(given, other)) == (wording(other) == wording(reading))
    }
  }

  claim if result is some(toggled) and @verdict is some(given) {
    is_taken_out(wording(reading), given, toggled)
  }

  var verdict = try @verdict
  words = wording(reading)
  if words == wording(verdict.printed) { return none }
  _ = verdict.joins.swap_remove(words)
  if verdict.spellings.has(words) {
    verdict.spellings.retain(other => other != words)
  } else {
    verdict.spellings.push(words)
  }

  verdict
}

pub fn Place.can_join(self, reading: Str) -> Bool {
  @standing(reading) == :rejected and not @is_omission(reading)
}

// The editor has said that one of these rejected readings is a spelling of the other.
pub fn Place.are_joined(self, a: Str, b: Str) -> Bool {
  @verdict is some(verdict)
    and not verdict.joins.is_empty()
    and wording(a) != wording(b)
    and verdict.equates(wording(a), wording(b))
    and @can_join(a)
    and @can_join(b)
}

// The first copy in a reading's join, unless there's no join or that copy has the same words.
pub fn Place.joined_with(self, reading: Str) -> Int? {
  claim if result is some(first) { is_first_in_join(self, first, reading) }
  claim every first in 0..@readings.size {
    if is_first_in_join(self, first, reading) { result == first }
  }

  first = try @readings.find_where(it => it is some(other) and @are_joined(reading, other))
  if @readings[..first].any(it => it is some(other) and wording(other) == wording(reading)) {
    return none
  }

  first
}

pub spec fn is_first_in_join(place: Place, first: Int, reading: Str) -> Bool {
  0 <= first < place.readings.size
    and place.readings[first] is some(theirs)
    and place.are_joined(reading, theirs)
    and every earlier in 0..first {
      if place.readings[earlier] is some(other) {
        wording(other) != wording(reading) and not place.are_joined(reading, other)
      }
    }
}

// The verdict in which two rejected readings are joined, along with all that either was joined to.
// There's none if they're one already, or if either can't be joined.
pub fn Place.with_joined(self, reading: Str, other: Str) -> Verdict? {
  claim (result is not none)
    == (@verdict is some(given)
      and @can_join(reading)
      and @can_join(other)
      and not given.equates(wording(reading), wording(other)))

  claim if result is some(joined) and @verdict is some(given) {
    joined == Verdict { ..given, joins: joined.joins }
      and are_put_together(wording(reading), wording(other), given, joined)
  }

  var verdict = try @verdict
  if not @can_join(reading) or not @can_join(other) { return none }
  (ours, theirs) = (wording(reading), wording(other))
  if verdict.equates(ours, theirs) { return none }
  verdict.join(ours, theirs)
  verdict
}

pub fn Verdict.join(edit self, ours: Text, theirs: Text) {
  claim self == Verdict { ..old self, joins: @joins }
  claim are_put_together(ours, theirs, old self, self)

  number = (@joins.values().max() else 0) + 1
  moved = @joins.keys().filter(it => @equates(it, ours) or @equates(it, theirs))
  joined = moved + [ours, theirs]
  for at, words in joined {
    invariant every other: Text {
      @joins.get(other)
        == if joined[..at].has(other) { some(number) } else { (old @joins).get(other) }
    }

    @joins[words] = number
  }
}

// The two wordings' joins have become one, and no other has changed.
spec fn are_put_together(ours: Text, theirs: Text, earlier: Verdict, later: Verdict) -> Bool {
  every a: Text {
    every b: Text {
      later.equates(a, b)
        == (earlier.equates(a, b)
          or (earlier.equates(a, ours) and earlier.equates(b, theirs))
          or (earlier.equates(a, theirs) and earlier.equates(b, ours)))
    }
  }
}

// The verdict in which a reading has left its join. There's none if it isn't in one.
pub fn Place.with_separated(self, reading: Str) -> Verdict? {
  claim (result is not none) == @surviving().any(other => @are_joined(reading, other))
  claim if result is some(parted) and @verdict is some(given) {
    parted == Verdict { ..given, joins: parted.joins }
      and is_taken_out(wording(reading), given, parted)
  }

  if not @surviving().any(other => @are_joined(reading, other)) { return none }
  var verdict = try @verdict
  _ = verdict.joins.swap_remove(wording(reading))
  verdict
}

// The wording is joined to nothing, and the others are joined as they were.
spec fn is_taken_out(words: Text, earlier: Verdict, later: Verdict) -> Bool {
  every a: Text {
    every b: Text {
      later.equates(a, b) == (a == b or (a != words and b != words and earlier.equates(a, b)))
    }
  }
}

pub fn Place.state(self) -> State {
  if @verdict is none { return :open }
  if @surviving().any(reading => @standing(reading) == :rejected) { :chosen } else { :spelling }
}

// A verdict is saved with wordings, so a change to `wording` needs a new version and an upgrade.
// The earlier versions are in older_forms.stet.
pub Place is Json {
  version = 3
  fn upgrade(take old: PlaceV2) -> Place {
    verdict = old.verdict.map(it => reworded(it))
    Place {
      breaks: old.breaks,
      before: old.before,
      readings: old.readings,
      verdict,
      remark: old.remark,
    }
  }
}
