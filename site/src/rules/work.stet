// An editor's work on one text: the copies, their collation and the verdicts so far. The copies
// aren't kept anywhere else, so the claims here are what keeps them safe.
import json { Json }
import ../text/syllables { has_tibetan }
import ./breaks { Break, text_across }
import ./collation { Collation, are_in_step, collate, text_in }
import ./older_forms { WorkV1 }
import ./place { Place, Verdict }

// A copy of the text is called a witness here, since `copy` is a word of the language. Its siglum
// is the letter that stands for it in the notes.
pub data Witness { siglum: Text, name: Text }

// A copy as it was typed.
pub data Transcript { witness: Witness, text: Text }

// `left_out` has the letters of the copies that the editor has left out of the tree.
pub type Work {
  pub title: Text,
  pub readonly witnesses: List<Witness>,
  pub readonly places: List<Place>,
  pub readonly breaks: List<Break> = [],
  pub readonly ending: Text,
  pub left_out: List<Text> = [],
}
  claim are_in_step(@places, @breaks, @witnesses.size)
  claim every place in @places { place.readings.size == @witnesses.size }
  // The notes name a copy by its letter, so each has one of its own.
  // allow(slow-guard): it stops at the first repeat, and there are only 26 letters.
  claim every i in 0..@witnesses.size {
    is_siglum(@witnesses[i].siglum)
      and every j in 0..i { @witnesses[j].siglum != @witnesses[i].siglum }
  }

// A build from before there were losses would drop text along with the breaks, so it mustn't read
// this.
pub Work is Json {
  is_saved = true
  version = 2
  fn upgrade(take old: WorkV1) -> Work {
    Work { title: old.title, witnesses: old.witnesses, places: old.places, ending: old.ending }
  }
}

pub fn Work.new(title: Str, transcripts: [Transcript]) -> Work {
  require are_lettered(transcripts.map(transcript => transcript.witness))
  claim result.title == title
  claim result.witnesses == transcripts.map(transcript => transcript.witness)
  claim every witness, transcript in transcripts { result.says(witness) == transcript.text }
  claim result.is_all_open()

  Collation { places, breaks, ending } = collate(transcripts.map(transcript => transcript.text))
  Work {
    title,
    witnesses: transcripts.map(transcript => transcript.witness),
    places,
    breaks,
    ending,
  }
}

pub fn Work.of(title: Str, witnesses: [Witness], take collation: Collation) -> Work {
  require are_lettered(witnesses)
  require collation.places.all(place => place.readings.size == witnesses.size)
  require are_in_step(collation.places, collation.breaks, witnesses.size)

  Collation { places, breaks, ending } = take collation
  Work { title, witnesses: witnesses.list(), places, breaks, ending }
}

pub spec fn Work.says(self, witness: Int) -> [u8] {
  text_in(@places, text_across(@breaks, @ending, false, witness), witness)
}

// The two works have the same copies, cut into the same places.
pub spec fn Work.has_copies_of(self, other: Work) -> Bool {
  @witnesses == other.witnesses
    and @breaks == other.breaks
    and @ending == other.ending
    and @places.size == other.places.size
    and every i, place in @places {
      place.breaks == other.places[i].breaks
        and place.before == other.places[i].before
        and place.readings == other.places[i].readings
    }
}

// Records a verdict on one place, or with none reopens it. No other place is touched.
pub fn Work.decide(edit self, index: Int, verdict: read Verdict?) {
  require 0 <= index < @places.size
  claim has_verdict_set(old self, self, index, verdict)
  claim every witness in 0..@witnesses.size { @says(witness) == (old self).says(witness) }

  @places[index].decide(verdict)
}

// A verdict for a reading that no copy has changes nothing.
pub spec fn has_verdict_set(earlier: Work, later: Work, index: Int, verdict: Verdict?) -> Bool {
  later.has_copies_of(earlier) and later.title == earlier.title and every i, was in earlier.places {
    is_attested = if verdict is some(given) { was.readings.has(given.printed) }
    if i == index and is_attested {
      later.places[i].verdict == verdict and later.places[i].remark == was.remark
    } else {
      later.places[i] == was
    }
  }
}

// Typists break their lines differently, which can make hundreds of places. The editor may settle
// those at once by naming a copy to follow.
pub fn Work.follow_punctuation_of(edit self, witness: Int) {
  require 0 <= witness < @witnesses.size
  claim follows_punctuation(old self, self, witness)
  claim every other in 0..@witnesses.size { @says(other) == (old self).says(other) }

  for index in 0..@places.size {
    // Without these, the proof takes a long search.
    invariant @has_copies_of(old self) and @title == old @title
    invariant every i, was in old @places {
      if i < index { is_settled_by(@places[i], was, witness) } else { @places[i] == was }
    }

    if @places[index].is_open_punctuation() and @places[index].readings[witness] is some(printed) {
      @decide(index, Verdict { printed })
    }
  }
}

// An open place where all the copies have the same words follows that copy, unless it's lost there.
// No other changes.
pub spec fn follows_punctuation(earlier: Work, later: Work, witness: Int) -> Bool {
  later.has_copies_of(earlier)
    and later.title == earlier.title
    and every i, was in earlier.places { is_settled_by(later.places[i], was, witness) }
}

spec fn is_settled_by(now: Place, was: Place, witness: Int) -> Bool {
  if was.verdict is none
      and was.is_only_punctuation()
      and was.readings.get(witness) is some(some(printed)) {
    now.verdict?.printed == printed and now.remark == was.remark
  } else {
    now == was
  }
}

pub fn Work.annotate(edit self, index: Int, remark: Str) {
  require 0 <= index < @places.size
  claim has_remark_set(old self, self, index, remark)
  claim every witness in 0..@witnesses.size { @says(witness) == (old self).says(witness) }

  @places[index].remark = remark
}

pub spec fn has_remark_set(earlier: Work, later: Work, index: Int, remark: Str) -> Bool {
  later.has_copies_of(earlier) and later.title == earlier.title and every i, was in earlier.places {
    later.places[i].verdict == was.verdict
      and later.places[i].remark == if i == index { remark } else { was.remark }
  }
}

// Leaves a copy out of the tree, or puts it back.
pub fn Work.set_left_out(edit self, siglum: Text, is_out: Bool) {
  claim has_left_out_set(old self, self, siglum, is_out)

  @left_out.retain(other => other != siglum)
  if is_out { @left_out.push(siglum) }
}

// No other copy goes out or comes back, and nothing changes that an edition has.
pub spec fn has_left_out_set(earlier: Work, later: Work, siglum: Text, is_out: Bool) -> Bool {
  later.has_copies_of(earlier)
    and later.title == earlier.title
    and later.places == earlier.places
    and every other: Text {
      later.left_out.has(other)
        == if other == siglum { is_out } else { earlier.left_out.has(other) }
    }
}

pub fn Work.left_out_positions(self) -> List<Int> {
  claim every witness: Int {
    result.has(witness) == (@witnesses.get(witness) is some(it) and @left_out.has(it.siglum))
  }

  var found = List<Int>()
  for witness, it in @witnesses {
    if @left_out.has(it.siglum) { found.push(witness) }
  }

  found
}

pub spec fn Work.is_all_open(self) -> Bool {
  every place in @places { place.verdict is none }
}

pub fn Work.open_count(self) -> Int { @places.count(place => place.verdict is none) }

pub fn Work.decided_count(self) -> Int { @places.size - @open_count() }

pub fn Work.has_tibetan(self) -> Bool {
  has_tibetan(@ending)
    or @breaks.any(edge => has_tibetan(edge.before))
    or @places.any(
      place => has_tibetan(place.lead_in()) or place.surviving().any(it => has_tibetan(it))
    )
}

// The first open place after this one, going round to the start if need be.
pub fn Work.next_open(self, after: Int) -> Int? {
  for step in 1..=@places.size {
    index = (after + step) % @places.size
    if @places[index].verdict is none { return index }
  }

  none
}

pub fn is_siglum(text: Str) -> Bool { text.size == 1 and text[0] is 'A'..='Z' }

pub fn are_lettered(witnesses: [Witness]) -> Bool {
  claim result == every i, witness in witnesses {
    is_siglum(witness.siglum) and every j in 0..i { witnesses[j].siglum != witness.siglum }
  }

  for i, witness in witnesses {
    if not is_siglum(witness.siglum) or witnesses[..i].any(it => it.siglum == witness.siglum) {
      return false
    }
  }

  true
}

// There's a copy for each letter at most.
pub const max_copies = 26

// The first letter that no copy has.
pub fn free_siglum(witnesses: [Witness]) -> Text? {
  claim if result is some(free) {
    every witness in witnesses { witness.siglum != free }
  }

  for letter in "ABCDEFGHIJKLMNOPQRSTUVWXYZ".chars {
    if not witnesses.any(witness => witness.siglum == "{letter}") { return "{letter}" }
  }

  none
}

pub fn sigla(witnesses: [Witness], chosen: [Int]) -> Text {
  chosen.map(witness => witnesses[witness].siglum).join(" ")
}

// Begins a sentence about some copies, as in "B is" or "B C are".
pub fn sigla_are(witnesses: [Witness], chosen: [Int]) -> Text {
  "{sigla(witnesses, chosen)} {if chosen.size == 1 { "is" } else { "are" }}"
}
