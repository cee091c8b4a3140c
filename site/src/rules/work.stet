// An editor's work on one text: the copies, their collation and the verdicts so far. The copies
// aren't kept anywhere else, so the claims here are what keeps them safe.
import json { Json }
import ../text/syllables { has_tibetan }
import ./collation { Collation, collate, text_in }
import ./place { Place, Verdict }

// A copy of the text is called a witness here, since `copy` is a word of the language. Its siglum
// is the letter that stands for it in the notes.
pub data Witness { siglum: Text, name: Text }

// A copy as it was typed.
pub data Transcript { witness: Witness, text: Text }

pub type Work {
  pub title: Text,
  pub readonly witnesses: List<Witness>,
  pub readonly places: List<Place>,
  pub readonly ending: Text,
}
  claim every place in @places { place.readings.size == @witnesses.size }

pub Work is Json

pub fn Work.new(title: Str, transcripts: [Transcript]) -> Work {
  claim result.witnesses == transcripts.map(transcript => transcript.witness)
  claim every witness, transcript in transcripts { result.says(witness) == transcript.text }
  claim every place in result.places { place.verdict is none }

  Collation { places, ending } = collate(transcripts.map(transcript => transcript.text))
  Work { title, witnesses: transcripts.map(transcript => transcript.witness), places, ending }
}

pub fn Work.of(title: Str, witnesses: [Witness], take collation: Collation) -> Work {
  require collation.places.all(place => place.readings.size == witnesses.size)

  Collation { places, ending } = take collation
  Work { title, witnesses: witnesses.list(), places, ending }
}

pub spec fn Work.says(self, witness: Int) -> [u8] { text_in(@places, @ending, witness) }

// Records a verdict on one place, or with none reopens it. No other place is touched.
pub fn Work.decide(edit self, index: Int, verdict: read Verdict?) {
  require 0 <= index < @places.size
  claim @places.size == (old @places).size and @witnesses == old @witnesses
  claim every i, place in @places { i == index or place == (old @places)[i] }
  spec is_attested = if verdict is some(given) { (old @places)[index].readings.has(given.printed) }
  claim if is_attested { @places[index].verdict == verdict } else { @places == old @places }
  claim every witness in 0..@witnesses.size { @says(witness) == (old self).says(witness) }

  @places[index].decide(verdict)
}

// Typists break their lines differently, which can make hundreds of places. The editor may settle
// those at once by naming a copy to follow.
pub fn Work.follow_punctuation_of(edit self, witness: Int) {
  require 0 <= witness < @witnesses.size
  claim @places.size == (old @places).size
  claim every i, was in old @places { is_settled_by(@places[i], was, witness) }
  claim every other in 0..@witnesses.size { @says(other) == (old self).says(other) }

  for index in 0..@places.size {
    if @places[index].is_open_punctuation() {
      @decide(index, Verdict { printed: @places[index].readings[witness] })
    }
  }
}

// Only an open place where all the copies have the same words is changed, and it follows that copy.
spec fn is_settled_by(now: Place, was: Place, witness: Int) -> Bool {
  now == was
    or (was.verdict is none
      and was.is_only_punctuation()
      and now.verdict?.printed == was.readings.get(witness))
}

pub fn Work.annotate(edit self, index: Int, remark: Str) {
  require 0 <= index < @places.size
  claim @places.map(place => place.verdict) == (old @places).map(place => place.verdict)
  claim every witness in 0..@witnesses.size { @says(witness) == (old self).says(witness) }

  @places[index].remark = remark
}

pub fn Work.open_count(self) -> Int { @places.count(place => place.verdict is none) }

pub fn Work.decided_count(self) -> Int { @places.size - @open_count() }

pub fn Work.has_tibetan(self) -> Bool {
  has_tibetan(@ending)
    or @places.any(place => has_tibetan(place.before) or place.readings.any(it => has_tibetan(it)))
}

// The first open place after this one, going round to the start if need be.
pub fn Work.next_open(self, after: Int) -> Int? {
  for step in 1..=@places.size {
    index = (after + step) % @places.size
    if @places[index].verdict is none { return index }
  }

  none
}

pub fn is_siglum(text: Str) -> Bool { text.size == 1 and text[0] is 'A'..='Z' }

// The first letter that no copy has.
pub fn free_siglum(witnesses: [Witness]) -> Text? {
  for letter in "ABCDEFGHIJKLMNOPQRSTUVWXYZ".chars {
    if not witnesses.any(witness => witness.siglum == "{letter}") { return "{letter}" }
  }

  none
}

pub fn sigla(witnesses: [Witness], chosen: [Int]) -> Text {
  chosen.map(witness => witnesses[witness].siglum).join(" ")
}
