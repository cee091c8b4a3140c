// Divides an edition into leaves, so that each note can be printed near its place.
import ../text/syllables { syllables }
import ./edition { Edition }

pub type Run = shared(Text) | entry(Int)

pub data Leaf { runs: List<Run> = [] }

// A leaf is measured in syllables, and a note takes about this much room.
const note_size = 10
const full_size = 100

pub fn leaves(edition: Edition) -> List<Leaf> {
  var found: List<Leaf> = [Leaf {}], size = 0
  for index in 0..=edition.entries.size {
    for syllable in syllables(edition.entries.get(index)?.before else edition.ending) {
      found[found.size - 1].add_shared(syllable.text)
      size += 1
      if ends_leaf(syllable.text, size) {
        found.push(Leaf {})
        size = 0
      }
    }

    if index < edition.entries.size {
      found[found.size - 1].runs.push(:entry(index))
      size += note_size
    }
  }

  found.filter(leaf => not leaf.runs.is_empty())
}

pub fn Leaf.entries(self) -> List<Int> {
  @runs.filter_map(run => if run is :entry(index) { some(index) } else { none })
}

fn Leaf.add_shared(edit self, more: Str) {
  if edit @runs.last() is some(:shared(text)) { text.add(more) } else { @runs.push(:shared(more)) }
}

// A full leaf ends with its line. If the line goes on and on, a sentence or any syllable will do.
fn ends_leaf(syllable: Str, size: Int) -> Bool {
  ends_sentence = ["།", "/", "."].any(stop => syllable.contains(stop))
  (size >= full_size and syllable.has('\n'))
    or (size >= 2 * full_size and ends_sentence)
    or size >= 4 * full_size
}
