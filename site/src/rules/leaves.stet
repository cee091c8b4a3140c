// Divides an edition into leaves, so that each note can be printed near its place.
import ../text/syllables { has_tibetan, letters_of, syllables }
import ./edition { Edition }

// What's `supplied` is only in the edited text, and belongs to no copy.
pub type Run = shared(Text) | entry(Int) | supplied(Text)

pub data Leaf { runs: List<Run> = [] }

// A leaf is measured in syllables, and a note takes about this much room.
const note_size = 10
const full_size = 100

pub fn leaves(edition: Edition) -> List<Leaf> {
  var found: List<Leaf> = [Leaf {}], size = 0
  for index in 0..=edition.entries.size {
    for syllable in syllables(edition.entries.get(index)?.before else edition.ending) {
      found[found.size - 1].add_shared(syllable.text)
      size += 1
      if ends_leaf(syllable.text, size) {
        found.push(Leaf {})
        size = 0
      }
    }

    if index < edition.entries.size {
      found[found.size - 1].runs.push(:entry(index))
      if mark_after(edition, index) is some(mark) {
        found[found.size - 1].runs.push(:supplied(mark))
      }

      size += note_size
    }
  }

  found.filter(leaf => not leaf.runs.is_empty())
}

pub fn Leaf.entries(self) -> List<Int> {
  @runs.filter_map(run => if run is :entry(index) { some(index) } else { none })
}

fn Leaf.add_shared(edit self, more: Str) {
  if edit @runs.last() is some(:shared(text)) { text.add(more) } else { @runs.push(:shared(more)) }
}

// A copy's last syllable may have nothing after it, and would run into a reading from another copy.
fn mark_after(edition: Edition, index: Int) -> Text? {
  entry = edition.entries[index]
  left = try entry.printed
  if left.is_empty() { return none }
  next = try edition.entries[index + 1..].first_where(it => it.before != "" or it.printed != "")
  right = try next.printed
  if next.before != "" { return none }

  // What a copy has side by side is as it should be. Older work may even be cut inside a syllable.
  for witness in 0..edition.witnesses.size {
    if entry.reading_of(witness) == left and next.reading_of(witness) == right { return none }
  }

  if letters_of(left + right) == letters_of(left) + letters_of(right) { return none }
  if has_tibetan(left + right) { "་" } else { " " }
}

// A full leaf ends with its line. If the line goes on and on, a sentence or any syllable will do.
fn ends_leaf(syllable: Str, size: Int) -> Bool {
  ends_sentence = ["།", "/", "."].any(stop => syllable.contains(stop))
  (size >= full_size and syllable.has('\n'))
    or (size >= 2 * full_size and ends_sentence)
    or size >= 4 * full_size
}
