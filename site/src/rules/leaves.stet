// Divides an edition into leaves, so that each note can be printed near its place.
import ../text/syllables { has_tibetan, letters_of, syllables }
import ./breaks { none_lost }
import ./edition { Edition }

// `is_lost` says of each copy whether it lacks a shared text. What's `supplied` is only in the
// edited text, and belongs to no copy.
pub type Run =
  | shared(text: Text, is_lost: List<Bool>)
  | entry(Int)
  | supplied(Text)
  | loss_begins(Loss)
  | loss_ends(witness: Int)

// `extent` has the first and last of what's lost. It has just one if that's all, or else nothing.
pub data Loss { witness: Int, mark: Text, extent: List<Landmark> = [] }

// A place stands for itself where the edition prints no syllable there.
pub type Landmark = syllable(Text) | place(Int)

pub data Leaf { runs: List<Run> = [] }

// A leaf is measured in syllables, and a note takes about this much room, or more for a long
// reading.
const note_size = 10
const full_size = 100

pub fn leaves(edition: Edition) -> List<Leaf> {
  // However the copies differ, no leaf has more notes than can be drawn at once.
  claim every leaf in result { leaf.runs.count(run => run.has_note()) <= 40 }

  var found: List<Leaf> = [Leaf {}], size = 0
  runs = runs_in(edition)
  for at, run in runs {
    invariant have_room(found, size)

    if run is :shared(text, is_lost) {
      for syllable in syllables(text) {
        invariant have_room(found, size)

        found[found.size - 1].add_shared(syllable.text, is_lost)
        size += 1
        if ends_leaf(syllable.text, size) {
          found.push(Leaf {})
          size = 0
        }
      }
    } else if run is :loss_ends(_) and found[found.size - 1].runs.is_empty() {
      found[found.size - 2].runs.push(run)
    } else {
      found[found.size - 1].runs.push(run)

      // Where one copy is silent, places may follow one another for the rest of the text.
      if run.has_note() {
        reading = main_reading(edition, run)
        size += max(note_size, syllables(reading).size)
        if ends_leaf(reading, size) {
          found.push(Leaf {})
          size = 0
        }
      }
    }

    if mark_after(edition, runs, at) is some(mark) {
      found[found.size - 1].runs.push(:supplied(mark))
    }
  }

  found.filter(leaf => not leaf.runs.is_empty())
}

// No leaf has too many notes, and the last isn't full yet.
spec fn have_room(pile: [Leaf], size: Int) -> Bool {
  pile.last() is some(last)
    and note_size * last.runs.count(run => run.has_note()) <= size < 4 * full_size
    and every leaf in pile { leaf.runs.count(run => run.has_note()) <= 40 }
}

pub fn Run.has_note(self) -> Bool { self is :entry(_) | :loss_begins(_) }

// The copy has something on this leaf, if only a mark.
pub fn Leaf.has_part_of(self, edition: Edition, witness: Int) -> Bool {
  @runs.any(run => match run {
    :shared(_, is_lost) => not is_lost[witness]
    :entry(index) => not edition.entries[index].is_lost[witness]
    :loss_begins(loss) => loss.witness == witness
    else => false
  })
}

fn Leaf.add_shared(edit self, more: Str, is_lost: [Bool]) {
  if edit @runs.last() is some(:shared(text, _)) {
    text.add(more)
  } else {
    @runs.push(:shared(more, is_lost.list()))
  }
}

fn runs_in(edition: Edition) -> List<Run> {
  var runs = List<Run>(), starts = List.filled(edition.witnesses.size, 0)
  for index in 0..=edition.entries.size {
    for edge in edition.breaks_before(index) {
      if edge.before != "" { runs.push(:shared(edge.before, edge.is_lost)) }
      if edge.mark is some(mark) {
        starts[edge.witness] = runs.size
        runs.push(:loss_begins(Loss { witness: edge.witness, mark }))
      } else {
        extent = extent_of(edition, runs[starts[edge.witness]..])
        if edit runs[starts[edge.witness]] is :loss_begins(loss) { loss.extent = extent }
        runs.push(:loss_ends(edge.witness))
      }
    }

    if edition.entries.get(index) is some(entry) {
      if entry.before != "" { runs.push(:shared(entry.before, entry.is_lost)) }
      runs.push(:entry(index))
    }
  }

  if edition.ending != "" {
    runs.push(:shared(edition.ending, none_lost(edition.witnesses.size)))
  }

  runs
}

fn extent_of(edition: Edition, runs: [Run]) -> List<Landmark> {
  first = runs.find_where(run => not landmarks(edition, run).is_empty()) else return []
  last = runs.find_last_where(run => not landmarks(edition, run).is_empty()) else first
  (opening, closing) = (landmarks(edition, runs[first]), landmarks(edition, runs[last]))
  if first == last and opening.size == 1 {
    opening
  } else {
    [opening[0], closing[closing.size - 1]]
  }
}

fn landmarks(edition: Edition, run: Run) -> List<Landmark> {
  found = letters_of(printed_by(edition, run) else "").map(it => Landmark.syllable(it))
  if found.is_empty() and run is :entry(index) { [:place(index)] } else { found }
}

// What's printed at a place, or if that's nothing, the longest reading in its note.
fn main_reading(edition: Edition, run: Run) -> Str {
  :entry(index) = run else return ""
  entry = edition.entries[index]
  if entry.printed is some(printed) and not printed.is_empty() { return printed }
  entry.variants.max_by(variant => variant.text.size)?.text else ""
}

// It's none for a place that's open.
fn printed_by(edition: Edition, run: Run) -> Str? {
  match run {
    :shared(text, _) | :supplied(text) => text
    :entry(index) => try edition.entries[index].printed
    :loss_begins(_) | :loss_ends(_) => ""
  }
}

// A copy's last syllable, or its last before a loss, may have nothing after it. It would then run
// into a syllable from another copy.
fn mark_after(edition: Edition, runs: [Run], at: Int) -> Text? {
  left = try printed_by(edition, runs[at])
  if left.is_empty() { return none }
  next = at + 1 + try runs[at + 1..].find_where(run => printed_by(edition, run) != "")
  right = try printed_by(edition, runs[next])

  // What a copy has side by side is as it should be. Older work may even be cut inside a syllable.
  if runs[at + 1..next].all(run => run is :entry(_)) {
    (:entry(ours), :entry(theirs)) = (runs[at], runs[next]) else return none
    for witness in 0..edition.witnesses.size {
      if edition.entries[ours].reading_of(witness) == left
          and edition.entries[theirs].reading_of(witness) == right {
        return none
      }
    }
  }

  if letters_of(left + right) == letters_of(left) + letters_of(right) { return none }
  if has_tibetan(left + right) { "་" } else { " " }
}

// A full leaf ends with its line. If the line goes on and on, a sentence or any syllable will do.
// The piece is a syllable or a whole place, since a place is never divided.
fn ends_leaf(piece: Str, size: Int) -> Bool {
  ends_sentence = ["།", "/", "."].any(stop => piece.contains(stop))
  (size >= full_size and piece.has('\n'))
    or (size >= 2 * full_size and ends_sentence)
    or size >= 4 * full_size
}
