// Proposes where to cut aligned texts, so that each stretch holds one difference or none. A dropped
// line is then one question for the editor and one piece of evidence, however long it is.
import ./alignment { Column }

// A stretch has a piece of each text. `split` says which texts agree in its letters.
data Stretch { pieces: List<Text>, letters: List<List<Text>>, split: List<Int>, kind: Kind }

type Kind = agreed | punctuation | wording

// Two differences that are this many syllables apart may be halves of one change of order.
pub const longest_move = 6

// For each stretch, returns the byte at which it ends in each text.
pub fn cuts(texts: [Text]) -> List<List<Int>> {
  var ends = List.filled(texts.size, 0), found = List<List<Int>>()
  for stretch in with_moves_joined(stretches(alignment.align(texts))) {
    for i, piece in stretch.pieces { ends[i] += piece.size }
    found.push(ends)
  }

  found
}

fn stretches(columns: [Column]) -> List<Stretch> {
  var found = List<Stretch>()
  for column in columns {
    next = stretch_for(column)
    if edit found.last() is some(last) and last.goes_on_with(next, column.has_gap()) {
      last.add(next)
    } else {
      found.push(next)
    }
  }

  found
}

fn stretch_for(column: Column) -> Stretch {
  (pieces, letters) = (column.texts(), column.letters())
  kind: Kind = if letters.any(it => it != letters[0]) {
    :wording
  } else if pieces.any(it => it != pieces[0]) {
    :punctuation
  } else {
    :agreed
  }

  Stretch {
    pieces,
    letters: letters.map(it => if it.is_empty() { List<Text>() } else { [it] }),
    split: split_of(letters),
    kind,
  }
}

// For each item, gives the position of the first one that equals it.
fn split_of(items: [Text]) -> List<Int> {
  items.map(item => items.find(item) else panic("an item is in its own list"))
}

fn Stretch.goes_on_with(self, next: Stretch, has_gap: Bool) -> Bool {
  match (@kind, next.kind) {
    (:agreed, :agreed) => true
    (:wording, :wording) => @split == next.split

    // A copy that drops the end of a sentence has its shad a syllable early.
    (:punctuation, :wording) => has_gap and split_of(@pieces) == next.split
    else => false
  }
}

fn Stretch.add(edit self, next: Stretch) {
  for i, piece in next.pieces {
    @pieces[i].add(piece)
    @letters[i].extend(next.letters[i])
  }

  (@split, @kind) = (next.split, next.kind)
}

// Syllables that changed places are aligned as a loss, some agreement and a gain. Asked about
// separately, those could end up in the edition twice or not at all.
fn with_moves_joined(take stretches: List<Stretch>) -> List<Stretch> {
  var joined = List<Stretch>()
  for next in take stretches {
    if joined.last_items(2) is [first, between] and is_move(first, between, next) {
      var whole = copy first
      whole.add(between)
      whole.add(next)
      joined.truncate(joined.size - 2)
      joined.push(whole)
    } else {
      joined.push(next)
    }
  }

  joined
}

fn is_move(first: Stretch, between: Stretch, last: Stretch) -> Bool {
  if first.kind != :wording or between.kind != :agreed or first.split != last.split { return false }
  moved = List.filled_by(first.letters.size, i => (first.letters[i] + last.letters[i]).sorted())
  between.letters[0].size <= longest_move and moved.all(it => it == moved[0])
}
