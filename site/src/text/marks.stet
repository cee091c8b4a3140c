// The mark that a typist writes where a copy's text is lost.
import ./syllables { syllables }

const forms = ["[...]", "[…]"]

// A syllable, and the mark of any loss that follows it. The mark has all the spacing and
// punctuation after it, and is empty if nothing is lost.
pub data Cell { text: Text, letters: Text, mark: Text }

pub fn cells_of(text: Str) -> List<Cell> {
  var found = List<Cell>()
  for syllable in take syllables(text) {
    at = mark_start(syllable.text) else syllable.text.size
    found.push(Cell {
      text: syllable.text[..at],
      letters: syllable.letters,
      mark: syllable.text[at..],
    })
  }

  found
}

pub fn Cell.ends_in_loss(self) -> Bool { not @mark.is_empty() }

// What's printed where every copy is lost. It's the first copy's mark, just once, and then the
// punctuation that follows them all, or a space if they differ in that.
pub fn common_mark(marks: [Text]) -> Text {
  form = forms.first_where(it => marks[0].starts_with(it)) else panic("a mark begins with a form")
  tails = marks.map(mark => tail_of(mark))
  "{form}{if tails.all(it => it == tails[0]) { tails[0][..] } else { " " }}"
}

fn tail_of(mark: Str) -> Text {
  var tail = mark
  for form in forms { tail = tail.cut_last_text(form).1 else tail }

  tail
}

fn mark_start(text: Str) -> Int? {
  if not text.has('[') { return none }
  forms.filter_map(form => text.bytes.find_bytes(form)).min()
}
