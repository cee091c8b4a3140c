// Cuts a text into syllables, whether it's typed in Tibetan script or in Wylie. A text in another
// alphabet is cut into its words.
import unicode

// `text` is exactly what was typed, with the tsheg, shad or spaces that follow. `letters` is the
// syllable alone, in one standard encoding, and is empty for the marks that open a text.
pub data Syllable { text: Text, letters: Text }

// The visarga ends a syllable without a tsheg.
const visarga: Char = '\u{f7f}'

pub fn syllables(text: Str) -> List<Syllable> {
  chars = text.char_list()
  is_letter = letter_flags(chars)
  var found = List<Syllable>(), start = 0
  while start < chars.size {
    middle = end_of_letters(chars, is_letter, start)
    var end = middle
    while end < chars.size and not is_letter[end] { end += 1 }
    letters = standardized(Text.from_chars(chars[start..middle]))
    found.push(Syllable { text: Text.from_chars(chars[start..end]), letters })
    start = end
  }

  found
}

// What a text says, without its spacing and punctuation.
pub fn wording(text: Str) -> Text { letters_of(text).join(" ") }

pub fn letters_of(text: Str) -> List<Text> {
  syllables(text).map(syllable => syllable.letters).filter(it => not it.is_empty())
}

pub fn has_letters(text: Str) -> Bool {
  for c in text.chars {
    if is_plain_letter(c) { return true }
  }

  false
}

pub fn is_tibetan(c: Char) -> Bool { c is '\u{f00}'..='\u{fff}' }

pub fn has_tibetan(text: Str) -> Bool { text.char_list().any(is_tibetan) }

fn end_of_letters(chars: [Char], is_letter: [Bool], start: Int) -> Int {
  var end = start
  while end < chars.size {
    is_joined =
      is_letter.get(end + 1) == true and joins(chars[start..end], chars[end], chars[end + 1])
    if not (is_letter[end] or is_joined) { break }
    end += 1
    if chars[end - 1] == visarga { break }
  }

  end
}

// Says of each character whether it's a letter. Apostrophes are Wylie's letter a-chung if they
// touch another of its letters, and anywhere else they're quotation marks.
fn letter_flags(chars: [Char]) -> List<Bool> {
  var flags = chars.map(is_plain_letter), start = 0
  for end in 0..=chars.size {
    if chars.get(end) is some(c) and is_apostrophe(c) { continue }
    if start < end and [start - 1, end].any(it => chars.get(it) is some(c) and is_roman(c)) {
      flags[start..end].fill(true)
    }

    start = end + 1
  }

  flags
}

// In Wylie an underscore is a space.
fn is_plain_letter(c: Char) -> Bool {
  c != '_' and not is_apostrophe(c) and unicode.is_word_char(c)
}

fn is_apostrophe(c: Char) -> Bool { c is '\'' | '‘' | '’' | 'ʼ' }

// Any alphabet but the Tibetan counts.
fn is_roman(c: Char) -> Bool {
  is_plain_letter(c) and not is_tibetan(c) and not c.is_digit()
}

// Wylie writes some marks inside a syllable, as in "pad+ma". It needs a full stop only after a
// prefix that would read as the top of a stack, as in "g.yag".
fn joins(before: [Char], mark: Char, next: Char) -> Bool {
  match mark {
    '+' | '-' | '~' => before.last() is some(last) and not is_tibetan(last) and not is_tibetan(next)
    '.' => before.filter(c => not is_apostrophe(c)) is [prefix]
      and "gdbmGDBM".contains("{prefix}")
      and "yrlwYRLW".contains("{next}")
    else => false
  }
}

// Keyboards differ in how they encode the same stack, om or apostrophe, which is no fault of a
// scribe.
fn standardized(letters: Str) -> Text {
  unicode.nfd(letters.replace("ༀ", "ཨོཾ")).replace("‘", "'").replace("’", "'").replace("ʼ", "'")
}
