// Cuts a text into syllables, whether it's typed in Tibetan script or in Wylie. A text in another
// alphabet is cut into its words.
import unicode

// `text` is exactly what was typed, with the tsheg, shad or spaces that follow. `letters` is the
// syllable alone, in one standard encoding, and is empty for the marks that open a text.
pub data Syllable { text: Text, letters: Text }

// The visarga ends a syllable without a tsheg.
const visarga: Char = '\u{f7f}'

pub fn syllables(text: Str) -> List<Syllable> {
  chars = text.char_list()
  var found = List<Syllable>(), start = 0
  while start < chars.size {
    middle = end_of_letters(chars, start)
    var end = middle
    while end < chars.size and not is_letter(chars[end]) { end += 1 }
    letters = standardized(Text.from_chars(chars[start..middle]))
    found.push(Syllable { text: Text.from_chars(chars[start..end]), letters })
    start = end
  }

  found
}

// What a text says, without its spacing and punctuation.
pub fn wording(text: Str) -> Text { letters_of(text).join(" ") }

pub fn letters_of(text: Str) -> List<Text> {
  syllables(text).map(syllable => syllable.letters).filter(it => not it.is_empty())
}

pub fn has_letters(text: Str) -> Bool {
  for c in text.chars {
    if is_letter(c) { return true }
  }

  false
}

pub fn is_tibetan(c: Char) -> Bool { c is '\u{f00}'..='\u{fff}' }

pub fn has_tibetan(text: Str) -> Bool { text.char_list().any(is_tibetan) }

fn end_of_letters(chars: [Char], start: Int) -> Int {
  var end = start
  while end < chars.size {
    is_joined = end > start and joins_letters(chars[end]) and end + 1 < chars.size
    if not (is_letter(chars[end]) or (is_joined and is_letter(chars[end + 1]))) { break }
    end += 1
    if chars[end - 1] == visarga { break }
  }

  end
}

// In Wylie an apostrophe is the letter a-chung, and an underscore is a space.
fn is_letter(c: Char) -> Bool {
  c is '\'' | '‘' | '’' or (c != '_' and unicode.is_word_char(c))
}

// Wylie writes these inside a syllable, as in "g.yag" and "pad+ma".
fn joins_letters(c: Char) -> Bool { c is '.' | '+' | '-' | '~' }

// Keyboards differ in how they encode the same stack, om or apostrophe, which is no fault of a
// scribe.
fn standardized(letters: Str) -> Text {
  unicode.nfd(letters.replace("ༀ", "ཨོཾ")).replace("‘", "'").replace("’", "'").replace("ʼ", "'")
}
