// Writes Tibetan script in Wylie's letters, for those who read them better and for devices that
// have no Tibetan font. It's only ever shown, and nothing is compared or saved in this form.
import unicode
import ./syllables { is_tibetan }

// The consonants from U+0F40 on. Their subjoined forms are in the same order from U+0F90.
const consonants: List<Text> = [
  "k", "kh", "g", "g+h", "ng", "c", "ch", "j", "", "ny", "T", "Th", "D", "D+h", "N",
  "t", "th", "d", "d+h", "n", "p", "ph", "b", "b+h", "m", "ts", "tsh", "dz", "dz+h", "w",
  "zh", "z", "'", "y", "r", "l", "sh", "Sh", "s", "h", "a", "k+Sh", "R", "Y", "R",
]

const suffixes: List<Str> = ["g", "ng", "d", "n", "b", "m", "'", "r", "l", "s"]

// Each prefix, with each root that it may come before.
const prefix_list = """
  g.c g.ny g.t g.d g.n g.ts g.zh g.z g.y g.sh g.s
  d.k d.g d.ng d.p d.b d.m d.ky d.gy d.py d.by d.my d.kr d.gr d.pr d.br
  b.k b.g b.c b.t b.d b.ts b.zh b.z b.sh b.s b.ky b.gy b.kr b.gr b.sr b.kl b.zl b.rl b.sl
  b.rk b.rg b.rng b.rj b.rny b.rt b.rd b.rn b.rts b.rdz b.rky b.rgy b.lt b.ld
  b.sk b.sg b.sng b.sny b.st b.sd b.sn b.sts b.sky b.sgy b.skr b.sgr
  m.kh m.g m.ng m.ch m.j m.ny m.th m.d m.n m.tsh m.dz m.khy m.gy m.khr m.gr
  '.kh '.g '.ch '.j '.th '.d '.ph '.b '.tsh '.dz '.khy '.gy '.phy '.by '.khr '.gr '.dr '.phr '.br
  """

const prefixed_roots: List<Text> = prefix_list.words().list().map(it => it.text())

// The letters that have an r below them in Tibetan words.
const over_r: List<Str> = ["k", "kh", "g", "t", "th", "d", "n", "p", "ph", "b", "m", "sh", "s", "h"]

// Letters written one above another, with their vowel and any mark that closes them.
data Stack { letters: List<Text>, vowel: Text = "", closing: Text = "" }

// Anything that isn't Tibetan is left as it is.
pub fn to_wylie(text: Str) -> Text {
  var written = "", stacks = List<Stack>()
  for c in text.chars {
    if is_tibetan(c) and add_letter(edit stacks, c) { continue }
    written.add(syllable(stacks.take()))
    written.add(sign(c) else "{c}")
  }

  written + syllable(stacks)
}

// Returns false if the character can't be part of the syllable.
fn add_letter(edit stacks: List<Stack>, c: Char) -> Bool {
  if c is '\u{f40}'..='\u{f6a}' {
    stacks.push(Stack { letters: [consonants[Int(c) - 0xf40]] })
    return true
  }

  edit stack = stacks.last() else return false
  if c is '\u{f90}'..='\u{fbc}' {
    stack.letters.push(consonants[Int(c) - 0xf90])
  } else if vowel(c) is some(sound) {
    stack.vowel = if stack.vowel == "A" { unicode.upper(sound) } else { stack.vowel + sound }
  } else {
    stack.closing.add(closing(c) else return false)
  }

  true
}

fn syllable(stacks: [Stack]) -> Text {
  root = root_of(stacks)
  var written = ""
  for i, stack in stacks {
    is_prefix = i == 0 and root == 1
    if is_prefix or (i > root and is_suffix(stacks[i..])) {
      written.add(stack.letters[0])

      // Otherwise "g.yag" would read as one stack.
      if is_prefix and stacks[1].letters[0] == "y" { written.add(".") }
    } else {
      // This letter is written only by its vowel, which would seem to be the last stack's.
      if i > 0 and stack.letters == ["a"] { written.add(".") }
      written.add(stack.sounded())
    }
  }

  written
}

// The script leaves the vowel a unwritten, so the stack that carries it has to be worked out.
// That's the second if the first is a prefix, and otherwise the first.
fn root_of(stacks: [Stack]) -> Int {
  [first, second, ..] = stacks else return 0
  if not first.is_prefix_to(second) or not stacks[2..].all(it => it.can_follow_root()) { return 0 }
  if second.letters.size > 1 or not second.vowel.is_empty() { return 1 }
  match stacks.size {
    2 => 0
    3 if stacks[2].is_bare(["s"]) and second.is_bare(["g", "ng", "b", "m"]) => {
      if "{first.letters[0]}{second.letters[0]}" is "dg" | "db" | "dm" | "'g" | "'b" {
        1
      } else {
        0
      }
    }
    else => 1
  }
}

// A w below the root makes no difference.
fn Stack.is_prefix_to(self, root: Stack) -> Bool {
  @is_bare(["g", "d", "b", "m", "'"])
    and root.is_native()
    and prefixed_roots.has("{@letters[0]}.{root.letters.join("").trim_suffix("w")}")
}

// It's a suffix, or a particle that's joined on, as in "mtha'i" or the contraction "gsungso".
fn Stack.can_follow_root(self) -> Bool {
  @letters is [letter] and suffixes.has(letter) and (@vowel is "" | "o" or letter == "'")
}

// Whether the first of these stacks closes the syllable, and so has no vowel.
fn is_suffix(rest: [Stack]) -> Bool {
  rest[0].is_bare(suffixes) and (rest.size == 1 or (rest.size == 2 and rest[1].is_bare(["s", "d"])))
}

fn Stack.is_bare(self, choices: [Str]) -> Bool {
  @letters.size == 1 and @vowel.is_empty() and @closing.is_empty() and choices.has(@letters[0])
}

fn Stack.sounded(self) -> Text {
  body = if @letters == ["a"] {
    ""
  } else {
    @letters.join(if @is_native() { "" } else { "+" })
  }

  sound = if @vowel.is_empty() { "a" } else { @vowel }
  "{body}{sound}{@closing}"
}

// A native stack is one letter, perhaps with r, l or s above it and y, r, l or w below. Others
// spell Sanskrit, as do those that would read as another letter, such as n over y, or as a vowel.
fn Stack.is_native(self) -> Bool {
  if @letters.has("a") { return false }
  for i in 1..@letters.size {
    if consonants.has(@letters[i - 1] + @letters[i]) { return false }
    if @letters[i] == "r" and not over_r.has(@letters[i - 1]) { return false }
  }

  top = if @letters.size > 1 and @letters[0] is "r" | "l" | "s" { 2 } else { 1 }
  @letters[top..].all(letter => letter is "y" | "r" | "l" | "w")
}

table vowel(c: Char) -> Str? {
  '\u{f71}' => "A"
  '\u{f72}' => "i"
  '\u{f73}' => "I"
  '\u{f74}' => "u"
  '\u{f75}' => "U"
  '\u{f7a}' => "e"
  '\u{f7b}' => "ai"
  '\u{f7c}' => "o"
  '\u{f7d}' => "au"
  '\u{f80}' => "-i"
  '\u{f81}' => "-I"
  else      => none
}

table closing(c: Char) -> Str? {
  '\u{f39}' => "^"
  '\u{f7e}' => "M"
  '\u{f7f}' => "H"
  '\u{f82}' => "~M`"
  '\u{f83}' => "~M"
  '\u{f84}' => "?"
  else      => none
}

fn sign(c: Char) -> Text? {
  match c {
    '༠'..='༩' => "{Int(c) - 0xf20}"
    'ༀ' => "oM"
    '༄' => "@"
    '༅' => "#"
    '༈' => "!"
    '་' => " "
    '༌' => "*"
    '།' => "/"
    '༎' => "//"
    '༏' => ";"
    '༑' => "|"
    '༔' => ":"
    '༼' => "("
    '༽' => ")"
    else => none
  }
}
