// Has scribes drop stretches of texts that repeat themselves, and sees what an editor would find.
import random
import ../text/syllables { syllables }
import ./helpers { groups_in, lacking, litany_lines, work_of }
import ./place { Verdict }
import ./work { Work, sigla }

// No source has this letter, so a syllable that has it is one scribe's own slip.
const own_slip = "ÿ"

type Source = prose | litany | litany_thrice | long_formula | mantra

fn Source.pieces(self) -> List<Text> {
  var rng = random.new(1)
  text = match self {
    :prose => List.filled_by(2500, _ => "s{rng.below(40)} ").join("")
    :litany => litany_lines().join("")
    :litany_thrice => litany_lines()[..40].join("").repeat(3)
    :long_formula => {
      formula = List.filled_by(120, _ => "s{rng.below(40)} ").join("")
      List.filled_by(20, term => "{formula}term{term} ").join("")
    }
    :mantra => "start {"oM ma Ni pad+me hU~M ".repeat(400)}end "
  }

  syllables(text).map(syllable => syllable.text)
}

// A scribe gets these syllables wrong, and no other scribe does. None is right beside the stretch,
// where it would hide just how far that goes.
fn with_own_slips(
  take pieces: List<Text>,
  scribe: Int,
  from: Int,
  to: Int,
  seed: Int,
) -> List<Text> {
  var rng = random.stream(seed, scribe)
  for _ in 0..seed % 3 * 5 {
    at = rng.below(pieces.size / 12) * 12 + 3 * scribe + 2
    if not (from - 2 <= at < to + 2) { pieces[at] = "{own_slip.repeat(2)}{scribe} " }
  }

  pieces
}

// Chooses one copy's reading everywhere but at its own slips.
fn judged(copies: [Text], whole: Int) -> Work {
  var work = work_of(copies)
  for index, place in copy work.places {
    printed = place.text_of(whole)
    if place.readings.has("") or not printed.contains(own_slip) {
      work.decide(index, Verdict { printed })
    }
  }

  work
}

// The only group is of these copies, which are a family by one slip.
fn expect_one_family(work: Work, members: [Int]) {
  expect groups_in(work, has_places: false) == ["{sigla(work.witnesses, members)}: 1 slip"]
}

// Two of three copies lack the same drawn stretch. One may have lost a few syllables near its
// start.
fn expect_one_slip(source: Source, seed: Int, whole: Int, torn: Int? = none) {
  pieces = source.pieces()
  var rng = random.new(seed)
  from = rng.between(300, pieces.size - 100)
  to = rng.between(from + 1, pieces.size - 10)
  copies = List.filled_by(3, scribe => {
    // In a bare mantra, two slips of the whole copy's are better read as a second omission.
    is_careful = source == :mantra and scribe == whole
    var written = if is_careful {
      copy pieces
    } else {
      with_own_slips(pieces, scribe, from, to, seed)
    }

    if torn == scribe { written[40..44].fill("[...] ") }
    if scribe == whole { written.join("") } else { lacking(written, from, to) }
  })

  expect_one_family(judged(copies, whole), [0, 1, 2].filter(it => it != whole))
}

test "an omission is one slip, however long, in any text, among other slips and in any order" {
  set_time_limit(5m)
  expect_one_slip(each(Source.all), each(0..9), each(0..=2))
}

test "an omission is one slip, though a copy has a loss elsewhere" {
  set_time_limit(5m)
  expect_one_slip(
    each(Source.prose, :litany, :long_formula),
    each(24..27),
    each(0..=2),
    torn: each(0..=2),
  )
}

test "a slip a few syllables from a long omission isn't matched to a repeat inside it" {
  set_time_limit(5m)
  lines = litany_lines()
  (from, to) = (syllables(lines[..33].join("")).size, syllables(lines[..55].join("")).size)
  var whole = Source.litany.pieces()
  whole[each(from - 9, from - 6, from - 3, to + 4, to + 7)] = "{own_slip.repeat(2)} "
  short = lacking(lines, 33, 55)
  (copies, at, members) =
    each(([whole.join(""), short, short], 0, [1, 2]), ([short, short, whole.join("")], 2, [0, 1]))
  expect_one_family(judged(copies, at), members)
}

test "each run of lines that's dropped from a litany is one place, with just those lines" {
  set_time_limit(5m)
  var rng = random.new(each(0..30))
  lines = litany_lines()
  (first, second) = (rng.below(40), rng.between(50, 90))
  kept = lines[..first]
    + lines[rng.between(first + 1, 48)..second]
    + lines[rng.between(second + 1, 100)..]
  places = work_of([lines.join(""), kept.join("")]).places
  expect places.map(place => place.text_of(1).text()) == ["", ""]
}

// ## Different omissions

const orders: List<List<Int>> = [[0, 1, 2], [0, 2, 1], [1, 0, 2], [1, 2, 0], [2, 0, 1], [2, 1, 0]]

// The first of the three is whole, and the others each lack a stretch of it. A fourth copy is added
// that's the same as the second.
fn expect_no_kin(copies: [Text], order: [Int]) {
  if copies[1] == copies[2] { return }
  (whole, twin) = (order.find(0) else panic("no whole copy"), order.find(1) else panic("no twin"))
  added = order.map(it => copies[it])
  work = judged(added, whole)
  expect groups_in(work) == []
  expect_one_family(judged(added + [copies[1]], whole), [twin, 3])

  // No note gives a copy a variant that it doesn't have.
  for place in work.places {
    printed = place.text_of(whole)
    expect place.surviving()
      .all(it => it == "" or it == printed or "{it}{printed}".contains(own_slip))
  }
}

fn each_lacking(pieces: [Text]) -> List<Text> {
  var found = List<Text>()
  for from in 0..pieces.size {
    for to in from + 1..=pieces.size { found.push_unique(lacking(pieces, from, to)) }
  }

  found
}

type Sound = ka | kha | ga
type Line = List<Sound> where it.size <= 7

test "copies that each just lack a different stretch of any line share no slip" (line: Line) {
  set_time_limit(5m)
  pieces = line.map(sound => "{sound.name} ")
  lacks = each_lacking(pieces)
  for i, one in lacks {
    for other in lacks[..i] {
      for order in orders { expect_no_kin([pieces.join(""), one, other], order) }
    }
  }
}

test "nor do copies that lack different lines of a litany, though one adds a colophon" {
  set_time_limit(5m)
  var rng = random.new(each(0..12))
  lines = litany_lines()[..40].list()
  copies = List.filled_by(3, scribe => {
    from = rng.between(1, 30)
    to = if scribe == 0 { from } else { rng.between(from + 1, from + 10) }
    lacking(lines, from, to) + if scribe == 2 { "{own_slip.repeat(2)} ".repeat(40) } else { "" }
  })

  expect_no_kin(copies, each(orders))
}
