// Has make-believe scribes copy a long text from one another, and sees what an editor would find.
import random
import ../text/syllables { syllables }
import ./copy_changes { NewCopy, corrected, with_added }
import ./edition { edition_of }
import ./edition_file
import ./helpers { following, judged_by_a, leaving_out, work_of }
import ./place { Verdict }
import ./resuming { resume }
import ./stemma { Stemma, stemma_of }
import ./testimony { Testimony }
import ./work { Work }

fn syllable(number: Int) -> Text {
  letters = "ཀཁགངཅཉཏདནཔབམཚཞཡརལཤ".char_list()
  "{letters[number % 18]}{["", "\u{0f72}", "\u{0f74}", "\u{0f7a}", "\u{0f7c}"][number / 18 % 5]}{["", "ང", "ས"][number / 90]}་"
}

// About one syllable in fifty is changed, dropped or doubled.
fn copied(source: [Text], seed: u64) -> List<Text> {
  var rng = random.new(seed), written = List<Text>()
  for original in source {
    match rng.below(150) {
      0 => written.push(syllable(rng.below(270)))
      1 => {}
      2 => written.extend([original, original])
      else => written.push(original)
    }
  }

  written
}

test "the true tree of a long text is found, and its copies come back from the file" {
  set_time_limit(2m)
  var rng = random.new(1)
  source = List.filled_by(5000, _ => syllable(rng.below(270)))
  parent = copied(source, 2)
  (left, right) = (copied(parent, 3), copied(parent, 4))
  copies = [
    source,
    copied(left, 5),
    copied(right, 6),
    copied(source, 7),
    copied(left, 8),
    copied(right, 9),
  ]
  texts = copies.map(syllables => syllables.join(""))

  var work = work_of(texts)
  for index in 0..work.places.size {
    work.decide(index, Verdict { printed: work.places[index].text_of(0) })
  }

  families = stemma_of(Testimony(work)).families.map(kin => (kin.group.members, kin.slips))
  expect families == [([1, 4], 68), ([2, 5], 93), ([1, 2, 4, 5], 95)]

  reopened = edition_of(resume(edition_file.read(edition_file.write(edition_of(work)))))
  for witness, text in texts { expect reopened.rebuild(witness) == text }
}

// ## Losses

// A is the source, B and D have one parent, and C and E another.
fn five_copies(size: Int, seed: u64) -> List<Text> {
  var rng = random.new(seed)
  source = List.filled_by(size, _ => syllable(rng.below(270)))
  (left, right) = (copied(source, seed + 1), copied(source, seed + 2))
  [source, copied(left, 5), copied(right, 6), copied(left, 8), copied(right, 9)].map(
    it => it.join("")
  )
}

// About 300 syllables of one copy, from some shared text before this place to some after.
fn fragment_of(work: Work, witness: Int, from: Int) -> Text {
  var text = ""
  for place in work.places[from..] {
    if text.is_empty() and place.before.is_empty() { continue }
    text.add(place.before)
    if not place.before.is_empty() and syllables(text).size >= 300 { break }
    text.add(place.text_of(witness))
  }

  "[...]{text}[...]"
}

// The readings of the five whole copies, and the verdict, at each place.
fn questions(work: Work, first: Int) -> List<(List<Text?>, Verdict?)> {
  work.places.map(place => (place.readings[first..first + 5].list(), place.verdict))
}

test "a fragment of a long text changes no place or verdict, nor the tree once it's left out" {
  set_time_limit(5m)
  texts = five_copies(30_000, 1)
  open = work_of(texts)
  five = following(open, 0)
  fragment = fragment_of(five, 3, five.places.size / 2)
  six = with_added(five, [NewCopy { name: "Fragment", text: fragment }])
  expect questions(six, 0) == questions(five, 0)
  expect stemma_of(Testimony(leaving_out(six, "F")))
    == Stemma { ..stemma_of(Testimony(five)), left_out: [5] }

  first = work_of([fragment] + texts)
  expect questions(first, 1) == questions(open, 0)
  expect first.places.all(
    place => place.readings[0] is none or place.readings[0] == place.readings[4]
  )
}

test "a fragment has its source's reading at each place, wherever it begins" {
  set_time_limit(5m)
  texts = five_copies(1200, u64(each(1..=3)))
  five = work_of(texts)
  for from in 0..five.places.size / 2 by 2 {
    witness = from % 5
    six = work_of(texts + [fragment_of(five, witness, from)])
    expect questions(six, 0) == questions(five, 0)
    expect six.places.all(it => it.readings[5] is none or it.readings[5] == it.readings[witness])
  }
}

fn without_last_leaves(text: Str, kept: Int) -> Text {
  syllables(text)[..kept].map(it => it.text).join("") + "[...]"
}

test "two copies that have lost their last leaves make no family, and cost none" {
  set_time_limit(2m)
  var texts = five_copies(4000, 1)
  for witness in [1, 2] { texts[witness] = without_last_leaves(texts[witness], 2500) }
  stemma = stemma_of(Testimony(judged_by_a(texts)))
  expect stemma.families.map(kin => kin.group.members).sorted() == [[1, 3], [2, 4]]
}

test "marking a copy's lost leaves keeps every verdict before them" {
  set_time_limit(2m)
  texts = five_copies(3000, 2)
  work = judged_by_a(texts)
  witness = each(0..5)
  fair = NewCopy { name: "Torn", text: without_last_leaves(texts[witness], 2000) }
  later = corrected(work, work.witnesses[witness].siglum, fair) else panic("it has that copy")
  whole = later.places.count(place => not place.readings.has(none))
  expect whole > 100 and questions(later, 0)[..whole] == questions(work, 0)[..whole]
}
