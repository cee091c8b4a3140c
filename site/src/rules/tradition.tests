// Has make-believe scribes copy a long text from one another, and sees what an editor would find.
import random
import ./edition { edition_of }
import ./edition_file
import ./helpers { work_of }
import ./place { Verdict }
import ./resuming { resume }
import ./stemma { stemma_of }

fn syllable(number: Int) -> Text {
  letters = "ཀཁགངཅཉཏདནཔབམཚཞཡརལཤ".char_list()
  "{letters[number % 18]}{["", "\u{0f72}", "\u{0f74}", "\u{0f7a}", "\u{0f7c}"][number / 18 % 5]}{["", "ང", "ས"][number / 90]}་"
}

// About one syllable in fifty is changed, dropped or doubled.
fn copied(source: [Text], seed: u64) -> List<Text> {
  var rng = random.new(seed), written = List<Text>()
  for original in source {
    match rng.below(150) {
      0 => written.push(syllable(rng.below(270)))
      1 => {}
      2 => written.extend([original, original])
      else => written.push(original)
    }
  }

  written
}

test "the true tree of a long text is found, and its copies come back from the file" {
  set_time_limit(2m)
  var rng = random.new(1)
  source = List.filled_by(5000, _ => syllable(rng.below(270)))
  parent = copied(source, 2)
  (left, right) = (copied(parent, 3), copied(parent, 4))
  copies = [
    source,
    copied(left, 5),
    copied(right, 6),
    copied(source, 7),
    copied(left, 8),
    copied(right, 9),
  ]
  texts = copies.map(syllables => syllables.join(""))

  var work = work_of(texts)
  for index in 0..work.places.size {
    work.decide(index, Verdict { printed: work.places[index].text_of(0) })
  }

  families = stemma_of(work.places).families.map(kin => (kin.group.members, kin.slips))
  expect families == [([1, 4], 68), ([2, 5], 91), ([1, 2, 4, 5], 93)]

  reopened = edition_of(resume(edition_file.read(edition_file.write(edition_of(work)))))
  for witness, text in texts { expect reopened.rebuild(witness) == text }
}
