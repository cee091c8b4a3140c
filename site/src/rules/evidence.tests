import ./helpers { Act, Piece, edited, following, groups_in, joining, judged_by_a, work_of }
import ./place { Standing, Verdict }
import ./work { Work }

const texts: List<Text> = ["ka kha ga", "ka kha ga", "ka khi ga", "ka khi/ ga", "ka khu ga"]

fn groups_after(verdict: Verdict?) -> List<Group> {
  var work = work_of(texts)
  work.decide(0, verdict)
  groups(Testimony(work))
}

test "copies that share a rejected reading are a group, however they punctuate it" {
  expect groups_after(Verdict { printed: "kha " }) == [Group { members: [2, 3], places: [0] }]
  expect groups_after(Verdict { printed: "khu " }).map(group => group.members) == [[0, 1], [2, 3]]
}

test "an open place, a printed reading and a spelling are no evidence" {
  expect groups_after(none).is_empty()
  expect groups_after(Verdict { printed: "kha ", spellings: ["khi"] }).is_empty()
  expect groups_after(Verdict { printed: "khi ", spellings: ["kha"] }).is_empty()
}

test "a shared line break is no evidence, even if it isn't called spelling" {
  expect groups(Testimony(judged_by_a(["ka kha", "ka\nkha", "ka\nkha"]))).is_empty()
}

test "a dropped line is one slip, though another copy differs inside it" {
  expect groups_in(judged_by_a(["a ka kha ga z", "a ka khi ga z", "a z", "a z"]))
    == ["C D: 1 slip at 1 2 3"]
}

test "a dropped line is one slip, though another copy adds or respells a syllable inside it" {
  expect groups_in(judged_by_a(["a ka kha z", "a ka x kha z", "a z", "a z"]))
    == ["C D: 1 slip at 1 3"]

  var work = judged_by_a(["a ka kha ga z", "a ka khya ga z", "a z", "a z"])
  work.decide(1, work.places[1].as_spelling("kha "))
  expect groups_in(work) == ["C D: 1 slip at 1 3"]
}

test "a syllable that has moved is one slip, though another copy breaks its line on the way" {
  moved = "a ka kha ga yang z"
  expect groups_in(judged_by_a(["a yang ka kha ga z", "a yang ka\nkha ga z", moved, moved]))
    == ["C D: 1 slip at 1 3"]
}

test "an omission and an addition are two slips if they're far apart, or aren't of the same syllables" {
  for changed in ["a b c d e f g h ka z", "a b c ki d e f g h z"] {
    expect groups_in(judged_by_a(["a ka b c d e f g h z", changed, changed]))
      == ["B C: 2 slips at 1 2"]
  }
}

test "an open place doesn't split one slip in two, and a right reading does" {
  slipped = "ka khi gi ngi ca"
  var work = judged_by_a(["ka kha ga nga ca", slipped, slipped, "ka kha gu nga ca"])
  for (verdict, count) in [(none, "1 slip"), (some(Verdict { printed: "gi " }), "2 slips")] {
    work.decide(1, verdict)
    expect groups_in(work) == ["B C: {count} at 1 3"]
  }
}

test "a syllable that has moved across six others at most is one slip" {
  others: List<Text> = ["ka ", "kha ", "ga ", "nga ", "ca ", "cha ", "ja ", "nya "]
  crossed = each(3..=7)
  early = "om yang {others.join("")}"
  late = "om {others[..crossed].join("")}yang {others[crossed..].join("")}"
  (source, moved) = each((early, late), (late, early))
  third = source.replace(" ga ", each(" gi ", " ga "))
  expect groups_in(judged_by_a([source, moved, moved, third]), has_places: false)
    == [if crossed <= 6 { "B C: 1 slip" } else { "B C: 2 slips" }]
}

test "a dropped passage is one slip, whether its copy comes first or last" {
  (whole, gappy, short) = ("a b c d e f g z", "a c e g z", "a z")
  expect groups_in(judged_by_a([whole, short, gappy])).is_empty()
  expect groups_in(judged_by_a([whole, gappy, short])).is_empty()
  expect groups_in(judged_by_a([whole, short, short, gappy])) == ["B C: 1 slip at 1 2 3 4 5 6"]
  expect groups_in(judged_by_a([whole, gappy, short, short])) == ["C D: 1 slip at 1 2 3 4 5 6"]
}

test "separate slips are counted separately, even where another copy has dropped the passage" {
  expect groups_in(judged_by_a(["a ka kha ga z", "a ki kha gi z", "a ki kha gi z", "a z"]))
    == ["B C: 2 slips at 1 3"]
  expect groups_in(judged_by_a(["a ka kha ga z", "a ki kha gi z", "a ki kha gi z"]))
    == ["B C: 2 slips at 1 2"]
}

type Touch = kept | respelled | added_to | line_broken

test "one slip weighs one, whatever a third copy has there and whatever is called spelling" {
  slipped = each("a z", "a kha ga nga ka z", "a nga ka kha ga z")
  var third = "a ka "
  for syllable in ["kha", "ga"] {
    third.add(match each(Touch.all) {
      :kept => "{syllable} "
      :respelled => "{syllable}s "
      :added_to => "x {syllable} "
      :line_broken => "{syllable}\n"
    })
  }

  var copies: List<Text> = ["a ka kha ga nga z", slipped, slipped]
  at = each(1..=3)
  copies.insert(at, third + "nga z")
  var work = judged_by_a(copies)
  if each(false, true) {
    for index, place in copy work.places {
      if wording(place.text_of(at)) != wording(place.text_of(0)) {
        work.decide(index, place.as_spelling(place.text_of(0)))
      }
    }
  }

  pair = [1, 2, 3].filter(witness => witness != at)
  group =
    groups(Testimony(work)).first_where(it => it.members == pair) else panic("they share a slip")
  expect group.slip_count(Testimony(work)) == 1
}

test "each shared rejection is found once" (copies: List<List<Piece>>, acts: List<Act>) {
  work = edited(copies, acts)
  testimony = Testimony(work)
  found = groups(testimony)
  for index, place in work.places {
    hearing = Hearing(testimony, index)
    for a in 0..place.readings.size {
      for b in 0..a {
        (first, second) = (place.text_of(a), place.text_of(b))
        is_shared = not place.lost().has(a)
          and not place.lost().has(b)
          and place.standing(first) == :rejected
          and (wording(first) == wording(second) or place.are_joined(first, second))
          and (not place.is_omission(first) or hearing.gap(a) == hearing.gap(b))
        count = found.sum(group => {
          if group.members.has(a) and group.members.has(b) {
            group.places.count(it => it == index)
          } else {
            0
          }
        })

        expect count == (if is_shared { 1 } else { 0 })
      }
    }
  }
}

// What a scribe wrote is a row of sounds. A typist chooses how to encode each, and what follows it.
type Sound = ka | gha | hum | om
type Pause = tsheg | unbroken_tsheg | shad | double_shad | terma_mark | newline | hidden_break

data Written { sound: Sound, is_in_parts: Bool, pause: Pause }

table Sound.encoded(self, is_in_parts: Bool) -> Str {
  :ka  | _     => "ཀ"
  :gha | false => "\u{f43}"
  :gha | true  => "\u{f42}\u{fb7}"
  :hum | false => "ཧ\u{f75}\u{f83}"
  :hum | true  => "ཧ\u{f71}\u{f74}\u{f83}"
  :om  | false => "ༀ"
  :om  | true  => "ཨོཾ"
}

table Pause.text(self) -> Str {
  :tsheg          => "\u{f0b}"
  :unbroken_tsheg => "\u{f0c}"
  :shad           => "\u{f0c}། །"
  :double_shad    => "\u{f0e} "
  :terma_mark     => "\u{f14} "
  :newline        => "\u{f0b}\r\n"
  :hidden_break   => "\u{f0b}\u{200b}"
}

test "two copies that share only a typist's habits are never kin" (written: List<Written>) {
  plain = written.map(it => "{it.sound.encoded(false)}་").join("")
  habitual = written.map(it => "{it.sound.encoded(it.is_in_parts)}{it.pause.text()}").join("")
  work = work_of([plain, habitual, "༄༅། །" + plain, habitual])
  expect work.places.all(place => place.is_only_punctuation())
  for witness in 0..4 {
    expect groups(Testimony(following(work, witness))).is_empty()
  }
}

test "a copy that says just what's printed shares no slip with anyone" {
  printed = "ni chos med chos chos chos yin "
  work = work_of([
    printed,
    "chos chos chos yin ",
    "ni ni chos med med chos chos chos yin ",
    "ni chos chos med chos chos sems yin ",
    printed,
  ])
  expect groups(Testimony(following(work, 0))).all(group => not group.members.has(4))
}

test "an a-chung that a word processor has curled isn't taken for one that's been dropped" {
  expect groups_in(judged_by_a(["ka 'di z", "ka ‘di z", "ka di z", "ka di z"]))
    == ["C D: 1 slip at 1"]
}

test "two typists who spell out the sign for om aren't kin" {
  expect groups_in(judged_by_a(["ༀ་མ་ཎི", "ཨོཾ་མ་ཎི", "ཨོཾ་མ་ཎི"])).is_empty()
}

// ## Omissions

type Position = Int where 0 <= it <= 5

// A copy lacks the syllables from one of these positions to the other.
data Omission { one: Position, other: Position, has_early_shad: Bool }

fn Omission.stretch(self) -> (Int, Int) { (min(@one, @other), max(@one, @other)) }

const line: List<Text> = ["ka ", "kha ", "ga ", "nga ", "ca ", "cha "]

fn Omission.text(self) -> Text {
  (first, last) = @stretch()
  start = line[..first].join("")
  (if @has_early_shad { "{start.trim_end()}/ " } else { start }) + line[last + 1..].join("")
}

// The whole line is put among the copies at `at`, and is chosen at every place.
fn work_with(omissions: [Omission], at: Int) -> Work {
  var copies = omissions.map(omission => omission.text())
  copies.insert(at, line.join(""))
  following(work_of(copies), at)
}

fn position_of(omission: Int, whole_at: Int) -> Int {
  if omission < whole_at { omission } else { omission + 1 }
}

fn expect_kin_by_stretch(omissions: [Omission], at: Int) {
  work = work_with(omissions, at)
  testimony = Testimony(work)
  found = groups(testimony).map(group => (group.members, group.slip_count(testimony)))
  var lacking = Map<(Int, Int), List<Int>>()
  for i, omission in omissions {
    lacking.get_or_insert(omission.stretch(), []).push(position_of(i, at))
  }

  expect found.sorted() == lacking.values().filter(it => it.size >= 2).map(it => (it, 1)).sorted()
}

fn each_omission() -> List<Omission> {
  var found = List<Omission>()
  for one in 0..=5 {
    for other in one..=5 {
      for has_early_shad in [false, true] { found.push(Omission { one, other, has_early_shad }) }
    }
  }

  found
}

test "two gaps are one slip just if they're the same stretch, in any order and punctuation" {
  (first, at) = (each(each_omission()), each(0..=2))
  for second in each_omission() { expect_kin_by_stretch([first, second], at) }
}

test "each of two gaps makes its own group, however many copies have it" (
  one: Omission,
  other: Omission,
  copies: List<(Bool, Bool)>,
  at: Position,
) {
  omissions = copies.first_items(6).map(((is_one, has_early_shad)) => {
    Omission { ..if is_one { one } else { other }, has_early_shad }
  })

  expect_kin_by_stretch(omissions, min(at, omissions.size))
}

test "among many gaps, copies are kin just if they lack the same" (
  drawn: List<Omission>,
  position: Position,
) {
  omissions = drawn.first_items(6)
  expect_kin_by_stretch(omissions, min(position, omissions.size))
}

test "a gap that one copy makes longer isn't shared, though what more it lacks is in a worded place" {
  expect groups_in(judged_by_a(["ka kha ga/ nga ca", "ka kha/ ca", "ka kha ga/ ca"])).is_empty()
  expect groups_in(judged_by_a(["ka kha ga/ nga ca", "ka kha/ ca", "ka kha/ nga ca"])).is_empty()
  expect groups_in(judged_by_a(["ka kha ga nga ca", "ka ngi ca", "ka ga nga ca"])).is_empty()
}

test "a shared gap counts, though one of its copies has a slip of its own beside it" {
  whole = "ka kha ga nga ca cha/ ja"
  for (other, place) in [
    ("ka khi ca cha/ ja", 2), ("ka kha ci cha/ ja", 1), ("ka kha\nca cha/ ja", 2),
    ("ka kha ca/ ja", 1),
  ] {
    expect groups_in(judged_by_a([whole, "ka kha ca cha/ ja", other])) == ["B C: 1 slip at {place}"]
  }
}

test "the same wrong words are shared, though only one of the copies has a gap beside them" {
  expect groups_in(judged_by_a(["ka kha ga nga ca", "ka khi ga nga ca", "ka khi ca"]))
    == ["B C: 1 slip at 1"]
}

// ## Joins

fn members_in(work: Work) -> List<List<Int>> { groups(Testimony(work)).map(group => group.members) }

test "joined readings make a group, until one is called mere spelling" {
  var work = judged_by_a(["chos yod pa", "chos med pa", "chos myed pa", "chos yin pa"])
  expect members_in(work).is_empty()
  work = joining(work, 1, 2)
  expect members_in(work) == [[1, 2]]

  for standing in [Standing.spelling, :rejected] {
    work.decide(0, work.places[0].with_spelling_toggled("myed "))
    expect members_in(work).is_empty()
    expect ["med ", "myed "].map(it => work.places[0].standing(it)) == [:rejected, standing]
  }
}

test "an omission can't be joined, even if its shad comes early" {
  for copies in [["a ka z", "a ki z", "a z"], ["a ka kha/ z", "a ka\nkhi/ z", "a ka/ z"]] {
    [place] = judged_by_a(copies.map(it => it.text())).places else panic("one place")
    (slip, omission) = (place.text_of(1), place.text_of(2))
    expect place.can_join(slip) and place.standing(omission) == :rejected
    expect place.with_joined(slip, omission) is none and place.with_joined(omission, slip) is none
  }
}

type Amendment = join(Position, Position) | separate(Position) | toggle(Position) | reopen

// The model gives each form a number, which it shares with those that it's joined to.
test "the groups are the joins that the editor has left standing" (amendments: List<Amendment>) {
  forms: List<Text> = ["med ", "myed ", "mad ", "yin ", "min ", "man "]
  holders = ["yod "] + forms + ["med\n"]
  var work = judged_by_a(holders.map(form => "chos {form}pa"))
  var numbers = List.filled_by(6, form => form), is_rejected = List.filled(6, true)
  for step, amendment in amendments {
    place = copy work.places[0]
    match amendment {
      :join(a, b) => {
        if place.with_joined(forms[a], forms[b]) is some(joined) { work.decide(0, joined) }
        if is_rejected[a] and is_rejected[b] {
          numbers = numbers.map(it => if it == numbers[a] { numbers[b] } else { it })
        }
      }
      :separate(a) => {
        if place.with_separated(forms[a]) is some(parted) { work.decide(0, parted) }
        numbers[a] = 6 + step
      }
      :toggle(a) => {
        work.decide(0, place.with_spelling_toggled(forms[a]))
        (numbers[a], is_rejected[a]) = (6 + step, not is_rejected[a])
      }
      :reopen => {
        work.decide(0, none)
        work = following(work, 0)
        (numbers, is_rejected) = (List.filled_by(6, form => form), List.filled(6, true))
      }
    }

    var joined = Map<Int, List<Int>>()
    for witness in 1..=7 {
      form = (witness - 1) % 6
      if is_rejected[form] { joined.get_or_insert(numbers[form], []).push(witness) }
    }

    expect members_in(work) == joined.values().filter(it => it.size >= 2)
  }
}
