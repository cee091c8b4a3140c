import ./helpers {
  Act, Piece, edited, following, joining, judged_by_a, leaving_out, transcripts, work_of,
}
import ./place { Verdict }
import ./work { Witness }

const texts: List<Text> = ["ka z kha z ga z nga", "ki z kha z gi z ngi"]

fn printed_after(changed: [Text]) -> List<Text?> {
  work = revised(following(work_of(texts), 1), transcripts(changed))
  work.places.map(place => place.verdict?.printed)
}

test "a new copy reopens only the places where it says something new" {
  expect printed_after(texts + ["ki z khu z gu z nga"]) == ["ki ", none, none, "ngi"]
}

test "correcting a copy keeps the verdicts after the correction" {
  expect printed_after([texts[0], "ka z y y kha z gi z ngi"]) == [none, "gi ", "ngi"]
  expect printed_after([texts[0], "ka z kha z gi z ngi"]) == ["gi ", "ngi"]
}

test "a verdict goes if no copy has its reading any more" {
  work = following(work_of(texts + ["ku z kha z ga z ngi"]), 2)
  expect revised(work, transcripts(texts)).places.map(place => place.verdict?.printed)
    == [none, "ga ", "ngi"]
}

test "a join lasts as long as its verdict, among the readings that are left" {
  copies: List<Text> = ["a yod z", "a med z", "a myed z", "a mad z"]
  work = joining(joining(judged_by_a(copies), 2, 1), 3, 1)
  expect revised(work, transcripts(copies + ["a myed z"])).places[0].are_joined("med ", "myed ")
  expect revised(work, transcripts(copies + ["a yin z"])).places[0].verdict is none

  var left = transcripts(copies)
  _ = left.remove(1)
  expect revised(work, left).places[0].are_joined("myed ", "mad ")
  _ = left.remove(1)
  expect revised(work, left).places[0].with_separated("mad ") is none
}

test "a verdict doesn't stray to another place with the same readings" {
  var work = work_of(["ka z ka z ka", "ki z ka z ki"])
  work.decide(1, work.places[1].as_spelling("ki"))
  work.decide(0, work.places[0].as_spelling("ka "))
  found = revised(work, transcripts(["ka z ka z ka", "ka z ki z ki"]))
  expect found.places.map(place => place.verdict?.printed) == [none, "ki"]
}

test "a remark stays when its place is reopened or cut differently" {
  var work = work_of(["a ka kha ga z nga", "a z ngi"])
  work.annotate(0, "A lost line.")
  work.annotate(1, "Unclear.")
  found = revised(work, transcripts(["a ka kha ga z nga", "a z ngi", "a ka khi ga z ngu"]))
  expect found.places.map(place => place.remark) == ["A lost line.", "", "", "Unclear."]
}

fn remarks_after(earlier: [Text], index: Int, later: [Text]) -> List<(Text, Text)> {
  var work = work_of(earlier)
  work.annotate(index, "Here")
  places = revised(work, transcripts(later)).places.filter(place => not place.remark.is_empty())
  places.map(place => (place.text_of(1), place.remark))
}

test "a remark doesn't stray along a passage that the first copy omits" {
  copies: List<Text> = ["a z", "a b c d e f g h z", "a b x d e f y h z"]
  expect remarks_after(copies, 3, [copies[0], copies[1], "a b x d e f g h z"])
    == [("d e f g h ", "Here")]
}

test "a remark doesn't stray to the place next door" {
  copies: List<Text> = ["a b c d z", "a x c d z", "a b y w z"]
  expect remarks_after(copies, 1, copies + ["a b c v z"]) == [("c ", "Here")]
  expect remarks_after(copies, 1, copies[..2]).is_empty()
}

type Fate = kept | changed | dropped

// Each word is numbered, and a remark has the numbers of the words that it's about.
fn numbered(fates: [Fate]) -> Text {
  List
    .filled_by(8, n => {
      match fates.get(n) else Fate.kept {
        :kept => "ka{n} "
        :changed => "ki{n} "
        :dropped => ""
      }
    })
    .join("")
}

fn numbers_in(text: Str) -> List<Char> { text.char_list().filter(c => c.is_digit()) }

test "a remark is only ever found with some of the words that it's about, or else is counted" (
  copies: List<List<Fate>>,
  last: List<Fate>,
  is_added: Bool,
) {
  earlier =
    copies.first_items(3).map(fates => numbered(fates)) + [numbered([]), numbered([:dropped])]
  var work = work_of(earlier)
  for index, place in copy work.places { work.annotate(index, place.surviving().join("")) }

  later = if is_added { earlier + [numbered(last)] } else { [numbered(last)] + earlier[1..] }
  found = revised(work, transcripts(later))
  kept = found.places.sum(place => Int(place.remark.lines().size))
  expect kept + dropped_remark_count(work, found) == work.places.size
  for place in found.places {
    here = numbers_in(place.surviving().join(""))
    for remark in place.remark.lines() { expect numbers_in(remark).any(n => here.has(n)) }
  }
}

test "collating the same copies again changes nothing" (
  copies: List<List<Piece>>,
  acts: List<Act>,
) {
  work = edited(copies, acts)
  expect revised(work, transcripts_of(work)) == work
}

test "two copies with the same text don't cost a verdict" {
  work = following(work_of(["། ", "", "ཁ་ga ", "\r\nཁ་", "། "]), 1)
  expect revised(work, transcripts_of(work)) == work
}

test "each copy keeps its letter and its whole name" {
  var changed = transcripts(texts)
  changed[1].witness = Witness { siglum: "Z", name: " The Stog Palace manuscript, ཀ volume " }
  expect transcripts_of(revised(work_of(texts), changed)) == changed
}

test "no verdict is kept if every copy has changed, since none can be located" {
  expect printed_after(texts.map(text => text + " z")) == [none, none, none]
}

// ## Losses

const cut_short: List<Text> = [
  "ka kha ga nga ca cha ja nya ta tha",
  "ka khi ga nga ca cha ji nya ti tha",
  "ka khi ga ngi ca cha ji nya ti tha",
  "ka khi ga ngi ca",
]

test "marking a loss keeps the verdicts, and unmarking it brings a new wording" {
  marked = transcripts(cut_short[..3] + ["ka khi ga ngi ca [...]"])
  work = revised(judged_by_a(cut_short), marked)
  expect work.places.map(place => place.verdict?.printed) == ["kha ", "nga ", "ja ", "ta "]
  expect revised(work, transcripts(cut_short)).places.map(place => place.verdict?.printed)
    == ["kha ", "nga ", none, none, none, none, none]
}

test "a verdict for an omission goes when that turns out to be a loss" {
  work = following(work_of(["a ka z", "a ki z", "a z"]), 2)
  expect revised(work, transcripts(["a ka z", "a ki z", "a [...] z"])).open_count() == 1
}

test "verdicts inside and after a loss are kept when another copy is corrected" {
  copies: List<Text> = ["a ka b ka c ka d ka", "a ki b ki c ki d ki", "a [...] d ka"]
  var work = judged_by_a(copies)
  work.decide(1, Verdict { printed: "ki " })
  later = revised(work, transcripts([copies[0], "a ka b ki c ki d ki", copies[2]]))
  expect later.places.map(place => place.verdict?.printed) == ["ki ", "ka ", "ka"]
}

test "a copy stays out of the tree until it's removed" {
  work = leaving_out(work_of(cut_short), "D")
  expect revised(work, transcripts(cut_short[..3] + ["ka"])).left_out_positions() == [3]
  expect revised(work, transcripts(cut_short)[1..]).left_out_positions() == [2]
  expect revised(revised(work, transcripts(cut_short[..3])), transcripts(cut_short)).left_out
    .is_empty()
}
