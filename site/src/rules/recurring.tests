import ./copy_changes { NewCopy, with_added, without }
import ./helpers { leaving_out, work_of }
import ./place { Verdict }

// Each copy has one of these forms at each place. The places are too far apart for two of them to
// be taken for one change of order.
fn work_with(places: [List<Text>]) -> Work {
  work_of(List.filled_by(places[0].size, witness => {
    var text = ""
    for i, forms in places { text.add("a{i} b c d e f g{i} {forms[witness]}") }

    text + "z"
  }))
}

fn spelled(take work: Work, index: Int, printed: Str) -> Work {
  work.decide(index, work.places[index].as_spelling(printed))
  work
}

fn printed_after(take work: Work, index: Int) -> List<Text?> {
  take_offer(edit work, index)
  work.places.map(place => place.verdict?.printed)
}

test "the places that are alike get the verdicts that they'd get by hand, before or after" {
  open = work_with([["myed/ ", "med/ "], ["med ", "myed "], ["yod ", "yin "], ["med\n", "myed "]])
  var work = spelled(open, 1, "med ")
  by_hand = spelled(spelled(work, 0, "med/ "), 3, "med\n")
  expect offer_at(work, 1) == Offer { spellings: ["med", "myed"], count: 2 }
  take_offer(edit work, 1)
  expect work == by_hand and offer_at(work, 1) is none
}

test "a place that lacks the printed wording stays open, and isn't counted" {
  work = work_with([
    ["thams ", "thaMs ", "tham "],
    ["tham ", "thaMs ", "tham "],
    ["tham ", "tham ", "thams "],
  ])

  expect offer_at(spelled(work, 0, "thams "), 0)
    == Offer { spellings: ["thams", "thaMs", "tham"], count: 1 }
  expect printed_after(spelled(work, 0, "thams "), 0) == ["thams ", none, "thams "]
  expect printed_after(spelled(work, 0, "tham "), 0) == ["tham ", "tham ", "tham "]
}

test "a place where only the punctuation differs isn't alike" {
  work = spelled(work_with([["med ", "myed "], ["med/ ", "med "], ["myed ", "myed/ "]]), 0, "med ")
  expect work.places.size == 3 and offer_at(work, 0) is none
}

test "of two punctuations, neither the printed copy's is taken, nor the first, nor the commonest" {
  work = work_with([
    ["myed ", "med/ ", "med ", "myed "],
    ["med// ", "med ", "myed ", "med "],
    ["myed ", "med ", "med/ ", "med "],
  ])

  expect printed_after(spelled(work, 0, "med "), 0) == ["med ", none, none]
  expect printed_after(spelled(work, 0, "med/ "), 0) == ["med/ ", none, none]
}

test "there's no offer if a spelling is an omission, even one that an early shad leaves a word" {
  forms: List<Text> = each(["pa ", ""], ["pa yin/ ", "pa/ "])
  work = spelled(work_with([forms, forms]), 0, forms[each(0, 1)])
  expect work.places.size == 2 and offer_at(work, 0) is none
}

test "an omission that's rejected doesn't stop the offer, but a place that has one isn't alike" {
  var work = work_with([["med ", "myed ", ""], ["med ", "myed ", ""], ["med ", "myed ", "med "]])
  work.decide(0, Verdict { printed: "med ", spellings: ["myed"] })
  expect printed_after(work, 0) == ["med ", none, "med "]
}

test "a wording that has gone from the place is no longer one of its spellings" {
  three =
    work_with([["med ", "myed ", "mad "], ["med ", "mad ", "mad "], ["med ", "myed ", "med "]])
  expect offer_at(spelled(three, 0, "med "), 0)?.count == 2
  expect offer_at(without(spelled(three, 0, "med "), "C"), 0)
    == Offer { spellings: ["med", "myed"], count: 1 }
}

test "a copy that's left out of the tree still has its wording" {
  work =
    work_with([["med ", "myed ", "med "], ["med ", "myed ", "yod "], ["med ", "med ", "myed "]])
  expect printed_after(leaving_out(spelled(work, 0, "med "), "C"), 0) == ["med ", none, "med "]
}

test "a place that appears later starts open" {
  var work = spelled(work_of(["med a med b med", "myed a myed b med"]), 0, "med ")
  take_offer(edit work, 0)
  later = with_added(work, [NewCopy { name: "Third", text: "med a med b myed" }])
  expect later.places.map(place => place.state().name) == ["spelling", "spelling", "open"]
  expect offer_at(later, 0)?.count == 1
}
