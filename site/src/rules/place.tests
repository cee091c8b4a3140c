const readings: List<Text?> = ["med ", "myed ", "yod ", "med\n", "myed "]

fn standings_under(verdict: Verdict?) -> List<Standing> {
  place = Place { before: "", readings, verdict }
  place.distinct_readings().map(reading => place.standing(reading))
}

test "readings are listed in the order of the copies, and not by their numbers" {
  place = Place { before: "", readings }
  expect place.distinct_readings() == ["med ", "myed ", "yod ", "med\n"]
  expect place.holders("myed ") == [1, 4]
  expect not place.is_only_punctuation()
}

test "nothing is rejected until there's a verdict" {
  expect standings_under(none).all(standing => standing == :undecided)
}

test "choosing a reading rejects the others, but not another punctuation of it" {
  expect standings_under(Verdict { printed: "med " }) == [:printed, :rejected, :rejected, :spelling]
}

test "one reading can be mere spelling while another is rejected" {
  expect standings_under(Verdict { printed: "med ", spellings: ["myed"] })
    == [:printed, :spelling, :rejected, :spelling]
}

test "calling a place mere spelling rejects nothing" {
  verdict = Place { before: "", readings }.as_spelling("myed ")
  expect standings_under(verdict) == [:spelling, :printed, :spelling, :spelling]
}

test "a verdict for a reading that no copy has is ignored" {
  var place = Place("", readings)
  place.decide(Verdict { printed: "yod " })
  place.decide(Verdict { printed: "yin " })
  expect place.verdict == Verdict { printed: "yod " }
  place.decide(none)
  expect place.verdict is none
}

test "a copy that's lost has no reading to choose, reject or join" {
  var place = Place("", [none, "yod ", "med ", none, "myed "])
  expect place.distinct_readings() == ["yod ", "med ", "myed "] and place.lost() == [0, 3]
  expect place.holders("").is_empty()
  place.decide(Verdict { printed: "" })
  expect place.verdict is none
  place.decide(Verdict { printed: "yod " })
  place.decide(place.with_joined("myed ", "med "))
  expect place.joined_with("myed ") == 2 and place.joined_with("med ") is none
}

test "a loss is no wording, so the others may differ only in punctuation" {
  place = Place("", ["ka ", none, "ka/ "])
  expect place.is_only_punctuation() and not place.as_spelling("ka ").spellings.has("")
  expect not do_differ(["ka ", none, "ka "]) and not do_differ([none, none])
}
