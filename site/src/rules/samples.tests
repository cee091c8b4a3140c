import ../text/syllables { wording }
import ../text/wylie { to_wylie }

fn differences(sample: Sample) -> List<Text> {
  sample.work().places.map(place => {
    place.distinct_readings().map(reading => to_wylie(wording(reading))).join("|")
  })
}

test "each slip in the Heart Sūtra is found, and has its own gloss" {
  expect differences(:heart_sutra) == [
    "thos|thob", "gcig|cig", "rgod|dgod", "dpa'i|pa'i", "stong|ston", "kyang|",
    "'du byed dang|", "thaMs|thams", "ma|", "bri|dri", "mig|myig|ming", "lce|ce",
  ]

  for place in Sample.heart_sutra.work().places {
    first = to_wylie(wording(place.text_of(0))).first_chars(5).text()
    expect place.remark.contains(first)
  }
}

test "each slip in the Dhammapada is found" {
  expect differences(:dhammapada) == [
    "thought|bought", "pain|rain", "fox|ox", "not|", "old|odd", "horse|house", "and departs|",
    "colour|color", "sage|page",
  ]
}
