import json
import ./helpers { following, work_of }

const texts: List<Text> = ["ka kha ga nga ca", "ki kha gi nga ci"]

test "the queue goes on to the next open place, and round to those that were skipped" {
  var work = work_of(texts)
  work.decide(1, Verdict { printed: "gi " })
  expect work.open_count() == 2
  expect work.next_open(0) == 2
  expect work.next_open(2) == 0
  expect following(work, 0).next_open(0) is none
  expect work_of([]).next_open(0) is none
}

test "saved work reads back, unless it prints what no copy says" {
  work = following(work_of(texts), 1)
  saved = json.encode(work)
  expect json.try_decode<Work>(saved) == work
  expect json.try_decode<Work>(saved.replace(`"printed":"gi "`, `"printed":"go "`)) is none
}

test "saved work isn't read if two copies share a letter, or agree at a place" {
  saved = json.encode(work_of(texts))
  expect json.try_decode<Work>(saved) is not none
  for (was, becomes) in [(`"B"`, `"A"`), (`"B"`, `"b"`), (`"gi "`, `"ga "`)] {
    expect json.try_decode<Work>(saved.replace(was, becomes)) is none
  }
}

test "following a copy's punctuation leaves open the places where it's lost" {
  var work = work_of(["ka/ kha ga/ nga", "ka kha ga nga", "ka\nkha [...]"])
  work.follow_punctuation_of(2)
  expect work.places.map(place => place.verdict?.printed) == ["ka\n", none]
}

test "saved work with losses reads back, unless a copy is lost outside its loss" {
  work = work_of(["ka kha ga nga", "ka kha gi nga", "ki kha [...] nga"])
  saved = json.encode(work)
  expect json.decode_saved<Work>(saved) == work
  for (was, becomes) in [(`"gi ",null`, `"gi ",""`), (`"ka ","ka ","ki "`, `null,"ka ","ki "`)] {
    expect saved.contains(was) and json.try_decode<Work>(saved.replace(was, becomes)) is none
  }
}
