fn differences(texts: [Text]) -> List<List<Text>> {
  collate(texts).places.map(place => place.surviving())
}

test "copies that agree have no places" {
  expect collate(["ka kha", "ka kha"]) == Collation { ending: "ka kha" }
  expect collate(["ka kha"]) == Collation { ending: "ka kha" }
  expect collate([]) == Collation {}
}

test "a place has what comes before it, and each copy's reading" {
  expect collate(["གཟུགས་སྟོང་པའོ།", "གཟུགས་སྟོན་པའོ།"])
    == Collation { places: [Place("གཟུགས་", ["སྟོང་", "སྟོན་"])], ending: "པའོ།" }
}

test "a dropped phrase is one place" {
  expect differences(["mig med/ rna ba med/ sna med/", "mig med/ sna med/"])
    == [["rna ba med/ ", ""]]
}

test "neighboring differences are two places if they split the copies differently" {
  expect differences(["ka kha ga nga", "ka khi ga nga", "ka kha gi nga"])
    == [["kha ", "khi ", "kha "], ["ga ", "ga ", "gi "]]
}

test "a shad that comes early goes with the syllables that were dropped" {
  expect differences(["ma yin no/ de", "ma yin/ de"]) == [["yin no/ ", "yin/ "]]
}

test "syllables that changed places are one place" {
  expect differences(["de 'du shes dang tshor ba de", "de tshor ba dang 'du shes de"]).size == 1
  expect differences(["de yang ka kha ga de", "de ka kha ga yang de"])
    == [["yang ka kha ga ", "ka kha ga yang "]]
}

test "a line break is a place of its own, which is only punctuation" {
  places = collate(["ka kha ga", "ka\nkhi ga"]).places
  expect places.map(place => place.is_only_punctuation()) == [true, false]
}

type Piece = ka | kha | ga | tsheg | shad | newline

fn typed(pieces: [Piece]) -> Text {
  pieces.map(piece => ["ཀ", "ཁ་", "ga ", "་", "། ", "\r\n"][Int(piece)].text()).join("")
}

test "any copies can be collated, and read back" (copies: List<List<Piece>>) {
  texts = copies.map(pieces => typed(pieces))
  collation = collate(texts)
  for witness, text in texts {
    body = collation.places.map(place => place.before + place.text_of(witness)).join("")
    expect body + collation.ending == text
  }
}
