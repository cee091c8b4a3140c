fn differences(texts: [Text]) -> List<List<Text>> {
  collate(texts).places.map(place => place.surviving())
}

test "copies that agree have no places" {
  expect collate(["ka kha", "ka kha"]) == Collation { ending: "ka kha" }
  expect collate(["ka kha"]) == Collation { ending: "ka kha" }
  expect collate([]) == Collation {}
}

test "a place has what comes before it, and each copy's reading" {
  expect collate(["གཟུགས་སྟོང་པའོ།", "གཟུགས་སྟོན་པའོ།"])
    == Collation { places: [Place("གཟུགས་", ["སྟོང་", "སྟོན་"])], ending: "པའོ།" }
}

test "a dropped phrase is one place" {
  expect differences(["mig med/ rna ba med/ sna med/", "mig med/ sna med/"])
    == [["rna ba med/ ", ""]]
}

test "neighboring differences are two places if they split the copies differently" {
  expect differences(["ka kha ga nga", "ka khi ga nga", "ka kha gi nga"])
    == [["kha ", "khi ", "kha "], ["ga ", "ga ", "gi "]]
}

test "a shad that comes early goes with the syllables that were dropped" {
  expect differences(["ma yin no/ de", "ma yin/ de"]) == [["yin no/ ", "yin/ "]]
}

test "syllables that changed places are one place" {
  expect differences(["de 'du shes dang tshor ba de", "de tshor ba dang 'du shes de"]).size == 1
  expect differences(["de yang ka kha ga de", "de ka kha ga yang de"])
    == [["yang ka kha ga ", "ka kha ga yang "]]
}

test "a line break is a place of its own, which is only punctuation" {
  places = collate(["ka kha ga", "ka\nkhi ga"]).places
  expect places.map(place => place.is_only_punctuation()) == [true, false]
}

type Keystroke = ka | kha | ga | tsheg | shad | newline

fn keyed_in(keys: [Keystroke]) -> Text {
  keys.map(it => ["ཀ", "ཁ་", "ga ", "་", "། ", "\r\n"][Int(it)].text()).join("")
}

test "any copies can be collated, and read back" (copies: List<List<Keystroke>>) {
  texts = copies.map(keys => keyed_in(keys))
  collation = collate(texts)
  for witness, text in texts {
    body = collation.places.map(place => place.before + place.text_of(witness)).join("")
    expect body + collation.ending == text
  }
}

// ## Losses

const whole = "ka kha ga nga ca cha ja nya ta tha"

fn readings_in(texts: [Text]) -> List<List<Text?>> { collate(texts).places.map(it => it.readings) }

// The text of copies that differ nowhere, with a bracket at each end of each loss.
fn agreed(texts: [Text]) -> Text {
  collation = collate(texts)
  expect collation.places.is_empty()
  var text = ""
  for edge in collation.breaks {
    siglum = Char(u8(65 + edge.witness))
    text.add(edge.before + if edge.mark is none { "{siglum}>" } else { "<{siglum}" })
  }

  text + collation.ending
}

test "copies are compared only where they survive" {
  expect readings_in([
    whole,
    "ka khi ga nga ca cha ji nya ti tha",
    "ka khi ga ngi ca cha ji nya ti tha",
    "ka khi ga ngi ca [...]",
  ])
    == [
      ["kha ", "khi ", "khi ", "khi "],
      ["nga ", "nga ", "ngi ", "ngi "],
      ["ja ", "ji ", "ji ", none],
      ["ta ", "ti ", "ti ", none],
    ]
}

test "the one copy that survives is printed, and where none does there's one mark" {
  (first, second) = ("ka kha [...] tha", "ka kha […] tha")
  expect agreed([whole, first, second]) == "ka kha <B<Cga nga ca cha ja nya ta B>C>tha"
  expect agreed([first, second]) == "ka kha <A<B[...] A>B>tha"
  expect agreed(["[…]"]) == "<A[…]A>"
  expect readings_in([whole, "ka kha tha", "ka kha tha"]) == [["ga nga ca cha ja nya ta ", "", ""]]
}

test "two fragments make a whole, or else have a mark between them" {
  expect agreed(["[...] ca cha ja nya ta tha", "ka kha ga nga ca cha [...]"])
    == "<Aka kha ga nga A>ca cha <Bja nya ta thaB>"
  expect agreed(["[...]ཅ་ཆ་ཇ་ཉ་ཏ་ཐ", "ཀ་ཁ་ག་ང་ཅ་ཆ་[...]"]) == "<Aཀ་ཁ་ག་ང་A>ཅ་ཆ་<Bཇ་ཉ་ཏ་ཐB>"
  expect agreed(["[...] ca cha", "ka kha [...]"]) == "<Aka kha <B[...] A>ca chaB>"
}

test "a copy is lost for all that's between its syllables, which may be nothing" {
  expect agreed(["ka pa kha ga pa nga", "ka pa [...] nga", "ka [...] pa nga"])
    == "ka <Cpa <Bkha ga C>pa B>nga"
  expect agreed(["ka kha", "[...] ka [...]/ kha"]) == "<BB>ka <BB>kha"
  expect agreed(["༄༅། །ཀ་ཁ", "[...]ཁ", "༄༅། །[...]ཁ"]) == "<B༄༅། །<Cཀ་B>C>ཁ"

  slipped = collate(["ka kha ga nga ca", "ka khi [...] ca"])
  expect slipped.places == [Place("ka ", ["kha ", "khi "])]
  expect slipped.breaks.map(edge => edge.before) == ["", "ga nga "]
}

test "a place is cut where a loss begins or ends" {
  expect readings_in([whole, "ka kha ga [...] cha ja nya ta tha", "ka kha nya ta tha"])
    == [["ga ", "ga ", ""], ["nga ca ", none, ""], ["cha ja ", "cha ja ", ""]]
  expect readings_in(["ka kha [...] ga nga", "ka nga"]) == [["kha ", ""], ["ga ", ""]]
}

// A copy keeps each syllable of a line or loses it, and marks each loss.
test "copies that only have losses differ nowhere, whatever their order" (
  copies: List<List<Bool>>,
  whole_at: Size,
) {
  line = whole.words().list()
  var texts = copies.first_items(5).map(is_lost => {
    List
      .filled_by(line.size, at => if is_lost.get(at) == true { "[...] " } else { "{line[at]} " })
      .join("")
  })

  texts.insert(whole_at % (texts.size + 1), "{whole} ")
  collation = collate(texts)
  expect collation.places.is_empty()
  expect collation.breaks.map(edge => edge.before).join("") + collation.ending == "{whole} "
}
