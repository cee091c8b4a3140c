test "stacks, prefixes and suffixes" {
  expect to_wylie("བསྒྲུབས་བཅོམ་ལྡན་འདས་རྒྱལ་པོའི་ཁབ") == "bsgrubs bcom ldan 'das rgyal po'i khab"
  expect to_wylie("ལྷ་གྲྭ་ཨོ་རྒྱན་མྱེད") == "lha grwa o rgyan myed"
}

test "the unwritten vowel goes on the root letter" {
  expect to_wylie("དང་བདག་ཐམས་གངས་འགགས་བར་གཞན") == "dang bdag thams gangs 'gags bar gzhan"
  expect to_wylie("དགས་དམས་བགས་མངས་གནས་གསལད") == "dgas dmas bags mangs gnas gsald"
}

test "particles that are joined on" {
  expect to_wylie("པའི་བའི་དཔའི་མཁའ་པའོ་བའམ་དགའོ") == "pa'i ba'i dpa'i mkha' pa'o ba'am dga'o"
}

test "a prefixed g is told from a g with y below it" { expect to_wylie("གཡག་གྱག") == "g.yag gyag" }

test "a letter that's written below another is told from one that only looks so in Wylie" {
  expect to_wylie("ཤཱུ་ནྱ་ཏཱ་ཤཱུ་ཉ་ཏཱ") == "shU n+ya tA shU nya tA"
  expect to_wylie("བྲི་བརི་བློ་བལོ") == "bri b.ri blo b.lo"
}

test "Sanskrit" {
  expect to_wylie("ཨོཾ་མ་ཎི་པདྨེ་ཧཱུྃ") == "oM ma Ni pad+me hU~M"
  expect to_wylie("ཏདྱ་ཐཱ་བོ་དྷི་སྭཱ་ཧཱ") == "tadya thA bo d+hi swA hA"
}

test "a Sanskrit word keeps the vowel of its first letter, and a Tibetan word gets none" {
  expect to_wylie("ཨོཾ་མཎི་པདྨེ་ཧཱུྃ་བཛྲ་མཧཱ་མཎྜལ་མནྟྲ") == "oM maNi pad+me hU~M badz+ra mahA maN+Dal man+t+ra"
  expect to_wylie("བསྒྲུབས་མཁྱེན་གཡག་དགའ་བདག་འགྲོ") == "bsgrubs mkhyen g.yag dga' bdag 'gro"
}

test "signs are written too, and other text is left alone" {
  expect to_wylie("༄༅། །ཀ་༡༢ folio 3b") == "@#/ /ka 12 folio 3b"
}

type Code = u8

test "any run of Tibetan characters can be written" (codes: List<Code>) {
  _ = to_wylie(Text.from_chars(codes.filter_map(code => Char.of(0xf00 + Int(code)))))
}

test "no two syllables of a stack and a letter before or after it are written alike" {
  set_time_limit(2m)
  letters = "ཀཁགངཅཆཇཉཊཋཌཎཏཐདནཔཕབམཙཚཛཝཞཟའཡརལཤཥསཧཨ".char_list()
  below = [""] + letters.map(c => "{Char(u32(Int(c) + 0x50))}")
  stacks = letters.flat_map(top => below.map(rest => "{top}{rest}"))
  var seen = Map<Text, Text>()
  for stack in stacks.flat_map(it => [it, "{it}\u{f72}", "{it}\u{f7b}"]) {
    for syllable in [stack] + "གདབམའསཨ".char_list().flat_map(c => ["{c}{stack}", "{stack}{c}"]) {
      expect seen.get_or_insert(to_wylie(syllable), syllable) == syllable
    }
  }
}
