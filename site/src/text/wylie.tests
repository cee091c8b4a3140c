test "stacks, prefixes and suffixes" {
  expect to_wylie("བསྒྲུབས་བཅོམ་ལྡན་འདས་རྒྱལ་པོའི་ཁབ") == "bsgrubs bcom ldan 'das rgyal po'i khab"
  expect to_wylie("ལྷ་གྲྭ་ཨོ་རྒྱན་མྱེད") == "lha grwa o rgyan myed"
}

test "the unwritten vowel goes on the root letter" {
  expect to_wylie("དང་བདག་ཐམས་གངས་འགགས་བར་གཞན") == "dang bdag thams gangs 'gags bar gzhan"
  expect to_wylie("དགས་དམས་བགས་མངས་གནས་གསལད") == "dgas dmas bags mangs gnas gsald"
}

test "particles that are joined on" {
  expect to_wylie("པའི་བའི་དཔའི་མཁའ་པའོ་བའམ་དགའོ") == "pa'i ba'i dpa'i mkha' pa'o ba'am dga'o"
}

test "a prefixed g is told from a g with y below it" { expect to_wylie("གཡག་གྱག") == "g.yag gyag" }

test "a letter that's written below another is told from one that only looks so in Wylie" {
  expect to_wylie("ཤཱུ་ནྱ་ཏཱ་ཤཱུ་ཉ་ཏཱ") == "shU n+ya tA shU nya tA"
  expect to_wylie("བྲི་བརི་བློ་བལོ") == "bri bari blo balo"
}

test "Sanskrit" {
  expect to_wylie("ཨོཾ་མ་ཎི་པདྨེ་ཧཱུྃ") == "oM ma Ni pad+me hU~M"
  expect to_wylie("ཏདྱ་ཐཱ་བོ་དྷི་སྭཱ་ཧཱ") == "tadya thA bo d+hi swA hA"
}

test "a Sanskrit word keeps the vowel of its first letter, and a Tibetan word gets none" {
  expect to_wylie("ཨོཾ་མཎི་པདྨེ་ཧཱུྃ་བཛྲ་མཧཱ་མཎྜལ་མནྟྲ") == "oM maNi pad+me hU~M badz+ra mahA maN+Dal man+t+ra"
  expect to_wylie("བསྒྲུབས་མཁྱེན་གཡག་དགའ་བདག་འགྲོ") == "bsgrubs mkhyen g.yag dga' bdag 'gro"
}

test "signs are written too, and other text is left alone" {
  expect to_wylie("༄༅། །ཀ་༡༢ folio 3b") == "@#/ /ka 12 folio 3b"
}

type Code = u8

test "any run of Tibetan characters can be written" (codes: List<Code>) {
  _ = to_wylie(Text.from_chars(codes.filter_map(code => Char.of(0xf00 + Int(code)))))
}

test "no two syllables of a stack and a letter before or after it are written alike" {
  set_time_limit(2m)
  letters = "ཀཁགངཅཆཇཉཊཋཌཎཏཐདནཔཕབམཙཚཛཝཞཟའཡརལཤཥསཧཨ".char_list()
  below = [""] + letters.map(c => "{Char(u32(Int(c) + 0x50))}")
  stacks = letters.flat_map(top => below.map(rest => "{top}{rest}"))
  var seen = Map<Text, Text>()
  for stack in stacks.flat_map(it => [it, "{it}\u{f72}", "{it}\u{f7b}"]) {
    for syllable in [stack] + "གདབམའསཨ".char_list().flat_map(c => ["{c}{stack}", "{stack}{c}"]) {
      expect seen.get_or_insert(to_wylie(syllable), syllable) == syllable
    }
  }
}

// Each way in which a Tibetan word can begin with a prefix, as the grammars list them.
const prefixed = "གཅ གཉ གཏ གད གན གཙ གཞ གཟ གཡ གཤ གས "
  + "དཀ དག དང དཔ དབ དམ དཀྱ དགྱ དཔྱ དབྱ དམྱ དཀྲ དགྲ དཔྲ དབྲ "
  + "བཀ བག བཅ བཏ བད བཙ བཞ བཟ བཤ བས བཀྱ བགྱ བཀྲ བགྲ བསྲ བཀླ བཟླ བརླ བསླ "
  + "བརྐ བརྒ བརྔ བརྗ བརྙ བརྟ བརྡ བརྣ བརྩ བརྫ བལྟ བལྡ བསྐ བསྒ བསྔ བསྙ བསྟ བསྡ བསྣ བསྩ "
  + "བརྐྱ བརྒྱ བསྐྱ བསྒྱ བསྐྲ བསྒྲ "
  + "མཁ མག མང མཆ མཇ མཉ མཐ མད མན མཚ མཛ མཁྱ མགྱ མཁྲ མགྲ "
  + "འཁ འག འཆ འཇ འཐ འད འཕ འབ འཚ འཛ འཁྱ འགྱ འཕྱ འབྱ འཁྲ འགྲ འདྲ འཕྲ འབྲ"

test "a letter loses its vowel before just the stacks that Tibetan lets it be a prefix to" {
  set_time_limit(2m)
  letters = "ཀཁགངཅཆཇཉཊཋཌཎཏཐདནཔཕབམཙཚཛཞཟའཡརལཤཥསཧཨ".char_list()
  below = [""] + letters.map(c => "{Char(u32(Int(c) + 0x50))}")
  allowed = Set.of(prefixed.words().list())
  first = each("ག", "ད", "བ", "མ", "འ")
  for stack in letters.flat_map(top => below.map(rest => "{top}{rest}")) {
    for root in [stack, "{stack}\u{fb1}", "{stack}\u{fb2}"] {
      for ending in ["\u{f72}", "\u{f7c}གས", "འི"] {
        has_vowel = to_wylie("{first}{root}{ending}").starts_with(to_wylie(first))
        expect has_vowel != allowed.has("{first}{root}")
      }
    }
  }
}

test "nor is a letter a prefix if the word goes on as no Tibetan syllable does" {
  expect to_wylie("མནསི་དམརུ་བསནྟ་བསུདྷཱ") == "manasi damaru basan+ta basud+hA"
  expect to_wylie("མཐའི་དགའོ་དཔའམ་མཐེའུ་བསྩལད་གཙྭོ") == "mtha'i dga'o dpa'am mthe'u bstsald gtswo"
}
