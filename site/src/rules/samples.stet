// Texts to practice on. The scriptures are real, but the copies and their slips are made up.
import ./work { Transcript, Witness, Work }

pub table Sample | title: Str {
  heart_sutra    | "The Heart Sūtra"
  dhammapada     | "The Dhammapada, in English"
}

// The copies whose sigla are given have `becomes` where their source had `was`. A slip with a gloss
// starts a new place, and the gloss lets someone who has no Tibetan weigh the readings there.
data Slip { sigla: Str, was: Str, becomes: Str, gloss: Str = "" }

const heart_sutra = """
  འདི་སྐད་བདག་གིས་ཐོས་པ་དུས་གཅིག་ན། བཅོམ་ལྡན་འདས་རྒྱལ་པོའི་ཁབ་བྱ་རྒོད་ཕུང་པོའི་རི་ལ་དགེ་སློང་གི་དགེ་འདུན་ཆེན་པོ་དང་། བྱང་ཆུབ་སེམས་དཔའི་དགེ་འདུན་ཆེན་པོ་དང་ཐབས་ཅིག་ཏུ་བཞུགས་ཏེ།
  གཟུགས་སྟོང་པའོ། །སྟོང་པ་ཉིད་གཟུགས་སོ། །གཟུགས་ལས་སྟོང་པ་ཉིད་གཞན་མ་ཡིན། སྟོང་པ་ཉིད་ལས་ཀྱང་གཟུགས་གཞན་མ་ཡིན་ནོ། །དེ་བཞིན་དུ་ཚོར་བ་དང་། འདུ་ཤེས་དང་། འདུ་བྱེད་དང་། རྣམ་པར་ཤེས་པ་རྣམས་སྟོང་པའོ། །
  ཤཱ་རིའི་བུ་དེ་ལྟ་བས་ན་ཆོས་ཐམས་ཅད་སྟོང་པ་ཉིད་དེ། མཚན་ཉིད་མེད་པ། མ་སྐྱེས་པ། མ་འགགས་པ། དྲི་མ་མེད་པ། དྲི་མ་དང་བྲལ་བ་མེད་པ། བྲི་བ་མེད་པ། གང་བ་མེད་པའོ། །
  མིག་མེད། རྣ་བ་མེད། སྣ་མེད། ལྕེ་མེད། ལུས་མེད། ཡིད་མེད་དོ། །
  """

const heart_sutra_copies = [
  "Old woodblock print",
  "Gold on indigo",
  "The abbot's copy",
  "Hermitage copy",
  "Pilgrim's pocket copy",
  "Nunnery copy",
]

const heart_sutra_slips = [
  Slip {
    sigla: "CD",
    was: "ཐོས་",
    becomes: "ཐོབ་",
    gloss: "“Thus have I heard” (thos), or “thus have I obtained” (thob).",
  },
  Slip {
    sigla: "BE",
    was: "གཅིག་ན",
    becomes: "ཅིག་ན",
    gloss: "“At one time”. Both gcig and cig are written for “one”.",
  },
  Slip {
    sigla: "CDEF",
    was: "རྒོད་",
    becomes: "དགོད་",
    gloss: "With rgod the mountain is Vulture Peak. Its sound-alike dgod makes it “laughing bird peak”.",
  },
  Slip {
    sigla: "EF",
    was: "སེམས་དཔའི",
    becomes: "སེམས་པའི",
    gloss: "A bodhisattva is a hero (dpa'i) of awakening. With pa'i he only thinks about it.",
  },
  Slip {
    sigla: "CD",
    was: "གཟུགས་སྟོང་",
    becomes: "གཟུགས་སྟོན་",
    gloss: "“Form is empty” (stong), or “form teaches” (ston).",
  },
  Slip {
    sigla: "B",
    was: "ལས་ཀྱང་",
    becomes: "ལས་",
    gloss: "“Nor is form other than emptiness”. The word kyang means “nor”, or “also”.",
  },
  Slip {
    sigla: "EF",
    was: "འདུ་བྱེད་དང་། ",
    becomes: "",
    gloss: "Without 'du byed, “formations”, only four of the five aggregates are named.",
  },
  Slip {
    sigla: "AD",
    was: "ཐམས་ཅད",
    becomes: "ཐཾས་ཅད",
    gloss: "“All things”. In thaMs the m of thams is written as a small ring, to save room.",
  },
  Slip {
    sigla: "CDEF",
    was: "མ་སྐྱེས",
    becomes: "སྐྱེས",
    gloss: "All things are “unborn”, with ma, or “born”, without it. Next they're called “unceasing”.",
  },
  Slip {
    sigla: "BD",
    was: "བྲི་བ",
    becomes: "དྲི་བ",
    gloss: "“No decrease” (bri), or “no question” (dri). Any scribe might repeat dri from just before.",
  },
  Slip {
    sigla: "BF",
    was: "མིག་",
    becomes: "མྱིག་",
    gloss: "“No eye” (mig), which old books spell myig. But ming means “name”.",
  },
  Slip { sigla: "CD", was: "མིག་", becomes: "མིང་" },
  Slip {
    sigla: "EF",
    was: "ལྕེ་",
    becomes: "ཅེ་",
    gloss: "“No tongue” (lce). Its sound-alike ce is only a particle.",
  },
]

// From Max Müller's translation of 1881.
const dhammapada = """
  All that we are is the result of what we have thought: it is founded on our thoughts, it is made up of our thoughts. If a man speaks or acts with an evil thought, pain follows him, as the wheel follows the foot of the ox that draws the carriage.
  For hatred does not cease by hatred at any time: hatred ceases by love, this is an old rule.
  As rain breaks through an ill-thatched house, passion will break through an unreflecting mind.
  As the bee collects nectar and departs without injuring the flower, or its colour or scent, so let a sage dwell in his village.
  """

const dhammapada_copies = [
  "Library copy",
  "Schoolroom copy",
  "Traveler's copy",
  "Merchant's copy",
  "Widow's copy",
]

const dhammapada_slips = [
  Slip { sigla: "BCD", was: "have thought", becomes: "have bought" },
  Slip { sigla: "CD", was: "pain", becomes: "rain" },
  Slip { sigla: "AE", was: "the ox", becomes: "the fox" },
  Slip { sigla: "BCD", was: "does not cease", becomes: "does cease" },
  Slip { sigla: "C", was: "an old rule", becomes: "an odd rule" },
  Slip { sigla: "AE", was: "house", becomes: "horse" },
  Slip { sigla: "CD", was: " and departs", becomes: "" },
  Slip { sigla: "BE", was: "colour", becomes: "color" },
  Slip { sigla: "BCD", was: "a sage", becomes: "a page" },
]

pub fn is_untouched_sample(work: Work) -> Bool {
  work.decided_count() == 0 and Sample.all.any(it => it.title == work.title and it.work() == work)
}

pub fn Sample.work(self) -> Work {
  claim result.is_all_open()

  match self {
    :heart_sutra => copied_out(@title, heart_sutra, heart_sutra_copies, heart_sutra_slips)
    :dhammapada => copied_out(@title, dhammapada, dhammapada_copies, dhammapada_slips)
  }
}

fn copied_out(title: Str, source: Str, names: [Str], slips: [Slip]) -> Work {
  claim result.is_all_open()

  var transcripts = List<Transcript>()
  for i, name in names {
    siglum = "{Char(u8(65 + i))}"
    var text = source.text()
    for slip in slips {
      if slip.sigla.contains(siglum) { text = text.replace_first(slip.was, slip.becomes) }
    }

    transcripts.push(Transcript { witness: Witness { siglum, name }, text })
  }

  var work = Work(title, transcripts)
  for index, slip in slips.filter(slip => not slip.gloss.is_empty()) {
    work.annotate(index, slip.gloss)
  }

  work
}
