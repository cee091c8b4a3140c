import ./place { Place, Verdict }
import ./stemma { stemma_of }
import ./testimony { Testimony }
import ./work { Transcript, Witness, Work, sigla }

// The copies are called A, B, C and so on.
pub fn transcripts(texts: [Text]) -> List<Transcript> {
  List.filled_by(texts.size, i => Transcript {
    witness: Witness { siglum: "{Char(u8(65 + i))}", name: "Copy {i + 1}" },
    text: texts[i],
  })
}

pub fn work_of(texts: [Text]) -> Work { Work("Test", transcripts(texts)) }

// Decides every place in favor of one copy, unless it's lost there.
pub fn following(take work: Work, witness: Int) -> Work {
  for index in 0..work.places.size {
    work.decide(index, Verdict { printed: work.places[index].readings[witness] else continue })
  }

  work
}

// A work of these copies, in which A's reading is chosen wherever it has one.
pub fn judged_by_a(texts: [Text]) -> Work { following(work_of(texts), 0) }

// The awkward things that a copy might hold, few enough that generated copies have some in common.
pub type Piece = ka | kha | wylie | shad | newline | markup | gha | heading | mark | ellipsis

pub fn typed(pieces: [Piece]) -> Text {
  pieces
    .map(
      piece => [
        "ཀ",
        "ཁ་",
        "ga ",
        "། ",
        "\r\n",
        `⟦1|"\⟧`,
        "\u{f43}\u{f0c}",
        "\n\nNOTES\n",
        "[...]",
        "[…] ",
      ][Int(piece)].text()
    )
    .join("")
}

pub type Small = Int where 0 <= it <= 11

pub type Act =
  | choose(place: Small, witness: Small)
  | spell(place: Small, witness: Small)
  | toggle(place: Small, witness: Small)
  | join(place: Small, witness: Small, other: Small)
  | separate(place: Small, witness: Small)
  | remark(place: Small, pieces: List<Piece>)
  | reopen(place: Small)

// Makes a work of up to six copies, and has an editor act on it.
pub fn edited(copies: [List<Piece>], acts: [Act]) -> Work {
  var work = work_of(copies.first_items(6).map(pieces => typed(pieces)))
  if work.places.is_empty() { return work }
  for act in acts {
    (:choose(number, _)
      | :spell(number, _)
      | :toggle(number, _)
      | :join(number, _, _)
      | :separate(number, _)
      | :remark(number, _)
      | :reopen(number)) = act
    index = number % work.places.size
    place = copy work.places[index]
    match act {
      :choose(_, witness) => work.decide(index, Verdict { printed: reading(place, witness) })
      :spell(_, witness) => work.decide(index, place.as_spelling(reading(place, witness)))
      :toggle(_, witness) =>
        work.decide(index, place.with_spelling_toggled(reading(place, witness)) else continue)
      :join(_, witness, other) => {
        joined = place.with_joined(reading(place, witness), reading(place, other))
        work.decide(index, joined else continue)
      }
      :separate(_, witness) =>
        work.decide(index, place.with_separated(reading(place, witness)) else continue)
      :remark(_, pieces) => work.annotate(index, typed(pieces))
      :reopen(_) => work.decide(index, none)
    }
  }

  work
}

fn reading(place: Place, witness: Int) -> Text { place.text_of(witness % place.readings.size) }

// `letters` is as in "D E".
pub fn leaving_out(take work: Work, letters: Str) -> Work {
  for siglum in letters.words() { work.set_left_out(siglum, true) }

  work
}

// Joins the readings of two copies at the first place.
pub fn joining(take work: Work, witness: Int, other: Int) -> Work {
  place = copy work.places[0]
  joined = place.with_joined(place.text_of(witness), place.text_of(other))
  work.decide(0, joined else panic("those readings can't be joined"))
  work
}

// A work in which each of the groups, such as "BC", shares one reading that has been rejected.
pub fn with_slips(copy_count: Int, groups: [Str]) -> Work {
  texts = List.filled_by(copy_count, witness => {
    var text = ""
    for i, group in groups {
      text.add(if group.has(u8(65 + witness)) { "wrong{i} and " } else { "right{i} and " })
    }

    text
  })

  var work = work_of(texts)
  for index in 0..work.places.size { work.decide(index, Verdict { printed: "right{index} " }) }

  work
}

// Sums up each group, as in "C D: 1 slip at 2 3". Places are numbered from 1, as on the page. The
// families come first, and any other group begins with "In doubt: " or "Apart: ".
pub fn groups_in(work: Work, has_places: Bool = true) -> List<Text> {
  stemma = stemma_of(Testimony(work))
  var found = List<Text>()
  for (rank, kins) in [
    ("", stemma.families),
    ("In doubt: ", stemma.doubts),
    ("Apart: ", stemma.apart),
  ] {
    for kin in kins {
      places = if has_places {
        " at {kin.group.places.map(it => "{it + 1}").join(" ")}"
      } else {
        ""
      }

      found.push(
        "{rank}{sigla(work.witnesses, kin.group.members)}: {kin.slips.with_noun("slip", "slips")}{places}"
      )
    }
  }

  found
}

// A hundred lines and 2,550 syllables, which repeat themselves as a scripture does.
pub fn litany_lines() -> List<Text> {
  terms = "gzugs,tshor ba,'du shes,'du byed,rnam par shes pa,mig,rna ba,sna,lce,lus"
  kinds = "rtag pa,mi rtag pa,bde ba,sdug bsngal,bdag,bdag med pa,zhi ba,stong pa,mtshan ma,smon pa"
  var lines = List<Text>()
  for kind in kinds.split(',') {
    for term in terms.split(',') {
      lines.push(
        "rab 'byor {term} {kind} ni byang chub sems dpa' ma yin no// "
          + "de ci'i phyir zhe na/ {term} ni stong pa'i phyir ro//\n"
      )
    }
  }

  lines
}

// The text of these pieces, without those from one position up to the other.
pub fn lacking(pieces: [Text], from: Int, to: Int) -> Text {
  pieces[..from].join("") + pieces[to..].join("")
}
