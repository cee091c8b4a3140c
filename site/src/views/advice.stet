// Puts what the family tree says about a reading into words. It never recommends one.
import ../rules/evidence { agreeing_with }
import ../rules/gaps { Hearing }
import ../rules/stemma { Stemma, family_name }
import ../rules/testimony { Testimony }
import ../rules/work { Witness, Work, sigla, sigla_are }

pub fn advice(stemma: Stemma, work: Work, index: Int, reading: Str) -> Text? {
  place = try work.places.get(index)
  standing = place.standing(reading)
  if place.is_only_punctuation() or standing == :printed { return none }
  if standing == :spelling { return "A spelling is no evidence of kinship." }

  words = kinship(stemma, work, index, reading)
  if stemma.left_out.is_empty() {
    words
  } else {
    "{words} {who_is_left_out(stemma, work.witnesses)}"
  }
}

pub fn who_is_left_out(stemma: Stemma, witnesses: [Witness]) -> Text {
  "{sigla_are(witnesses, stemma.left_out)} left out of the tree."
}

fn kinship(stemma: Stemma, work: Work, index: Int, reading: Str) -> Text {
  (place, testimony) = (work.places[index], Testimony(work))

  // The copies that omit something here may not all lack the same stretch.
  var parties = List<List<Int>>()
  for holder in place.holders(reading) {
    if not testimony.is_in_tree(holder) or parties.any(holders => holders.has(holder)) { continue }
    parties.push(agreeing_with(Hearing(testimony, index), holder))
  }

  if parties.is_empty() { return "No copy in the tree has it." }
  lost = testimony.lost_at(place)
  findings = parties.map(holders => {
    if holders.size > 1 and not lost.is_empty() {
      beside_a_loss(stemma, work.witnesses, holders, lost)
    } else if place.verdict is none {
      forecast(stemma, work.witnesses, holders)
    } else {
      outcome(stemma, work.witnesses, holders)
    }
  })

  if findings is [finding] { return finding }
  if parties.all(holders => holders.size == 1) {
    return "These copies lack different stretches, which is no evidence of kinship."
  }

  var words = "These copies lack different stretches."
  for i, holders in parties {
    words.add(" {sigla(work.witnesses, holders)}: {findings[i]}")
  }

  words
}

fn forecast(stemma: Stemma, witnesses: [Witness], holders: [Int]) -> Text {
  match stemma.advice(holders) {
    :alone => "Only in {witnesses[holders[0]].name}."
    :family(family) => {
      "Just family {family_name(family)}. One slip in their source would explain it, so they speak with one voice."
    }
    :crosses(family) => {
      "Cuts across family {family_name(family)}. If it's a slip, it was made twice or borrowed."
    }
    :unrelated => "No family is made of just these copies. Rejecting it would suggest one."
  }
}

fn beside_a_loss(stemma: Stemma, witnesses: [Witness], holders: [Int], lost: [Int]) -> Text {
  finding = match stemma.advice(holders, lost: lost) {
    :family(family) => {
      members = sigla(witnesses, stemma.families[family].group.members)
      "Just family {family_name(family)} ({members}), as far as it survives here."
    }
    :crosses(family) => "Cuts across family {family_name(family)}."
    else => "No family is made of just these copies."
  }

  "{finding} As {sigla_are(witnesses, lost)} lost, a slip here is listed apart, and counts for no family."
}

fn outcome(stemma: Stemma, witnesses: [Witness], holders: [Int]) -> Text {
  match stemma.advice(holders) {
    :alone => "One copy's own slip is no evidence of kinship."
    :family(family) => {
      "Evidence that {sigla(witnesses, holders)} descend from one source, {family_name(family)}."
    }
    else => "It would join {sigla(witnesses, holders)}, but other evidence contradicts that."
  }
}
