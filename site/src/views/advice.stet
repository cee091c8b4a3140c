// Puts what the family tree says about a reading into words. It never recommends one.
import ../rules/evidence { agreeing_in_words }
import ../rules/place { Place }
import ../rules/stemma { Stemma, family_name }
import ../rules/work { Witness, sigla }

pub fn advice(stemma: Stemma, witnesses: [Witness], place: Place, reading: Str) -> Text? {
  if place.is_only_punctuation() { return none }
  holders = agreeing_in_words(place, reading)
  match place.standing(reading) {
    :undecided => forecast(stemma, witnesses, holders)
    :rejected => outcome(stemma, witnesses, holders)
    :spelling => "A spelling is no evidence of kinship."
    :printed => none
  }
}

fn forecast(stemma: Stemma, witnesses: [Witness], holders: [Int]) -> Text {
  match stemma.advice(holders) {
    :alone => "Only in {witnesses[holders[0]].name}."
    :family(family) => {
      "Just family {family_name(family)}. One slip in their source would explain it, so they speak with one voice."
    }
    :crosses(family) => {
      "Cuts across family {family_name(family)}. If it's a slip, it was made twice or borrowed."
    }
    :unrelated => "No family is made of just these copies. Rejecting it would suggest one."
  }
}

fn outcome(stemma: Stemma, witnesses: [Witness], holders: [Int]) -> Text {
  match stemma.advice(holders) {
    :alone => "One copy's own slip is no evidence of kinship."
    :family(family) => {
      "Evidence that {sigla(witnesses, holders)} descend from one source, {family_name(family)}."
    }
    else => "It would join {sigla(witnesses, holders)}, but other evidence contradicts that."
  }
}
