// All the forms in which earlier builds saved work or wrote editions, and what opening each does.
// Whatever the form, the copies are the same and nothing is newly rejected. The places stay cut as
// they were until a copy is next saved.
//
// Saved work has versions, and is upgraded as it's read.
// - WorkV1 is from before there were losses. It opens with none, and with no copy left out.
// - PlaceV1 is from when ‘ was punctuation, and ༀ and ʼ had wordings of their own. Each reading
//   that wasn't rejected then is mere spelling, and the place goes on to be opened as a PlaceV2.
// - PlaceV2 is from when a single quotation mark was always a letter, and so was any of . + - ~
//   between two letters. Its spellings and joins are put into today's wordings. If it's from before
//   there were joins, it opens with none.
//
// An edition's file has no version, so an older one is known by notes that no longer add up.
// - A note may reject the very words that are printed or called mere spelling. That reading opens
//   as mere spelling.
// - A place may have joins, and one of those former letters as punctuation. Its joins are then made
//   again in today's wordings, and noted afresh.
import json { Json }
import ../text/syllables { wording }
import ./breaks { Break }
import ./collation { are_in_step }
import ./edition { Edition, Entry, Variant, is_edition_of, records }
import ./place { Place, Verdict, do_differ }
import ./resuming { place_for, readings_in, verdict_in }
import ./work { Witness, Work, is_siglum }

// ## Saved work

pub type WorkV1 {
  pub readonly title: Text,
  pub readonly witnesses: List<Witness>,
  pub readonly places: List<Place>,
  pub readonly ending: Text,
}
  claim are_in_step(@places, [], @witnesses.size)
  claim every place in @places { place.readings.size == @witnesses.size }
  // allow(slow-guard): it stops at the first repeat, and there are only 26 letters.
  claim every i in 0..@witnesses.size {
    is_siglum(@witnesses[i].siglum)
      and every j in 0..i { @witnesses[j].siglum != @witnesses[i].siglum }
  }

pub WorkV1 is Json

type PlaceV1 { before: Text, readings: List<Text>, verdict: Verdict? = none, remark: Text = "" }
  claim if @verdict is some(verdict) { @readings.has(verdict.printed) }
  claim any reading in @readings { reading != @readings[0] }

pub PlaceV1 is Json

// Whatever wasn't rejected then is still mere spelling.
fn upgraded(verdict: Verdict, readings: [Text]) -> Verdict {
  claim result.printed == verdict.printed

  accepted = (verdict.spellings + [verdict.printed]).map(it => wording(it.replace("‘", " ")))
  kept = readings.filter(it => accepted.has(wording(it.replace("‘", " "))))
  Verdict { printed: verdict.printed, spellings: kept.map(it => wording(it)) }
}

pub type PlaceV2 {
  pub readonly breaks: List<Break> = [],
  pub readonly before: Text,
  pub readonly readings: List<Text?>,
  pub readonly verdict: Verdict? = none,
  pub readonly remark: Text = "",
}
  claim if @verdict is some(verdict) { @readings.has(verdict.printed) }
  // allow(slow-guard): there are only 26 copies.
  claim any a in @readings {
    any b in @readings { a is not none and b is not none and a != b }
  }

pub PlaceV2 is Json {
  version = 2
  fn upgrade(take old: PlaceV1) -> PlaceV2 {
    verdict = old.verdict.map(it => upgraded(it, old.readings))
    readings = old.readings.map(reading => some(reading))
    PlaceV2 { before: old.before, readings, verdict, remark: old.remark }
  }
}

// An older wording still has all that counts now. If two have become one, so have their joins.
pub fn reworded(verdict: Verdict) -> Verdict {
  claim result.printed == verdict.printed

  var joins = verdict.joins.map((words, number) => (wording(words), number))
  for i in 0..joins.size {
    (_, kept) = copy (joins.first_where(it => it.0 == joins[i].0) else continue)
    dropped = joins[i].1
    for edit join in joins {
      if join.1 == dropped { join.1 = kept }
    }
  }

  Verdict {
    printed: verdict.printed,
    spellings: verdict.spellings.map(it => wording(it)),
    joins: Map.of(joins, it => it),
  }
}

// ## Editions

// An edition that this build could have written is left just as it is.
pub fn brought_up_to_date(edition: Edition) -> Edition {
  claim result == Edition { ..edition, entries: result.entries }
  claim result.entries.size == edition.entries.size
    and every i, was in edition.entries { is_relabeling(was, result.entries[i]) }

  claim every work: Work {
    if is_edition_of(edition, work) { result == edition }
  }

  Edition { ..edition, entries: edition.entries.map(entry => relabeled(entry)) }
}

spec fn is_relabeling(was: Entry, now: Entry) -> Bool {
  now == Entry { ..was, variants: now.variants }
    and now.variants.size == was.variants.size
    and every i, variant in was.variants {
      later = now.variants[i]
      later.text == variant.text
        and later.holders == variant.holders
        and (later.standing == variant.standing
          or (is_rejected_in_vain(variant, was) and later.standing == :spelling))
        and (later.joined_with == variant.joined_with or may_have_older_joins(was))
    }
}

fn relabeled(entry: Entry) -> Entry {
  claim is_relabeling(entry, result)
  claim every place: Place {
    if records(entry, place) { result == entry }
  }

  fresh = rejoined(entry)
  variants = entry.variants.map(it => Variant {
    ..it,
    standing: if is_rejected_in_vain(it, entry) { :spelling } else { it.standing },
    joined_with: if fresh is some(place) { place.joined_with(it.text) } else { it.joined_with },
  })

  Entry { ..entry, variants }
}

// The place with an older entry's joins made again. It's none if the notes should stay as they are.
fn rejoined(entry: Entry) -> Place? {
  claim result is none or may_have_older_joins(entry)
  claim every place: Place {
    if records(entry, place) { result is none }
  }

  if not may_have_older_joins(entry) or place_for(entry, entry.is_lost.size) is not none {
    return none
  }

  var verdict = Verdict { ..try verdict_in(entry), joins: Map() }
  for variant in entry.variants {
    first = variant.joined_with else continue
    verdict.join(wording(variant.text), wording(entry.reading_of(first)))
  }

  readings = readings_in(entry, entry.is_lost.size)
  if not do_differ(readings) { return none }
  var place = Place("", readings)
  place.decide(verdict)
  place
}

fn may_have_older_joins(entry: Entry) -> Bool {
  entry.variants.any(it => it.joined_with is not none)
    and (has_former_letter(entry.printed else "")
      or entry.variants.any(it => has_former_letter(it.text)))
}

// Some of the text's punctuation is of a kind that could once be part of a word.
fn has_former_letter(text: Str) -> Bool { mark_count(text) != mark_count(wording(text)) }

fn mark_count(text: Str) -> Int {
  text.char_list().count(c => c is '\'' | '‘' | '’' | 'ʼ' | '.' | '+' | '-' | '~')
}

fn is_rejected_in_vain(variant: Variant, entry: Entry) -> Bool {
  printed = entry.printed else return false
  words = wording(variant.text)
  variant.standing == :rejected
    and (words == wording(printed)
      or entry.variants.any(it => it.standing == :spelling and wording(it.text) == words))
}
