// Adds, corrects and removes copies. Each change is to just the copies that it names.
import ./revision { carries_on, revised, transcripts_of }
import ./work { Transcript, Witness, Work, free_siglum }

// A copy that doesn't have a letter yet.
pub data NewCopy { name: Text, text: Text }

// Gives a new name and text to the copy that has this letter. It's none if there's no such copy.
pub fn corrected(work: Work, siglum: Str, fair: NewCopy) -> Work? {
  claim (result is not none) == work.witnesses.any(it => it.siglum == siglum)
  claim if result is some(later) { is_correction(work, later, siglum, fair) }

  var transcripts = transcripts_of(work)
  index = try transcripts.find_where(it => it.witness.siglum == siglum)
  transcripts[index] = Transcript { witness: Witness { siglum, name: fair.name }, text: fair.text }
  revised(work, transcripts)
}

pub spec fn is_correction(earlier: Work, later: Work, siglum: Str, fair: NewCopy) -> Bool {
  carries_on(earlier, later)
    and later.witnesses.size == earlier.witnesses.size
    and keeps_copies(earlier, later, siglum)
    and has_copy(later, Witness { siglum, name: fair.name }, fair.text)
}

pub fn without(work: Work, siglum: Str) -> Work {
  claim is_removal(work, result, siglum)

  revised(work, transcripts_of(work).filter(it => it.witness.siglum != siglum))
}

pub spec fn is_removal(earlier: Work, later: Work, siglum: Str) -> Bool {
  carries_on(earlier, later)
    and keeps_copies(earlier, later, siglum)
    and every witness in later.witnesses {
      witness.siglum != siglum and earlier.witnesses.has(witness)
    }
}

// Each copy gets the first free letter. The caller sees to it that there's room.
pub fn with_added(work: Work, added: [NewCopy]) -> Work {
  claim is_addition(work, result, added)

  var transcripts = with_letters(transcripts_of(work), added)
  spec lettered = transcripts
  transcripts.sort_by(it => it.witness.siglum[..])
  later = revised(work, transcripts)
  prove every i, it in added {
    has_copy(later, lettered[work.witnesses.size + i].witness, it.text)
  }

  later
}

fn with_letters(known: [Transcript], added: [NewCopy]) -> List<Transcript> {
  claim result.size == known.size + added.size and result[..known.size] == known
  claim every i, it in added { is_lettered_as(result[known.size + i], it, known) }

  var transcripts = known.list()
  for it in added {
    siglum =
      free_siglum(transcripts.map(other => other.witness)) else panic("there's no free letter")
    transcripts.push(Transcript { witness: Witness { siglum, name: it.name }, text: it.text })
  }

  transcripts
}

spec fn is_lettered_as(transcript: Transcript, added: NewCopy, known: [Transcript]) -> Bool {
  transcript.witness.name == added.name
    and transcript.text == added.text
    and every other in known { other.witness != transcript.witness }
}

pub spec fn is_addition(earlier: Work, later: Work, added: [NewCopy]) -> Bool {
  carries_on(earlier, later)
    and later.witnesses.size == earlier.witnesses.size + added.size
    and keeps_copies(earlier, later, none)
    and every it in added {
      any i, witness in later.witnesses {
        not earlier.witnesses.has(witness) and witness.name == it.name and later.says(i) == it.text
      }
    }
}

// Every copy but the one with that letter is still there, with its letter, its name and its text.
spec fn keeps_copies(earlier: Work, later: Work, changed: Str?) -> Bool {
  every i, witness in earlier.witnesses {
    witness.siglum == changed or has_copy(later, witness, earlier.says(i))
  }
}

pub spec fn has_copy(work: Work, witness: Witness, text: [u8]) -> Bool {
  any i, other in work.witnesses { other == witness and work.says(i) == text }
}
