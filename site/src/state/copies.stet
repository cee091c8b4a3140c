// Adding, correcting and removing copies, and putting another text on the desk.
import widgets/dialog
import widgets/toasts
import ../rules/edition_file
import ../rules/resuming { resume }
import ../rules/revision { revised, transcripts_of }
import ../rules/samples { Sample }
import ../rules/work { Transcript, Witness, Work, free_siglum }
import ./desk
import ./screens

pub const no_room = "There's a letter for each of 26 copies, and they're all taken."

// Saves a correction to the copy that has this siglum, or else adds a copy.
pub fn save_copy(siglum: Str?, name: Str, text: Str) {
  var transcripts = transcripts_of(desk.work)
  if edit transcripts.first_where(it => it.witness.siglum == siglum) is some(known) {
    (known.witness.name, known.text) = (name, text)
  } else if not add(edit transcripts, name, text) {
    return
  }

  collate(transcripts, "Saved {name}.")
}

pub fn remove_copy(witness: Witness) {
  kept = transcripts_of(desk.work).filter(it => it.witness.siglum != witness.siglum)
  collate(kept, "Removed {witness.name}. Undo brings it back.")
}

pub action add_files(files: List<File>) {
  queue if running

  var added = List<(Text, Text)>()
  for file in files {
    text = await read(file) else continue
    if edition_file.is_edition_file(text) {
      complain("{Files.name(file)} is an edition, and not a copy. Use “Open an edition”.")
    } else {
      added.push((Files.name(file).trim_suffix(".txt"), text))
    }
  }

  var transcripts = transcripts_of(desk.work), count = 0
  for (name, text) in added {
    if not add(edit transcripts, name, text) { break }
    count += 1
  }

  if count > 0 {
    collate(transcripts, "Added {count.with_noun("copy", "copies")}.")
  }
}

pub action open_edition(file: File) {
  queue if running

  text = await read(file) else return
  name = Files.name(file)
  if not edition_file.is_edition_file(text) {
    return complain("{name} isn't an edition made with this page.")
  }

  work = resume(edition_file.read(text)) catch damage {
    return complain("{name} is damaged. {damage.reason}")
  }

  if await put_on_desk(work) { toasts.show("Opened {work.title}, and rebuilt its copies.") }
}

pub action start_afresh() {
  skip if running

  if await put_on_desk(Work("Untitled", [])) { screens.show(:copies) }
}

pub action open_sample(sample: Sample) {
  skip if running

  if await put_on_desk(sample.work()) { screens.show(:queue) }
}

// It reads bytes, since reading text would drop a byte-order mark, and the copy wouldn't be exact.
fn read(file: File) -> Text? {
  text = (await Files.read_bytes(file))?.into_text()
  if text is some(words) and not words.is_blank() { return words }
  problem = if text is none { "isn't plain text in UTF-8" } else { "is empty" }
  complain("{Files.name(file)} {problem}.")
  none
}

fn put_on_desk(work: Work) -> Bool {
  can_be_lost =
    not desk.work.witnesses.is_empty() and not Sample.all.any(it => it.work() == desk.work)
  if can_be_lost {
    detail =
      "This browser holds one text at a time. To come back to this one, download its edition first."
    if not await dialog.confirm(
      "Replace “{desk.work.title}”?",
      detail: detail,
      accept: "Replace it",
      is_destructive: true,
    ) {
      return false
    }
  }

  desk.replace_work(work)
  true
}

fn add(edit transcripts: List<Transcript>, name: Str, text: Str) -> Bool {
  siglum = free_siglum(transcripts.map(it => it.witness)) else {
    complain(no_room)
    return false
  }

  transcripts.push(Transcript { witness: Witness { siglum, name }, text })
  transcripts.sort_by(it => it.witness.siglum[..])
  true
}

fn collate(transcripts: [Transcript], news: Str) {
  work = revised(desk.work, transcripts)
  lost = desk.work.decided_count() - work.decided_count()
  desk.replace_work(work)
  if lost > 0 {
    toasts.show(
      "{news} That sets aside {lost.with_noun("verdict", "verdicts")}, where the readings have changed.",
      duration: 10s,
    )
  } else {
    toasts.show(news)
  }
}

fn complain(problem: Str) { toasts.show(problem, kind: :error, duration: 15s) }
