// Adding, correcting and removing copies, and putting another text on the desk.
import widgets/dialog
import widgets/toasts
import ../rules/copy_changes {
  NewCopy, corrected, has_copy, is_addition, is_correction, is_removal, with_added, without,
}
import ../rules/edition_file
import ../rules/older_forms { brought_up_to_date }
import ../rules/resuming { resume }
import ../rules/revision { dropped_remark_count, transcripts_of }
import ../rules/samples { Sample }
import ../rules/sections { is_edition_file }
import ../rules/work { Transcript, Witness, Work, max_copies }
import ./desk
import ./screens

pub const no_room = "There's a letter for each of 26 copies, and they're all taken."

// Saves a correction to the original, or else adds a copy. Returns false if it couldn't, so that
// the form stays open.
pub fn save_copy(original: Transcript?, name: Str, text: Str) -> Bool {
  // The only copy that it may replace is the very one that the editor had in front of them.
  claim before desk.revise(next) {
    is_addition(old desk.work, next, [NewCopy { name, text }])
      or (original is some(seen)
        and has_copy(old desk.work, seen.witness, seen.text)
        and is_correction(old desk.work, next, seen.witness.siglum, NewCopy { name, text }))
  }

  claim desk.revise called or (old desk.work).witnesses.size >= 26

  typed = NewCopy { name, text }
  if original is some(seen)
      and transcripts_of(desk.work).has(seen)
      and corrected(desk.work, seen.witness.siglum, typed) is some(work) {
    take_up(work, "Saved {name}.")
  } else if room() > 0 {
    how = if original is none {
      ""
    } else {
      " as a new copy, since another tab changed the old one"
    }

    take_up(with_added(desk.work, [typed]), "Saved {name}{how}.")
  } else {
    complain(no_room)
    false
  }
}

pub fn remove_copy(witness: Witness) {
  claim before desk.revise(next) { is_removal(old desk.work, next, witness.siglum) }
  claim desk.revise called

  take_up(without(desk.work, witness.siglum), "Removed {witness.name}. Undo brings it back.")
}

pub action add_files(files: List<File>) {
  queue if running

  var added = List<NewCopy>()
  for file in files {
    text = await read(file) else continue
    if is_edition_file(text) {
      complain("{Files.name(file)} is an edition, and not a copy. Use “Open an edition”.")
    } else {
      added.push(NewCopy { name: Files.name(file).trim_suffix(".txt"), text })
    }
  }

  if added.size > room() { complain(no_room) }
  add_copies(added.first_items(room()))
}

fn add_copies(added: [NewCopy]) {
  claim before desk.revise(next) { is_addition(old desk.work, next, added) }
  claim desk.revise called or added.is_empty()

  if added.is_empty() { return }
  take_up(with_added(desk.work, added), "Added {added.size.with_noun("copy", "copies")}.")
}

pub action open_edition(file: File) {
  queue if running

  text = await read(file) else return
  name = Files.name(file)
  if not is_edition_file(text) {
    return complain("{name} isn't an edition made with this page.")
  }

  work = resume(brought_up_to_date(edition_file.read(text))) catch damage {
    return complain("{name} is damaged. {damage.reason}")
  }

  if await put_on_desk(work) { toasts.show("Opened {work.title}, and rebuilt its copies.") }
}

pub action start_afresh() {
  skip if running

  if await put_on_desk(Work("Untitled", [])) { screens.show(:copies) }
}

pub action open_sample(sample: Sample) {
  skip if running

  if await put_on_desk(sample.work()) { screens.show(:queue) }
}

// It reads bytes, since reading text would drop a byte-order mark, and the copy wouldn't be exact.
fn read(file: File) -> Text? {
  text = (await Files.read_bytes(file))?.into_text()
  if text is some(words) and not words.is_blank() { return words }
  problem = if text is none { "isn't plain text in UTF-8" } else { "is empty" }
  complain("{Files.name(file)} {problem}.")
  none
}

fn put_on_desk(work: Work) -> Bool {
  has_own_work =
    not desk.work.witnesses.is_empty() and not Sample.all.any(it => it.work() == desk.work)
  if has_own_work {
    detail =
      "This browser holds one text at a time. To come back to this one, download its edition first."
    if not await dialog.confirm(
      "Replace “{desk.work.title}”?",
      detail: detail,
      accept: "Replace it",
      is_destructive: true,
    ) {
      return false
    }
  }

  desk.replace_work(work)
}

// How many more copies there are letters for.
fn room() -> Int { max_copies - desk.work.witnesses.size }

fn take_up(work: Work, news: Str) -> ignorable Bool {
  gone = set_aside(desk.work, work)
  if not desk.revise(work) { return false }
  if gone.is_empty() {
    toasts.show(news)
  } else {
    toasts.show(
      "{news} That sets aside {gone.join(" and ")}, where the readings have changed.",
      duration: 10s,
    )
  }

  true
}

// Counts the verdicts and the remarks that a change to the copies doesn't keep, in words.
fn set_aside(earlier: Work, later: Work) -> List<Text> {
  verdicts = earlier.decided_count() - later.decided_count()
  remarks = dropped_remark_count(earlier, later)
  var found = List<Text>()
  if verdicts > 0 { found.push(verdicts.with_noun("verdict", "verdicts")) }
  if remarks > 0 { found.push(remarks.with_noun("remark", "remarks")) }
  found
}

fn complain(problem: Str) { toasts.show(problem, kind: :error, duration: 15s) }
