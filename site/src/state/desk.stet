// What the editor can do to the work that's open, and the place that they're looking at.
import extra/undo
import ../rules/place { Verdict }
import ../rules/recurring
import ../rules/samples { is_untouched_sample }
import ../rules/stemma { stemma_of }
import ../rules/testimony { Testimony }
import ../rules/work {
  Work, follows_punctuation, has_left_out_set, has_remark_set, has_verdict_set,
}
import ./saved_work

// Undo goes back to the place where the change was made, so that the editor sees what it undid.
data Snapshot { work: Work, position: Int }

var history = undo.History<Snapshot>.new(max_steps: 100)

// It's none until the editor moves, so that a visit begins at the first open place.
var position: Int? = none

pub var last_decided: Int? = none

pub live work = saved_work.work
pub live stemma = stemma_of(Testimony(@work))
pub live is_sample = is_untouched_sample(@work)
pub live can_undo = @history.can_undo()
pub live can_redo = @history.can_redo()

// The index of the place that's showing. It's 0 if there are no places.
pub live current = max(0, min(@position else @work.next_open(-1) else 0, @work.places.size - 1))

pub fn go_to(index: Int) { @position = index }

// Records the editor's verdict on the current place, and moves on to the next open one.
pub fn decide(verdict: Verdict) {
  claim before save(next) { has_verdict_set(old @work, next, old @current, verdict) }

  index = @current
  if not set_verdict(index, verdict) { return }
  @last_decided = index
  @position = @work.next_open(index) else index
}

pub fn reopen(index: Int) {
  claim before save(next) { has_verdict_set(old @work, next, index, none) }

  set_verdict(index, none)
}

// Moves a reading between rejected and mere spelling.
pub fn toggle_spelling(index: Int, reading: Str) {
  claim before save(next) {
    (old @work).places.get(index)?.with_spelling_toggled(reading) is some(toggled)
      and has_verdict_set(old @work, next, index, toggled)
  }

  set_verdict(index, @work.places[index].with_spelling_toggled(reading) else return)
}

// Records that one rejected reading is a spelling of another.
pub fn join(index: Int, reading: Str, other: Str) {
  claim before save(next) {
    (old @work).places.get(index)?.with_joined(reading, other) is some(joined)
      and has_verdict_set(old @work, next, index, joined)
  }

  set_verdict(index, @work.places[index].with_joined(reading, other) else return)
}

// Takes a reading out of its join.
pub fn separate(index: Int, reading: Str) {
  claim before save(next) {
    (old @work).places.get(index)?.with_separated(reading) is some(parted)
      and has_verdict_set(old @work, next, index, parted)
  }

  set_verdict(index, @work.places[index].with_separated(reading) else return)
}

fn set_verdict(index: Int, verdict: read Verdict?) -> ignorable Bool {
  var next = copy @work
  next.decide(index, verdict)
  save(next)
}

pub fn follow_punctuation_of(witness: Int) {
  claim before save(next) { follows_punctuation(old @work, next, witness) }

  var next = copy @work
  next.follow_punctuation_of(witness)
  if not save(next) { return }
  (@position, @last_decided) = (@work.next_open(@current) else @current, none)
}

// Carries the verdict at one place to wherever its spellings recur.
pub fn take_offer(index: Int) {
  claim before save(next) { recurring.carries_verdict(old @work, next, index) }

  shown = @current
  was_open = @work.places[shown].verdict is none
  var next = copy @work
  recurring.take_offer(edit next, index)
  if not save(next) { return }
  if was_open and @work.places[shown].verdict is not none {
    @position = @work.next_open(shown) else shown
  }
}

pub fn annotate(index: Int, remark: Str) {
  claim before save(next) { has_remark_set(old @work, next, index, remark) }

  var next = copy @work
  next.annotate(index, remark)
  save(next)
}

// Leaves a copy out of the tree, or puts it back.
pub fn set_left_out(siglum: Text, is_out: Bool) {
  claim before save(next) { has_left_out_set(old @work, next, siglum, is_out) }

  var next = copy @work
  next.set_left_out(siglum, is_out)
  save(next)
}

pub fn retitle(title: Str) {
  claim before save(next) {
    next.has_copies_of(old @work) and next.places == (old @work).places
  }

  var next = copy @work
  next.title = if title.is_blank() { "Untitled" } else { title.trim() }
  save(next)
}

// Takes up the same text again, after a change to its copies.
pub fn revise(next: Work) -> Bool {
  claim before save(saved) { saved == next }

  save_afresh(next)
}

// Puts another text on the desk.
pub fn replace_work(next: Work) -> Bool {
  claim before save(saved) { saved == next }

  save_afresh(next)
}

// The new work's places are numbered afresh, so the queue begins again at the first open one.
fn save_afresh(next: Work) -> Bool {
  if not save(next) { return false }
  (@position, @last_decided) = (none, none)
  true
}

// ## Undo

pub fn go_back() {
  claim before restore(restored) {
    any undo.History<Snapshot>.undo(_, step) returned true { step == restored }
  }

  var snapshot = Snapshot { work: @work, position: @current }
  if @history.undo(edit snapshot) { restore(snapshot) }
}

pub fn go_forward() {
  claim before restore(restored) {
    any undo.History<Snapshot>.redo(_, step) returned true { step == restored }
  }

  var snapshot = Snapshot { work: @work, position: @current }
  if @history.redo(edit snapshot) { restore(snapshot) }
}

// Returns false if the change is refused, because another tab has saved other work.
fn save(next: Work) -> ignorable Bool {
  claim before saved_work.write(saved) { saved == next }
  claim before undo.History<Snapshot>.record(_, step) { step.work == old @work }

  if next == @work { return true }
  @history.record(Snapshot { work: @work, position: @current })
  @position = @current
  saved_work.write(next)
}

fn restore(snapshot: Snapshot) {
  claim before saved_work.write(saved) { saved == snapshot.work }

  if not saved_work.write(snapshot.work) { return }
  (@position, @last_decided) = (snapshot.position, none)
}

// Once another tab has changed the work, Undo would erase what it has done.
pub fn forget_history() { @history.clear() }

pub fn forget_last_verdict() { @last_decided = none }
