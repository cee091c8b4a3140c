// The work that's open, which is saved in the browser, and the place that the editor is looking at.
import storage
import extra/undo
import ../rules/place { Verdict }
import ../rules/samples { Sample, untouched_samples }
import ../rules/stemma { stemma_of }
import ../rules/work { Work, follows_punctuation, has_remark_set, has_verdict_set }

// Undo goes back to the place where the change was made, so that the editor sees what it undid.
data Snapshot { work: Work, position: Int }

live store = storage.slot(
  "work",
  Sample.heart_sutra.work(),
  area: :unsent,
  shows_notice: false,
  on.outside_change: forget_history(),
)

var history = undo.History<Snapshot>.new(max_steps: 100)

// It's none until the editor moves, so that a visit begins at the first open place.
var position: Int? = none

pub var last_decided: Int? = none

pub live work = @store.value
pub live stemma = stemma_of(@work.places)
pub live is_sample = untouched_samples.has(@work)
pub live is_unreadable = @store.is_unreadable
pub live has_save_failed = @store.has_failed
pub live can_undo = @history.can_undo()
pub live can_redo = @history.can_redo()

// The index of the place that's showing. It's 0 if there are no places.
pub live current = max(0, min(@position else @work.next_open(-1) else 0, @work.places.size - 1))

pub fn go_to(index: Int) { @position = index }

// Records the editor's verdict on the current place, and moves on to the next open one.
pub fn decide(verdict: Verdict) {
  claim before save(next) { has_verdict_set(old @work, next, old @current, verdict) }

  index = @current
  set_verdict(index, verdict)
  @last_decided = index
  @position = @work.next_open(index) else index
}

pub fn reopen(index: Int) {
  claim before save(next) { has_verdict_set(old @work, next, index, none) }

  set_verdict(index, none)
}

// Moves a reading between rejected and mere spelling.
pub fn toggle_spelling(index: Int, reading: Str) {
  claim before save(next) {
    (old @work).places.get(index)?.with_spelling_toggled(reading) is some(toggled)
      and has_verdict_set(old @work, next, index, toggled)
  }

  set_verdict(index, @work.places[index].with_spelling_toggled(reading) else return)
}

fn set_verdict(index: Int, verdict: read Verdict?) {
  var next = copy @work
  next.decide(index, verdict)
  save(next)
}

pub fn follow_punctuation_of(witness: Int) {
  claim before save(next) { follows_punctuation(old @work, next, witness) }

  var next = copy @work
  next.follow_punctuation_of(witness)
  save(next)
  (@position, @last_decided) = (@work.next_open(@current) else @current, none)
}

pub fn annotate(index: Int, remark: Str) {
  claim before save(next) { has_remark_set(old @work, next, index, remark) }

  var next = copy @work
  next.annotate(index, remark)
  save(next)
}

pub fn retitle(title: Str) {
  claim before save(next) {
    next.has_copies_of(old @work) and next.places == (old @work).places
  }

  var next = copy @work
  next.title = if title.is_blank() { "Untitled" } else { title.trim() }
  save(next)
}

// Takes up the same text again, after a change to its copies.
pub fn revise(next: Work) {
  claim before save(saved) { saved == next }

  save_afresh(next)
}

// Puts another text on the desk.
pub fn replace_work(next: Work) {
  claim before save(saved) { saved == next }

  save_afresh(next)
}

// The new work's places are numbered afresh, so the queue begins again at the first open one.
fn save_afresh(next: Work) {
  save(next)
  (@position, @last_decided) = (none, none)
}

pub fn go_back() {
  claim before restore(restored) {
    any undo.History<Snapshot>.undo(_, step) returned true { step == restored }
  }

  var snapshot = Snapshot { work: @work, position: @current }
  if @history.undo(edit snapshot) { restore(snapshot) }
}

pub fn go_forward() {
  claim before restore(restored) {
    any undo.History<Snapshot>.redo(_, step) returned true { step == restored }
  }

  var snapshot = Snapshot { work: @work, position: @current }
  if @history.redo(edit snapshot) { restore(snapshot) }
}

fn save(next: Work) {
  claim before write(saved) { saved == next }
  claim before undo.History<Snapshot>.record(_, step) { step.work == old @work }

  if next == @work { return }
  @history.record(Snapshot { work: @work, position: @current })
  @position = @current
  write(next)
}

fn restore(snapshot: Snapshot) {
  claim before write(saved) { saved == snapshot.work }

  write(snapshot.work)
  (@position, @last_decided) = (snapshot.position, none)
}

fn write(next: Work) { @store.set(next) }

// Undo would otherwise erase what another tab has done.
fn forget_history() {
  @history.clear()
  @last_decided = none
}
