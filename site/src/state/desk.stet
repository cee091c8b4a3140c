// The work that's open, which is saved in the browser, and the place that the editor is looking at.
import storage
import extra/undo
import ../rules/place { Verdict }
import ../rules/samples { Sample, untouched_samples }
import ../rules/stemma { stemma_of }
import ../rules/work { Work }

// Undo goes back to the place where the change was made, so that the editor sees what it undid.
data Snapshot { work: Work, position: Int }

live store = storage.slot(
  "work",
  Sample.heart_sutra.work(),
  area: :unsent,
  shows_notice: false,
  on.outside_change: forget_history(),
)

var history = undo.History<Snapshot>.new(max_steps: 100)

// It's none until the editor moves, so that a visit begins at the first open place.
var position: Int? = none

pub var last_decided: Int? = none

pub live work = @store.value
pub live stemma = stemma_of(@work.places)
pub live is_sample = untouched_samples.has(@work)
pub live is_unreadable = @store.is_unreadable
pub live has_save_failed = @store.has_failed
pub live can_undo = @history.can_undo()
pub live can_redo = @history.can_redo()

// The index of the place that's showing. It's 0 if there are no places.
pub live current = max(0, min(@position else @work.next_open(-1) else 0, @work.places.size - 1))

pub fn go_to(index: Int) { @position = index }

// Records the editor's verdict on the current place, and moves on to the next open one.
pub fn decide(verdict: Verdict) {
  index = @current
  set_verdict(index, verdict)
  @last_decided = index
  @position = @work.next_open(index) else index
}

pub fn set_verdict(index: Int, verdict: read Verdict?) {
  var next = copy @work
  next.decide(index, verdict)
  save(next)
}

pub fn follow_punctuation_of(witness: Int) {
  var next = copy @work
  next.follow_punctuation_of(witness)
  save(next)
  (@position, @last_decided) = (@work.next_open(@current) else @current, none)
}

pub fn annotate(index: Int, remark: Str) {
  var next = copy @work
  next.annotate(index, remark)
  save(next)
}

pub fn retitle(title: Str) {
  var next = copy @work
  next.title = if title.is_blank() { "Untitled" } else { title.trim() }
  save(next)
}

// The new work's places are numbered afresh, so the queue begins again at the first open one.
pub fn replace_work(next: Work) {
  save(next)
  (@position, @last_decided) = (none, none)
}

pub fn go_back() {
  var snapshot = Snapshot { work: @work, position: @current }
  if @history.undo(edit snapshot) { restore(snapshot) }
}

pub fn go_forward() {
  var snapshot = Snapshot { work: @work, position: @current }
  if @history.redo(edit snapshot) { restore(snapshot) }
}

fn save(next: Work) {
  if next == @work { return }
  @history.record(Snapshot { work: @work, position: @current })
  @position = @current
  @store.set(next)
}

fn restore(snapshot: Snapshot) {
  @store.set(snapshot.work)
  (@position, @last_decided) = (snapshot.position, none)
}

// Undo would otherwise erase what another tab has done.
fn forget_history() {
  @history.clear()
  @last_decided = none
}
