// The work that's open, which is saved in the browser, and the place that the editor is looking at.
import storage
import ../rules/place { Verdict }
import ../rules/samples { Sample }
import ../rules/stemma { stemma_of }
import ../rules/work { Work }

live store = storage.slot("work", Sample.heart_sutra.work(), area: :unsent)

// It's none until the editor moves, so that a visit begins at the first open place.
var position: Int? = none

pub live work = @store.value
pub live stemma = stemma_of(@work.places)

// The index of the place that's showing. It's 0 if there are no places.
pub live current = max(0, min(@position else @work.next_open(-1) else 0, @work.places.size - 1))

pub fn go_to(index: Int) { @position = index }

// Records the editor's verdict on the current place, and moves on to the next open one.
pub fn decide(verdict: Verdict) {
  index = @current
  set_verdict(index, verdict)
  @position = @work.next_open(index) else index
}

pub fn set_verdict(index: Int, verdict: Verdict?) {
  var next = copy @work
  next.decide(index, verdict)
  save(next)
}

pub fn annotate(index: Int, remark: Str) {
  var next = copy @work
  next.annotate(index, remark)
  save(next)
}

fn save(next: Work) {
  @position = @current
  @store.set(next)
}
