// Keeps the work in the browser's storage, and keeps the tabs that share it in step.
import storage
import widgets/toasts
import ../rules/samples { Sample }
import ../rules/work { Work }
import ./desk

const store_key = "work"

live store = storage.slot(
  store_key,
  Sample.heart_sutra.work(),
  area: :unsent,
  shows_notice: false,
  on.outside_change: note_outside_change(),
)

// What was in the browser's storage when this tab last wrote there, or heard of another's write. If
// something else is there now, this tab is behind.
var last_seen = saved_text()

// A change has just been refused, and the editor hasn't been told yet.
var has_refusal = false

// This tab has work that was never saved, and another has saved since. Neither may replace the
// other, so it stays behind and refuses every change.
pub var is_stranded = false

pub live work = @store.value
pub live is_unreadable = @store.is_unreadable
pub live has_save_failed = @store.has_failed

// A tab that's asleep misses what others save, so its next change is refused, and this returns
// false. The slot's `change` would see to that, but it may run a handler, and then none of the
// desk's claims can be proved.
pub fn write(next: Work) -> Bool {
  is_behind = saved_text() != @last_seen
  (@has_refusal, @is_stranded) = (is_behind, is_behind and @store.has_failed)
  if is_behind { return false }
  @store.set(next)
  @last_seen = saved_text()
  true
}

task answer_refusal {
  run while @has_refusal

  if @is_stranded {
    // A slot whose save has failed keeps its own value, so there's no catching up.
    desk.forget_history()
    report_refusal("Download this tab's edition, and reload.")
  } else {
    @store.read_again()
    note_outside_change()
    report_refusal("This tab has now caught up.")
  }

  @has_refusal = false
}

fn report_refusal(what_next: Str) {
  toasts.show(
    "That wasn't saved, because the work had changed in another tab. {what_next}",
    kind: :error,
    duration: 15s,
  )
}

fn note_outside_change() {
  desk.forget_history()
  desk.forget_last_verdict()
  @last_seen = saved_text()
}

fn saved_text() -> Text? { Storage.get(:unsent, store_key) }
