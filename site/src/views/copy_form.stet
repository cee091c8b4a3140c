// The dialog in which a copy is typed, pasted or corrected.
import widgets/dialog
import ../rules/work { Transcript, free_siglum }
import ../state/copies
import ../state/desk
import ../text/line_endings { with_line_endings_of }
import ./parts { AskBeforeLeaving }

pub const loss_hint = "Where text is lost, at the start, at the end or between, write [...] or […]. A gap with no mark counts as the scribe's omission."

pub view CopyForm(original: Transcript?, on.close) {
  var name: Text = original?.witness.name else ""
  var text: Text = original?.text else ""
  var problem: Text? = none
  live is_changed = @name != (original?.witness.name else "") or @text != (original?.text else "")

  fn submit() {
    if @name.is_blank() {
      @problem = "Give the copy a name."
    } else if @text.is_blank() {
      @problem = "Type or paste the copy's text."
    } else if original is none and free_siglum(desk.work.witnesses) is none {
      @problem = copies.no_room
    } else {
      exact = with_line_endings_of(original?.text else "", @text)
      if copies.save_copy(original, @name.trim(), exact) { on.close() }
    }
  }

  action cancel() {
    skip if running

    if not @is_changed
        or await dialog.confirm(
          "Discard what you've typed?",
          accept: "Discard",
          decline: "Keep typing",
        ) {
      await on.close()
    }
  }

  title = if original is some(known) { "Copy {known.witness.siglum}" } else { "A new copy" }

  if @is_changed { <AskBeforeLeaving/> }
  <dialog.AlertDialog class="copy-form" aria-label={title} on.close={cancel()}>
    <form on.submit={submit()}>
      <h2>{title}</h2>
      <label>"Name" <input placeholder="Derge print" autofocus value={edit @name}/></label>
      <label>"Text" <textarea spellcheck="false" value={edit @text}></textarea></label>
      <p class="muted">{loss_hint}</p>
      if @problem is some(message) { <p class="alert danger" role="alert">{message}</p> }
      <footer>
        <button type="button" on.click={cancel()}>"Cancel"</button>
        <button class="primary">"Save and align"</button>
      </footer>
    </form>
  </dialog.AlertDialog>
}
