// What the forms share.
import widgets/dialog

// An input with its label and any hint. If what's typed is refused, Stet puts the reason after the
// label, inside the div.
pub view Field(label: Str, hint: Str = "", ...input) {
  <div>
    <label>{label} <input .../></label>
    if not hint.is_empty() { <small class="muted">{hint}</small> }
  </div>
}

// A plain Dialog closes at a click outside it, which would lose what was typed.
pub view FormDialog(title: Str, on.close, children: view()) {
  <dialog.AlertDialog aria-label={title} class="form-dialog" on.close={on.close()}>
    <h2>{title}</h2>
    children()
  </dialog.AlertDialog>
}

pub view FormButtons(submit: Str, on.cancel) {
  <footer>
    <button class="primary">{submit}</button>
    <button type="button" on.click={on.cancel()}>"Cancel"</button>
  </footer>
}

pub view NoteField(...textarea) {
  <div><label>"Note" <textarea name="note" ...></textarea></label></div>
}
