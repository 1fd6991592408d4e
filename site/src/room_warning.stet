// The warning before a plan takes room that's held for a request. It has a part for each day.
import calls { CallError }
import widgets/dialog
import ../../share/refusals
import ../../share/words
import ../../src/held_room { Hold, Warning }
import ../../src/work { Plan }
import ./wording

// The warning to show after a failure to save `plan`, as new work or in place of the work `id`. Any
// other kind of failure is passed on.
pub fn warning_after(error: CallError, id: Text?, plan: Plan) -> List<Warning> {
  if error.code != refusals.takes_held_room { fail error }
  warning = await Server.held_room.warning(id, plan)
  [warning else fail has_just_changed()]
}

// The warning is fetched after the refusal, and by then there may be nothing to warn of.
pub fn has_just_changed() -> CallError {
  calls.invalid("That day has just changed, and nothing was saved. Try again.")
}

// What the person confirms by saving while `warning` is open.
pub fn holds_in(warning: List<Warning>?) -> List<Hold> {
  shown = warning else return []
  shown.flat_map(day => day.requests.map(it => copy it.hold))
}

// Inside a form, "Save anyway" sends that form again. With dialog.confirm there'd be no second
// press, and the page would then say that what was typed may not have been saved.
pub view WarningDialog(warning: List<Warning>, on.close, ...button) {
  live title = "This takes room that has been promised"

  <dialog.AlertDialog aria-label={@title} class="form-dialog room-warning" on.close={on.close()}>
    <h2>{@title}</h2>
    for i, part in warning key i {
      <p>
        "{part.area} on {words.day_with_year(part.day)} would have "
        <strong>{wording.load(part.load)}</strong>
        ". Room there is held for:"
      </p>
      <ul>
        for request in part.requests key request.hold.work_id {
          <li><strong>{request.title}</strong>" ({request.operator}, asked by {request.asker})"</li>
        }
      </ul>
    }
    <footer>
      <button type="button" autofocus on.click={on.close()}>"Go back"</button>
      <button class="danger" ...>"Save anyway"</button>
    </footer>
  </dialog.AlertDialog>
}
