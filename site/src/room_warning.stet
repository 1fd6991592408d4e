// The warning before a plan takes room that's held for a request. It has a part for each day.
import calls { CallError }
import widgets/dialog
import ../../share/refusals
import ../../share/words
import ../../src/held_room { Hold, Warning }
import ../../src/work { Plan }
import ./wording

// Each form or button that could take held room saves through one of these. A form draws a
// RoomForm for it, and a button calls `press` and draws a WarningDialog.
pub helper room_check() {
  pub var warning: List<Warning>? = none
  var confirmed: List<Hold> = []

  // A press confirms the requests in the warning that's open, and no others. This is apart from
  // `save`, since a form may stop the press before that, and the warning would then hide why.
  pub fn press() {
    shown = @warning.take() else []
    @confirmed = shown.flat_map(day => day.requests.map(it => copy it.hold))
  }

  // Calls `send` with what the press confirmed, and returns its result. If that's refused for held
  // room, this shows what `fetch_warning` gives, and returns none.
  pub fn save<T: Owned>(
    send: fn(List<Hold>) -> T fails CallError,
    fetch_warning: fn() -> List<Warning> fails CallError,
  ) -> T? {
    saved = await send(replace(edit @confirmed, [])) catch e {
      if e.code != refusals.takes_held_room { fail e }
      fetched = await fetch_warning()

      // The warning is fetched after the refusal, and by then there may be nothing to warn of.
      if fetched.is_empty() {
        fail calls.invalid("That day has just changed, and nothing was saved. Try again.")
      }

      @warning = fetched
      return none
    }

    some(saved)
  }

  pub fn go_back() { @warning = none }
}

// The warning about `plan`, as new work or in place of the work `id`.
pub fn plan_warning(id: Text?, plan: Plan) -> List<Warning> {
  warning = await Server.held_room.warning(id, plan)
  [warning else return []]
}

// The caller's `on.submit` runs after this one's.
pub view RoomForm(room: room_check, children: view(), ...form) {
  <form on.submit={room.press()} ...>
    children()
    <WarningDialog room={room}/>
  </form>
}

// Inside a form, "Save anyway" sends that form again. With dialog.confirm there'd be no second
// press, and the page would then say that what was typed may not have been saved.
pub view WarningDialog(room: room_check, ...button) {
  live title = "This takes room that has been promised"

  warning = room.warning else return

  <dialog.AlertDialog
    aria-label={@title}
    class="form-dialog room-warning"
    on.close={room.go_back()}
  >
    <h2>{@title}</h2>
    for i, part in warning key i {
      <p>
        "{part.area} on {words.day_with_year(part.day)} would have "
        <strong>{wording.load(part.load)}</strong>
        ". Room there is held for:"
      </p>
      <ul>
        for request in part.requests key request.hold.work_id {
          <li><strong>{request.title}</strong>" ({request.operator}, asked by {request.asker})"</li>
        }
      </ul>
    }
    <footer>
      <button type="button" autofocus on.click={room.go_back()}>"Go back"</button>
      <button class="danger" ...>"Save anyway"</button>
    </footer>
  </dialog.AlertDialog>
}
