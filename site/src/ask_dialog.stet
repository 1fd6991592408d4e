// Recording a request.
import calls
import widgets/toasts
import ../../share/load { Load }
import ../../share/words
import ../../src/operators
import ../../src/outlook { Suggestion }
import ../../src/requests
import ./contact { ContactCard }
import ./forms { FormButtons, FormDialog, NoteField }

// The caller passes its own copy of the suggestion. If another liaison takes the room meanwhile,
// the dialog then stays as it was, and the server says what has happened.
pub view AskDialog(suggestion: Suggestion, on.close) {
  live item = suggestion.item
  live decision = calls.deciding_on(@item)
  live operator = Server.operators.one(@item.plan.operator_id)
  live old_day = words.day_with_year(@item.plan.day)
  live new_day = words.day_with_year(suggestion.to)

  <FormDialog title="Ask {@item.operator} to move" on.close={on.close()}>
    <p><strong>{@item.plan.title}</strong>", {words.points(@item.plan.points)} in {@item.area}"</p>
    <dl class="effects">
      <div>
        <dt>"From {@old_day}"</dt>
        <dd>{load_change(suggestion.old_load, -@item.plan.points)}</dd>
        <dd class="muted">"Only once they agree"</dd>
      </div>
      <div>
        <dt>"To {@new_day}"</dt>
        <dd>{load_change(suggestion.new_load, @item.plan.points)}</dd>
        <dd class="muted">"Held from now on"</dd>
      </div>
    </dl>
    if @operator is some(listed) { <ContactCard operator={listed.details}/> }
    <form
      key={(@item.id, suggestion.to)}
      on.submit={
        await Server.requests.ask(@decision.seen, suggestion.to, form)
        toasts.show("The room on {@new_day} is held. Now ask {@item.operator}.", kind: :success)
        on.close()
      }
    >
      <NoteField placeholder="Anything that the rest of the team should know"/>
      <p class="muted">
        "Record this before you call, so that nobody else can promise the same room."
      </p>
      <FormButtons submit="Record request" on.cancel={on.close()}/>
    </form>
  </FormDialog>
}

fn load_change(load: Load, points: Int) -> Text {
  "{load.total()} → {load.total() + points} of {load.allowance}"
}
