// The dialogs that take a waiting request further.
import calls
import widgets/toasts
import ../../share/words
import ../../src/requests
import ../../src/tracking { WaitingRequest }
import ./forms { FormButtons, FormDialog, NoteField }
import ./wording

pub table Step | title: Str {
  answer       | "Record the answer"
  follow_up    | "Follow up"
  withdraw     | "Withdraw the request"
}

pub view RequestDialog(step: Step, request: WaitingRequest, on.close) {
  <FormDialog title={step.title} on.close={on.close()}>
    <p>
      "{request.item.operator} was asked to move "
      <strong>{request.item.plan.title}</strong>
      " {wording.from_to(request.move)}."
    </p>
    match step {
      :answer => <AnswerForm request={request} on.close={on.close()}/>
      :follow_up => <FollowUpForm request={request} on.close={on.close()}/>
      :withdraw => <WithdrawForm request={request} on.close={on.close()}/>
    }
  </FormDialog>
}

view AnswerForm(request: WaitingRequest, on.close) {
  live decision = calls.deciding_on(request.item)
  live old_day = words.day(request.move.from)
  live new_day = words.day(request.move.to)

  <form
    key={form_key(request)}
    on.submit={
      await Server.requests.close(@decision.seen, form)
      toasts.show("The answer has been recorded.", kind: :success)
      on.close()
    }
  >
    <fieldset class="answers">
      <legend>"What did they say?"</legend>
      <Answer
        outcome="agreed"
        label="They agreed"
        effect="The work moves to {@new_day}, and stops counting on {@old_day}."
      />
      <Answer
        outcome="refused"
        label="They refused this day"
        effect="It stays on {@old_day}, and {@new_day} is never suggested for it again."
      />
      <Answer
        outcome="cannot_move"
        label="They can't move it at all"
        effect="It stays on {@old_day}, and is marked as fixed."
      />
    </fieldset>
    <NoteField placeholder="Who answered, and any reason that they gave"/>
    <FormButtons submit="Save answer" on.cancel={on.close()}/>
  </form>
}

// `outcome` is the name of one of Outcome's cases.
view Answer(outcome: Str, label: Str, effect: Str) {
  <label>
    <input type="radio" name="outcome" value={outcome} aria-label={label} required/>
    <span><strong>{label}</strong><small>{effect}</small></span>
  </label>
}

view FollowUpForm(request: WaitingRequest, on.close) {
  live decision = calls.deciding_on(request.item)

  <form
    key={form_key(request)}
    on.submit={
      await Server.requests.follow_up(@decision.seen, form)
      on.close()
    }
  >
    <NoteField placeholder="Left a message. They'll check with the vessel."/>
    <FormButtons submit="Save follow-up" on.cancel={on.close()}/>
  </form>
}

view WithdrawForm(request: WaitingRequest, on.close) {
  live decision = calls.deciding_on(request.item)

  <form
    key={form_key(request)}
    on.submit={
      await Server.requests.close(@decision.seen, :withdrawn, form)
      toasts.show("The request has been withdrawn.", kind: :success)
      on.close()
    }
  >
    <p class="alert warning">
      "Tell the operator first. The room on {words.day(request.move.to)} can then be promised to someone else."
    </p>
    <NoteField placeholder="Why it's being withdrawn"/>
    <FormButtons submit="Withdraw request" on.cancel={on.close()}/>
  </form>
}

// What was typed about one request mustn't come back for a later one on the same work.
fn form_key(request: WaitingRequest) -> Text {
  asked_at = request.item.request?.asked.at else panic("the work is waiting")
  "{request.item.id} {asked_at}"
}
