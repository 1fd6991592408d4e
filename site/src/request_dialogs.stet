// The dialogs that take a waiting request further.
import calls { Seen }
import time { Date }
import widgets/toasts
import ../../share/refusals
import ../../share/words
import ../../src/plans { WorkItem }
import ../../src/requests
import ../../src/texts { Note }
import ../../src/tracking { WaitingRequest }
import ../../src/work { Outcome, Plan }
import ./forms { Field, FormButtons, FormDialog, NoteField }
import ./room_warning { RoomForm, plan_warning, room_check }
import ./wording

pub table Step | title: Str {
  answer       | "Record the answer"
  follow_up    | "Follow up"
  withdraw     | "Withdraw the request"
}

pub view RequestDialog(step: Step, request: WaitingRequest, on.close) {
  <FormDialog title={step.title} on.close={on.close()}>
    <p>
      "{request.item.operator} was asked to move "
      <strong>{request.item.plan.title}</strong>
      " {wording.from_to(request.move)}."
    </p>
    match step {
      :answer => <AnswerForm request={request} on.close={on.close()}/>
      :follow_up => <FollowUpForm request={request} on.close={on.close()}/>
      :withdraw => <WithdrawForm request={request} on.close={on.close()}/>
    }
  </FormDialog>
}

view AnswerForm(request: WaitingRequest, on.close) {
  live decision = calls.deciding_on(request.item)
  live old_day = words.day(request.move.from)
  live new_day = words.day(request.move.to)
  var chosen = ""
  var has_new_day_passed = request.has_new_day_passed
  var offered_day: Date? = none
  live room = room_check()

  fn save(seen: Seen<WorkItem>, outcome: Outcome, note: Note, was_done: Bool = false) {
    match outcome {
      :agreed => await save_agreement(seen, note, was_done)
      :offered(day) => if not await save_offer(seen, day, note) { return }
      else => await Server.requests.close(seen, outcome, note)
    }

    toasts.show("The answer has been recorded.", kind: :success)
    on.close()
  }

  fn save_agreement(seen: Seen<WorkItem>, note: Note, was_done: Bool) {
    await Server.requests.close(seen, :agreed, note, was_done: was_done) catch e {
      // Midnight may have come while the form was open.
      if e.code == refusals.new_day_has_passed { @has_new_day_passed = true }
      fail e
    }
  }

  // Returns false if it's waiting for a warning to be confirmed.
  fn save_offer(seen: Seen<WorkItem>, day: Date, note: Note) -> Bool {
    saved = await @room.save(
      confirmed => await Server.requests.close(seen, :offered(day), note, confirmed),
      () => await plan_warning(request.item.id, Plan { ..request.item.plan, day }),
    )
    saved is not none
  }

  <RoomForm room={@room} key={form_key(request)} on.submit={await save(@decision.seen, form)}>
    <fieldset class="answers">
      <legend>"What did they say?"</legend>
      <Answer
        outcome="agreed"
        chosen={edit @chosen}
        label="They agreed"
        effect="The work moves to {@new_day}, and stops counting on {@old_day}."
      />
      <Answer
        outcome="refused"
        chosen={edit @chosen}
        label="They refused this day"
        effect="It stays on {@old_day}, and {@new_day} is never suggested for it again."
      />
      <Answer
        outcome="cannot_move"
        chosen={edit @chosen}
        label="They can't move it at all"
        effect="It stays on {@old_day}, and is marked as fixed."
      />
      <Answer
        outcome="offered"
        chosen={edit @chosen}
        label="They offered another day"
        effect="It moves to that day, and {@new_day} is never suggested for it again."
      />
    </fieldset>
    if @chosen == "agreed" and @has_new_day_passed { <WasDone day={request.move.to}/> }
    if @chosen == "offered" { <OfferedDay request={request} day={edit @offered_day}/> }
    <NoteField placeholder="Who answered, and any reason that they gave"/>
    <FormButtons submit="Save answer" on.cancel={on.close()}/>
  </RoomForm>
}

// `outcome` is the name of one of Outcome's cases.
view Answer(outcome: Str, edit chosen: Text, label: Str, effect: Str) {
  <label>
    <input
      type="radio"
      name="outcome"
      value={outcome}
      checked={@chosen == outcome}
      on.change={@chosen = outcome}
      aria-label={label}
      required
    />
    <span><strong>{label}</strong><small>{effect}</small></span>
  </label>
}

view WasDone(day: Date) {
  <p class="alert warning" role="status">
    "{words.day_with_year(day)} has passed. If the work wasn't done then, record another answer or leave the request waiting."
  </p>
  <div>
    <label>
      <input type="checkbox" name="was_done"/>
      "The work was done on {words.day_with_year(day)}"
    </label>
  </div>
}

view OfferedDay(request: WaitingRequest, edit day: Date?) {
  <div class="pair">
    <Field
      label="Offered day"
      hint="From {words.day(request.move.from)}, it could move {wording.reach(request.item.plan)}."
      name="outcome.offered"
      type="date"
      value={edit @day}
      form-problem={if @day is none { "Enter the day that they offered." }}
    />
    <div role="status" class="offered-load">
      if @day is some(chosen) { <OfferedLoad item={request.item} day={chosen}/> }
    </div>
  </div>
}

view OfferedLoad(item: WorkItem, day: Date) {
  live day_load = Server.requests.load_if_offered(item.id, day)

  load = @day_load else return

  <p class="alert" class.warning={load.is_over()}>
    <span>
      "{item.area} on {words.day_with_year(day)} would have "
      <strong>{wording.load(load)}</strong>
      "."
    </span>
  </p>
}

view FollowUpForm(request: WaitingRequest, on.close) {
  live decision = calls.deciding_on(request.item)

  <form
    key={form_key(request)}
    on.submit={
      await Server.requests.follow_up(@decision.seen, form)
      on.close()
    }
  >
    <NoteField placeholder="Left a message. They'll check with the vessel."/>
    <FormButtons submit="Save follow-up" on.cancel={on.close()}/>
  </form>
}

view WithdrawForm(request: WaitingRequest, on.close) {
  live decision = calls.deciding_on(request.item)

  <form
    key={form_key(request)}
    on.submit={
      await Server.requests.close(@decision.seen, :withdrawn, form)
      toasts.show("The request has been withdrawn.", kind: :success)
      on.close()
    }
  >
    <p class="alert warning">
      "Tell the operator first. The room on {words.day(request.move.to)} can then be promised to someone else."
    </p>
    <NoteField placeholder="Why it's being withdrawn"/>
    <FormButtons submit="Withdraw request" on.cancel={on.close()}/>
  </form>
}

// What was typed about one request mustn't come back for a later one on the same work.
fn form_key(request: WaitingRequest) -> Text {
  asked_at = request.item.request?.asked.at else panic("the work is waiting")
  "{request.item.id} {asked_at}"
}
