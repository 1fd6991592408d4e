// Requests that are waiting for an answer, with the buttons that follow them up.
import icons { Icon }
import widgets/relative_time { RelativeTime }
import ../../share/words
import ../../src/tracking { Concern, WaitingRequest }
import ../../src/work { Move }
import ./contact { ContactLine }
import ./mail_draft { MailDraftLink }
import ./request_dialogs { RequestDialog, Step }

// The dialog is here and not in a card, so that it stays open if someone else answers first.
pub view RequestList(requests: List<WaitingRequest>) {
  var open: (Step, WaitingRequest)? = none

  for request in requests key request.item.id {
    <RequestCard request={request} shows_contact={true} on.step={@open = (value, request)}/>
  }
  if @open is some((step, request)) {
    <RequestDialog step={step} request={request} on.close={@open = none}/>
  }
}

pub view RequestCard(request: WaitingRequest, shows_contact: Bool, on.step: Step) {
  live item = request.item
  live title = @item.plan.title

  <article class="task request tone-waiting">
    <div class="stack">
      <div>
        <a class="title" href="/work/{@item.id}">{@title}</a>
        <span class="badge toned">"Waiting for an answer"</span>
        <small>"{@item.operator} · {@item.area} · {words.points(@item.plan.points)}"</small>
      </div>
      <MoveLinks area_id={@item.plan.area_id} move={request.move}/>
      if shows_contact { <ContactLine operator={request.operator}/> }
      <p class="latest muted">
        "Asked by {request.asker}"
        if request.latest.event is :followed_up { ", and followed up by {request.latest.name}" }
        " · "
        <RelativeTime at={request.latest.at} is_past={true}/>
        if not request.latest.note.is_blank() { " · “{request.latest.note}”" }
      </p>
      if request.concern is some(concern) { <p class="concern warning">{explain(concern)}</p> }
    </div>
    <div class="row">
      <button aria-label="Record the answer for {@title}" on.click={on.step(:answer)}>
        "Record answer"
      </button>
      <button class="ghost" aria-label="Follow up on {@title}" on.click={on.step(:follow_up)}>
        "Follow up"
      </button>
      <MailDraftLink request={request}/>
      if request.may_withdraw {
        <button
          class="ghost"
          aria-label="Withdraw the request for {@title}"
          on.click={on.step(:withdraw)}
        >
          "Withdraw"
        </button>
      }
    </div>
  </article>
}

pub view MoveLinks(area_id: Str, move: Move) {
  <p class="move">
    <a href="/days/{area_id}/{move.from}">{words.day_with_year(move.from)}</a>
    <Icon name={icons.arrow_right}/>
    <span class="sr-only">" to "</span>
    <a href="/days/{area_id}/{move.to}">{words.day_with_year(move.to)}</a>
  </p>
}

table explain(concern: Concern) -> Str {
  :day_has_passed     => "One of these days has passed. Record what happened, or withdraw the request."
  :not_needed         => "The old day is now within its allowance, so this may no longer be needed."
  :new_day_overloaded => "The new day has become overloaded since this was asked."
  :time_to_chase      => "There's been no answer. It's time to follow up."
}
