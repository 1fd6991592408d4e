// The operators to contact next, with what to ask each.
import ../../share/words
import ../../src/call_list { Call }
import ../../src/outlook { Suggestion }
import ../../src/tracking { WaitingRequest }
import ../../src/work { Move }
import ./ask_dialog { AskDialog }
import ./contact { ContactCard }
import ./layout { Heading, Shell }
import ./request_dialogs { RequestDialog, Step }
import ./request_list { MoveLinks, RequestCard }
import ./wording

view CallListScreen() at "/call-list" in Shell {
  live list = await Server.call_list.get()
  var asking: Suggestion? = none
  var open: (Step, WaitingRequest)? = none

  <Heading
    title="Call list"
    detail="The best move for each overloaded day, and the requests that are waiting, soonest first."
  />
  if @list.stuck_days > 0 {
    <p class="alert">
      <span>
        "No single move would help {@list.stuck_days.with_noun("overloaded day", "overloaded days")}. "
        <a href="/">"See the overview"</a>
      </span>
    </p>
  }
  if @list.calls.is_empty() { <p class="empty">"There's nobody to call right now."</p> }
  for call in @list.calls key call.operator.id {
    <CallSection call={call} on.ask={@asking = value} on.step={@open = value}/>
  }
  if @asking is some(suggestion) {
    <AskDialog suggestion={suggestion} on.close={@asking = none}/>
  }
  if @open is some((step, request)) {
    <RequestDialog step={step} request={request} on.close={@open = none}/>
  }
}

view CallSection(call: Call, on.ask: Suggestion, on.step: (Step, WaitingRequest)) {
  <section class="call">
    <h2><a href="/operators/{call.operator.id}">{call.operator.details.name}</a></h2>
    <ContactCard operator={call.operator.details}/>
    for suggestion in call.to_ask key suggestion.item.id {
      <SuggestionCard suggestion={suggestion} on.ask={on.ask(suggestion)}/>
    }
    for request in call.waiting key request.item.id {
      <RequestCard request={request} shows_contact={false} on.step={on.step((value, request))}/>
    }
  </section>
}

view SuggestionCard(suggestion: Suggestion, on.ask) {
  live item = suggestion.item
  live plan = @item.plan

  <article class="task suggestion tone-to_ask">
    <div class="stack">
      <div>
        <a class="title" href="/work/{@item.id}">{@plan.title}</a>
        <span class="badge toned">"To ask"</span>
        <small>"{@item.area} · {words.points(@plan.points)}"</small>
      </div>
      <MoveLinks area_id={@plan.area_id} move={Move { from: @plan.day, to: suggestion.to }}/>
      <p class="effect muted">
        "{words.day(@plan.day)} is {suggestion.old_load.excess()} over. {wording.effect(suggestion)}."
      </p>
    </div>
    <div class="row">
      <button class="primary" aria-label="Ask to move {@plan.title}" on.click={on.ask()}>
        "Ask to move"
      </button>
      <a class="button ghost" href="/days/{@plan.area_id}/{@plan.day}">"Other moves"</a>
    </div>
  </article>
}
