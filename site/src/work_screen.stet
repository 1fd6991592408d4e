// One piece of work, and its history.
import calls
import widgets/dialog
import ../../share/words
import ../../src/days
import ../../src/plans { HistoryLine, WorkItem }
import ../../src/tracking
import ../../src/work { Plan }
import ./layout { Heading, Shell }
import ./request_list { RequestList }
import ./room_warning { WarningDialog, plan_warning, room_check }
import ./wording
import ./work_forms { EditWorkDialog, NewWorkDialog }

view WorkScreen(id: Text) at "/work/{id}" in Shell {
  live item = await Server.plans.one(id)
  live history = await Server.plans.history(id)
  live all_waiting = await Server.tracking.waiting()
  live plan = @item.plan
  live day = Server.days.summary(@plan.area_id, @plan.day)
  var is_editing = false
  var is_repeating = false

  <Heading title={@plan.title} detail={@item.area}>
    <button class="ghost" on.click={@is_repeating = true}>"Repeat on another day"</button>
    if @item.request is none {
      <CancelButton item={@item}/>
      <button on.click={@is_editing = true}>"Edit plan"</button>
    }
  </Heading>
  if @item.is_canceled {
    <p class="alert">"This work has been canceled, and doesn't count on any day."</p>
  }
  <dl class="stats facts">
    <div>
      <dt>"Operator"</dt><dd><a href="/operators/{@plan.operator_id}">{@item.operator}</a></dd>
    </div>
    if @plan.campaign_id is some(campaign_id) and @item.campaign is some(name) {
      <div><dt>"Campaign"</dt><dd><a href="/campaigns/{campaign_id}">{name}</a></dd></div>
    }
    <div><dt>"Day"</dt><dd>{words.day_with_year(@plan.day)}</dd></div>
    <div><dt>"Noise"</dt><dd>{words.points(@plan.points)}</dd></div>
    <div><dt>"Could move"</dt><dd>{wording.reach(@plan)}</dd></div>
  </dl>
  if @day is some(summary) and not @item.is_canceled {
    <div class="verdict tone-{summary.standing.name}">
      <div>
        <h2>{wording.standing(summary.standing)}</h2>
        <p>"{summary.area} on {words.day(summary.day)} has {wording.load(summary.load)}."</p>
      </div>
      <a class="button" href="/days/{summary.area_id}/{summary.day}">"Open the day"</a>
    </div>
  }
  <RequestList requests={@all_waiting.filter(it => it.item.id == id)}/>
  <section>
    <h2>"History"</h2>
    <ol class="history">
      for i, line in @history key i { <HistoryRow line={line}/> }
    </ol>
  </section>
  if @is_repeating {
    next_day = @plan.day.plus_days(1) else @plan.day
    <NewWorkDialog like={Plan { ..@plan, day: next_day }} on.close={@is_repeating = false}/>
  }
  if @is_editing {
    <EditWorkDialog item={@item} on.close={@is_editing = false}/>
  }
}

view CancelButton(item: WorkItem) {
  live decision = calls.deciding_on(item)
  live room = room_check()

  fn reinstate() {
    @room.press()
    _ = await @room.save(
      confirmed => await Server.plans.set_canceled(@decision.seen, false, confirmed),
      () => await plan_warning(item.id, item.plan),
    )
  }

  <WarningDialog room={@room} on.click={await reinstate()}/>
  if item.is_canceled {
    <button on.click={await reinstate()}>"Reinstate"</button>
  } else {
    <button
      class="ghost"
      on.click={
        question = "Has {item.operator} called off this work?"
        detail = "It will stop counting on {words.day(item.plan.day)}."
        if await dialog.confirm(question, detail, accept: "Yes, cancel it", decline: "Keep it") {
          await Server.plans.set_canceled(@decision.seen, true)
        }
      }
    >
      "Cancel work"
    </button>
  }
}

view HistoryRow(line: HistoryLine) {
  <li>
    <p><strong>{line.name}</strong>" {wording.deed(line)}."</p>
    if not line.note.is_blank() { <blockquote class="note">{line.note}</blockquote> }
    <small class="muted">{wording.moment(line.at)}</small>
  </li>
}
