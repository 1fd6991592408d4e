// One day in one area: what's on it, and which moves would help.
import time { Date }
import ../../share/words
import ../../src/days
import ../../src/outlook { DaySummary, Suggestion }
import ../../src/tracking
import ./ask_dialog { AskDialog }
import ./day_bars { DayBars, DayLabels, Legend }
import ./day_work { WorkRow }
import ./layout { Heading, Shell }
import ./request_list { RequestList }
import ./wording

view DayScreen(area_id: Text, day: Date) at "/days/{area_id}/{day}" in Shell {
  live detail = await Server.days.one(area_id, day)
  live all_waiting = await Server.tracking.waiting()
  live requests = @all_waiting.filter(
    it => it.item.plan.area_id == area_id and (it.move.from == day or it.move.to == day)
  )
  live summary = @detail.summary
  var asking: Suggestion? = none

  <Heading title={words.full_day(day)} detail={@summary.area}/>
  <div class="verdict tone-{@summary.standing.name}">
    <div>
      <h2>{wording.load(@summary.load)}</h2>
      <p>{advice(@summary, @detail.suggestions.first())}</p>
    </div>
    if @summary.standing is :to_ask and @detail.suggestions.first() is some(best) {
      <button class="primary" on.click={@asking = best}>"Ask {best.item.operator}"</button>
    }
  </div>
  <div class="stack">
    <div class="scrolls">
      <div class="nearby">
        <DayLabels days={@detail.nearby.map(it => it.day)} marked={day}/>
        <DayBars days={@detail.nearby} current={day}/>
      </div>
    </div>
    <Legend/>
  </div>
  <RequestList requests={@requests}/>
  <section>
    <h2>"Planned on this day"</h2>
    if @detail.work.is_empty() { <p class="empty">"No work is planned on this day."</p> }
    <ul class="list day-work">
      for work in @detail.work key work.item.id {
        <WorkRow work={work} suggestions={@detail.suggestions} on.ask={@asking = value}/>
      }
    </ul>
  </section>
  if @asking is some(suggestion) {
    <AskDialog suggestion={suggestion} on.close={@asking = none}/>
  }
}

fn advice(summary: DaySummary, best: Suggestion?) -> Text {
  match summary.standing {
    :within =>
      "This day is within its allowance, with room for {words.points(summary.load.room())}."
    :to_ask => {
      move = best else panic("a day is only to ask if it has a suggestion")
      "Try “{move.item.plan.title}” on {words.day(move.to)} first. {wording.effect(move)}."
    }
    :waiting => "The requests that are waiting will settle this day, if they're agreed."
    :stuck => "No single move would help. The work is fixed, has been asked or refused, or doesn't fit on another day."
    :passed => "This day has passed."
  }
}
