// A piece of work on a day's screen, with the days that it could be asked to move to.
import time { Date }
import ../../share/words
import ../../src/days { DayWork }
import ../../src/outlook { Suggestion }
import ../../src/work { Plan }
import ./wording

// `suggestions` has all of the day's, with the best first.
pub view WorkRow(work: DayWork, suggestions: List<Suggestion>, on.ask: Suggestion) {
  live item = work.item
  live own = suggestions.filter(it => it.item.id == @item.id).sorted_by(it => it.to)

  <li>
    <div class="stack">
      <div>
        <a class="title" href="/work/{@item.id}">{@item.plan.title}</a>
        <small>"{@item.operator} · {could_move(@item.plan)}"</small>
      </div>
      if @item.request is some(request) {
        <p>
          <span class="badge toned tone-waiting">"Asked to move to {words.day(request.to)}"</span>
        </p>
      }
      if @own.first() is some(any_move) {
        <div class="row moves">
          <span class="effect">"{wording.effect(any_move)}. Ask for"</span>
          for suggestion in @own key suggestion.to {
            <button
              class="small"
              aria-label="Ask to move {@item.plan.title} to {words.day(suggestion.to)}"
              data-tip="It has room for {words.points(suggestion.new_load.room())}"
              on.click={on.ask(suggestion)}
            >
              {words.day(suggestion.to)}
            </button>
          }
        </div>
      }
      <BlockedDays reason="No room on" days={work.full}/>
      if @item.campaign is some(campaign) {
        <BlockedDays reason="{campaign} is already working on" days={work.occupied}/>
      }
      for operator in Set.of(work.refused.map(it => copy it.operator)) key operator {
        <BlockedDays
          reason="{operator} refused"
          days={work.refused.filter(it => it.operator == operator).map(it => it.day)}
        />
      }
    </div>
    <strong class="number points">{words.points(@item.plan.points)}</strong>
  </li>
}

fn could_move(plan: Plan) -> Text {
  if plan.days_earlier + plan.days_later == 0 {
    "can't move"
  } else {
    "could move {wording.reach(plan)}"
  }
}

view BlockedDays(reason: Str, days: List<Date>) {
  if not days.is_empty() {
    <small class="muted blocked">"{reason} {days.map(it => words.day(it)).join(", ")}."</small>
  }
}
