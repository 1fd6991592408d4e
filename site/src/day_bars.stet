// A row of days, each drawn as a bar against the area's allowance.
import time { Date }
import ../../share/words
import ../../src/outlook { DaySummary }
import ./wording

pub view DayLabels(days: List<Date>, marked: Date) {
  <div class="days labels" aria-hidden="true">
    for day in days key day {
      <span class.marked={day == marked} class.weekend={day.weekday() > 5}>
        <small>{words.weekday(day)}</small>
        "{day.day} {words.month(day)}"
      </span>
    }
  </div>
}

// A row has one scale, which leaves some space above the allowance and fits its loudest day.
pub view DayBars(days: List<DaySummary>, current: Date? = none) {
  live top = days.map(it => max(it.load.total(), it.load.allowance * 5 / 4)).max() else 0

  <div class="days">
    for summary in days key summary.day {
      <DayBar summary={summary} top={max(@top, 1)} is_current={summary.day == current}/>
    }
  </div>
}

view DayBar(summary: DaySummary, top: Int, is_current: Bool) {
  live load = summary.load
  live description = "{summary.area}, {words.day(summary.day)}: {wording.load(@load)}"

  <a
    href="/days/{summary.area_id}/{summary.day}"
    class="day tone-{summary.standing.name}"
    aria-label={@description}
    aria-current={if is_current { "date" }}
    data-tip="{@description}. {wording.standing(summary.standing)}."
  >
    <span class="plot">
      <span
        class="part staying"
        style.height="{percent(@load.planned - summary.leaving, top)}%"
      ></span>
      <span class="part leaving" style.height="{percent(summary.leaving, top)}%"></span>
      <span class="part held" style.height="{percent(@load.held, top)}%"></span>
      <span class="allowance" style.bottom="{percent(@load.allowance, top)}%"></span>
    </span>
    <span class="total" class.silent={@load.total() == 0}>"{@load.total()}"</span>
  </a>
}

fn percent(points: Int, top: Int) -> F64 { F64(points * 1_000 / top) / 10.0 }

pub view Legend() {
  <ul class="legend">
    <li><span class="part staying"></span>"Planned"</li>
    <li><span class="part leaving"></span>"Asked to move away"</li>
    <li><span class="part held"></span>"Held for a requested move"</li>
    <li><span class="allowance"></span>"Allowance"</li>
  </ul>
}
