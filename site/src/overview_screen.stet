// The first screen: two weeks of each area, and every overloaded day that's still to come.
import icons { Icon }
import time { Date }
import ../../share/words
import ../../src/days { Overview }
import ../../src/outlook { DaySummary, Standing }
import ../../src/tracking
import ./day_bars { DayBars, DayLabels, Legend }
import ./layout { Heading, Shell }
import ./wording

view OverviewScreen(start: Date? = none) at "/" in Shell {
  live overview = await Server.days.overview(start)
  live waiting = await Server.tracking.waiting()

  <Heading title="Overview" detail={words.full_day(@overview.today)}/>
  if @overview.areas.is_empty() {
    <GettingStarted/>
  } else {
    <dl class="stats">
      <div><dt>"Overloaded days"</dt><dd>"{@overview.unresolved.size}"</dd></div>
      for standing in [Standing.to_ask, :waiting, :stuck] {
        <div class="tone-{standing.name}">
          <dt><span class="dot"></span>{wording.standing(standing)}</dt>
          <dd>"{@overview.unresolved.count(it => it.standing == standing)}"</dd>
        </div>
      }
    </dl>
    <Attention count={@waiting.count(it => it.concern is not none)}/>
    <Fortnight overview={@overview}/>
    <section>
      <h2>"Unresolved days"</h2>
      if @overview.unresolved.is_empty() {
        <p class="empty">"All quiet. Every day from today on is within its allowance."</p>
      }
      <ul class="list unresolved">
        for summary in @overview.unresolved key (summary.area_id, summary.day) {
          <UnresolvedRow summary={summary} today={@overview.today}/>
        }
      </ul>
    </section>
  }
}

// A day that's waiting for answers looks taken care of, even when its requests have gone quiet.
view Attention(count: Int) {
  if count > 0 {
    <p class="alert warning">
      <span>
        "{count.with_noun("waiting request needs", "waiting requests need")} attention. "
        <a href="/call-list">"Open the call list"</a>
      </span>
    </p>
  }
}

view GettingStarted() {
  <div class="card stack">
    <h2>"Three steps to the first quiet day"</h2>
    <ol>
      <li>
        "A coordinator adds the "<a href="/areas">"sea areas"</a>", each with its daily allowance."
      </li>
      <li>"Liaisons list the "<a href="/operators">"operators"</a>", and who to ask at each."</li>
      <li>
        "They enter the "
        <a href="/work">"planned work"</a>
        ". Any overloaded day then shows up here."
      </li>
    </ol>
  </div>
}

view Fortnight(overview: Overview) {
  live first = overview.days.first() else overview.today

  <section>
    <header>
      <h2>"Two weeks from {words.day_with_year(@first)}"</h2>
      <nav class="row" aria-label="Weeks">
        if @first != overview.today { <a class="button ghost" href="/">"Today"</a> }
        if @first.plus_days(-7) is some(earlier) {
          <a class="button icon" href="/?start={earlier}" aria-label="A week earlier">
            <Icon name={icons.chevron_left}/>
          </a>
        }
        if @first.plus_days(7) is some(later) {
          <a class="button icon" href="/?start={later}" aria-label="A week later">
            <Icon name={icons.chevron_right}/>
          </a>
        }
      </nav>
    </header>
    <div class="scrolls">
      <div class="fortnight">
        <div class="area"></div>
        <DayLabels days={overview.days} marked={overview.today}/>
        for area in overview.areas {
          <div class="area">
            <strong>{area.name}</strong><small class="muted">"{area.allowance} a day"</small>
          </div>
          <DayBars days={area.days}/>
        }
      </div>
    </div>
    <Legend/>
  </section>
}

view UnresolvedRow(summary: DaySummary, today: Date) {
  <li class="tone-{summary.standing.name}">
    <div>
      <a href="/days/{summary.area_id}/{summary.day}">"{words.day(summary.day)}, {summary.area}"</a>
      <small>
        "{wording.days_ahead(summary.day, today)} · {wording.load(summary.load)}"
        if summary.leaving > 0 { " · {summary.leaving} asked to move" }
      </small>
    </div>
    <span class="badge toned">{wording.standing(summary.standing)}</span>
  </li>
}
