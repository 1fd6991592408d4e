// What the overview and a day's own screen show.
import time { Date }
import server/backend { Now, User }
import ./access
import ./moves { Obstacle }
import ./outlook { DaySummary, Suggestion }
import ./plans { WorkItem }
import ./request_log
import ./screen_specs
import ./state { State }
import ./work { Work }

export query summary(user: User, db: State, now: Now, area_id: Text, day: Date) -> DaySummary {
  claim if succeeds {
    screen_specs.is_summary(db, area_id, day, time.date(now), result)
  }

  outlook.summary(db, user, area_id, day, time.date(now))
}

// `nearby` has the day itself, between the days on either side of it.
pub data DayDetail {
  summary: DaySummary,
  nearby: List<DaySummary>,
  work: List<DayWork>,
  suggestions: List<Suggestion>,
}

// The days in the work's reach that aren't suggested are each in one list, the first that applies.
pub data DayWork { item: WorkItem, refused: List<Refusal>, occupied: List<Date>, full: List<Date> }

// `operator` is the one who refused, and may no longer have the work.
pub data Refusal { day: Date, operator: Text }

const days_on_each_side = 4

export query one(user: User, db: State, now: Now, area_id: Text, day: Date) -> DayDetail {
  claim if succeeds {
    screen_specs.is_summary(db, area_id, day, time.date(now), result.summary)
  }

  claim if succeeds {
    screen_specs.are_suggestions(db, area_id, day, time.date(now), result.suggestions)
  }

  // The screen draws each move under its work, so work that was left out would hide its moves.
  claim if succeeds {
    every (id, _) in screen_specs.work_on(db, area_id, day) {
      any it in result.work { it.item.id == id }
    }
  }

  claim if succeeds {
    every it in result.nearby {
      screen_specs.is_summary(db, area_id, it.day, time.date(now), it)
    }
  }

  today = time.date(now)
  nearby = days_from(day, -days_on_each_side, days_on_each_side)
  DayDetail {
    summary: outlook.summary(db, user, area_id, day, today),
    nearby: nearby.map(it => outlook.summary(db, user, area_id, it, today)),
    work: access.work_on(db, user, area_id, day)
      .map(((id, work)) => day_work(db, user, id, work, today)),
    suggestions: outlook.suggestions(db, user, area_id, day, today),
  }
}

fn day_work(db: State, user: User, id: Str, work: Work, today: Date) -> DayWork {
  claim if succeeds { result.item.id == id }

  refused = blocked_days(db, work, today, :refused)
  DayWork {
    item: plans.item(db, user, id, work),
    occupied: blocked_days(db, work, today, :occupied),
    full: blocked_days(db, work, today, :no_room),
    refused: refused.map(day => Refusal {
      day,
      operator: request_log.refused_by(db, user, work, day),
    }),
  }
}

fn blocked_days(db: State, work: Work, today: Date, reason: Obstacle) -> List<Date> {
  moves.days_in_reach(work.plan)
    .filter(to => to != work.plan.day and moves.obstacle(db, work, to, today) == reason)
}

pub data AreaDays { key id: Text, name: Text, allowance: Int, days: List<DaySummary> }

pub data Overview {
  today: Date,
  days: List<Date>,
  areas: List<AreaDays>,
  unresolved: List<DaySummary>,
}

// This has two weeks from `start`, or else from today. `unresolved` isn't limited to those.
export query overview(user: User, db: State, now: Now, start: Date?) -> Overview {
  claim if succeeds {
    screen_specs.is_unresolved(db, time.date(now), result.unresolved)
  }

  claim if succeeds {
    every area in result.areas {
      every it in area.days {
        screen_specs.is_summary(db, area.id, it.day, time.date(now), it)
      }
    }
  }

  today = time.date(now)
  days = days_from(start else today, 0, 13)
  areas = access.areas(db, user).map(((id, area)) => AreaDays {
    id,
    name: area.name,
    allowance: area.allowance,
    days: days.map(day => outlook.summary(db, user, id, day, today)),
  })

  Overview { today, days, areas, unresolved: outlook.unresolved(db, user, today) }
}

// The days from `first` to `last` days after `day`, as far as the calendar goes.
fn days_from(day: Date, first: Int, last: Int) -> List<Date> {
  var days = List<Date>()
  for offset in first..=last { days.push(day.plus_days(offset) else continue) }
  days
}
