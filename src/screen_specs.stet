// What the screens have to say, for the claims on their queries. It's written from the saved rows,
// with none of the indexes or helpers that the code uses, so that one slip can't be in both.
import time { Date }
import ../share/load { Load }
import ./moves
import ./outlook { DaySummary, Standing }
import ./state { State }
import ./work { Work }

// ## A day

pub spec fn is_on(work: Work, area_id: Str, day: Date) -> Bool {
  work.plan.area_id == area_id and work.plan.day == day and not work.is_canceled
}

pub spec fn work_on(db: State, area_id: Str, day: Date) -> [(Text, Work)] {
  db.work.entries().filter(((_, work)) => is_on(work, area_id, day))
}

// The points that have been asked to move away from the day.
pub spec fn leaving(db: State, area_id: Str, day: Date) -> Int {
  work_on(db, area_id, day)
    .sum(((_, work)) => if work.request is none { 0 } else { work.plan.points })
}

// How far over its allowance the day would be, if its requests were all agreed.
pub spec fn shortfall(db: State, area_id: Str, day: Date) -> Int {
  allowance = db.areas.row(area_id)?.allowance else 0
  moves.points_on(db, area_id, day) - leaving(db, area_id, day) - allowance
}

// Whether it would help this day to move the work `id` to the day `to`.
pub spec fn helps(db: State, area_id: Str, day: Date, id: Text, to: Date, today: Date) -> Bool {
  db.work.row(id) is some(work)
    and is_on(work, area_id, day)
    and moves.is_helpful(db, work, to, today)
}

pub spec fn some_move_helps(db: State, area_id: Str, day: Date, today: Date) -> Bool {
  any id: Text {
    any to: Date { helps(db, area_id, day, id, to, today) }
  }
}

pub spec fn standing(db: State, area_id: Str, day: Date, today: Date) -> Standing {
  allowance = db.areas.row(area_id)?.allowance else 0
  if moves.points_on(db, area_id, day) <= allowance { return :within }
  if day < today { return :passed }
  if shortfall(db, area_id, day) <= 0 { return :waiting }
  if some_move_helps(db, area_id, day, today) { :to_ask } else { :stuck }
}

pub spec fn is_load(db: State, area_id: Str, day: Date, load: Load) -> Bool {
  load.allowance == db.areas.row(area_id)?.allowance
    and load.planned == (db.planned.row((area_id, day)) else 0)
    and load.held == (db.held.row((area_id, day)) else 0)
}

pub spec fn is_summary(db: State, area_id: Str, day: Date, today: Date, shown: DaySummary) -> Bool {
  shown.area_id == area_id
    and shown.day == day
    and is_load(db, area_id, day, shown.load)
    and shown.leaving == leaving(db, area_id, day)
    and shown.standing == standing(db, area_id, day, today)
}

// Each overloaded day from today on, once, with the soonest first.
pub spec fn is_unresolved(db: State, today: Date, shown: [DaySummary]) -> Bool {
  are_true = every it in shown {
    moves.is_overloaded(db, (it.area_id, it.day), today)
      and is_summary(db, it.area_id, it.day, today, it)
  }

  misses_none = every key: (Text, Date) {
    if moves.is_overloaded(db, key, today) {
      any it in shown { (it.area_id, it.day) == key }
    }
  }

  are_true
    and misses_none
    and shown.all_distinct(it => (it.area_id, it.day))
    and every i in 1..shown.size { shown[i - 1].day <= shown[i].day }
}
