// What the screens have to say, for the claims on their queries. It's written from the saved rows,
// with none of the indexes or helpers that the code uses, so that one slip can't be in both.
import time { Date }
import ../share/load { Load }
import ./call_list { Call }
import ./moves
import ./outlook { DaySummary, Standing, Suggestion }
import ./state { State }
import ./tracking { WaitingRequest }
import ./work { Move, Plan, Work }

// ## A day

pub spec fn is_on(work: Work, area_id: Str, day: Date) -> Bool {
  work.plan.area_id == area_id and work.plan.day == day and not work.is_canceled
}

pub spec fn work_on(db: State, area_id: Str, day: Date) -> [(Text, Work)] {
  db.work.entries().filter(((_, work)) => is_on(work, area_id, day))
}

// The points that have been asked to move away from the day.
pub spec fn leaving(db: State, area_id: Str, day: Date) -> Int {
  work_on(db, area_id, day)
    .sum(((_, work)) => if work.request is none { 0 } else { work.plan.points })
}

// The part of that which could still move, since its new day is today or later.
pub spec fn relief(db: State, area_id: Str, day: Date, today: Date) -> Int {
  work_on(db, area_id, day).sum(((_, work)) => {
    if work.request is some(request) and today <= request.to { work.plan.points } else { 0 }
  })
}

// How far over its allowance the day would be, if those moves were all agreed.
pub spec fn shortfall(db: State, area_id: Str, day: Date, today: Date) -> Int {
  allowance = db.areas.row(area_id)?.allowance else 0
  moves.points_on(db, area_id, day) - relief(db, area_id, day, today) - allowance
}

// Whether it would help this day to move the work `id` to the day `to`.
pub spec fn helps(db: State, area_id: Str, day: Date, id: Text, to: Date, today: Date) -> Bool {
  db.work.row(id) is some(work)
    and is_on(work, area_id, day)
    and moves.is_helpful(db, work, to, today)
}

pub spec fn some_move_helps(db: State, area_id: Str, day: Date, today: Date) -> Bool {
  any id: Text {
    any to: Date { helps(db, area_id, day, id, to, today) }
  }
}

pub spec fn standing(db: State, area_id: Str, day: Date, today: Date) -> Standing {
  allowance = db.areas.row(area_id)?.allowance else 0
  if moves.points_on(db, area_id, day) <= allowance { return :within }
  if day < today { return :passed }
  if shortfall(db, area_id, day, today) <= 0 { return :waiting }
  if some_move_helps(db, area_id, day, today) { :to_ask } else { :stuck }
}

pub spec fn is_load(db: State, area_id: Str, day: Date, load: Load) -> Bool {
  load.allowance == db.areas.row(area_id)?.allowance
    and load.planned == (db.planned.row((area_id, day)) else 0)
    and load.held == (db.held.row((area_id, day)) else 0)
}

pub spec fn is_summary(db: State, area_id: Str, day: Date, today: Date, shown: DaySummary) -> Bool {
  shown.area_id == area_id
    and shown.day == day
    and is_load(db, area_id, day, shown.load)
    and shown.leaving == leaving(db, area_id, day)
    and shown.standing == standing(db, area_id, day, today)
}

// Each overloaded day from today on, once, with the soonest first.
pub spec fn is_unresolved(db: State, today: Date, shown: [DaySummary]) -> Bool {
  are_true = every it in shown {
    moves.is_overloaded(db, (it.area_id, it.day), today)
      and is_summary(db, it.area_id, it.day, today, it)
  }

  misses_none = every key: (Text, Date) {
    if moves.is_overloaded(db, key, today) {
      any it in shown { (it.area_id, it.day) == key }
    }
  }

  are_true
    and misses_none
    and shown.all_distinct(it => (it.area_id, it.day))
    and every i in 1..shown.size { shown[i - 1].day <= shown[i].day }
}

// ## A day's moves

// Whether it's better to move the work `a` to `a_to` than `b` to `b_to`, for a day that's `needed`
// points short. This is the order in NOTES.md.
pub spec fn is_better(needed: Int, today: Date, a: Plan, a_to: Date, b: Plan, b_to: Date) -> Bool {
  (a_left, b_left) = (max(0, needed - a.points), max(0, needed - b.points))
  a_length = (a_to.day_number() - a.day.day_number()).abs()
  b_length = (b_to.day_number() - b.day.day_number()).abs()
  if a_left != b_left { return a_left < b_left }
  if (a_to == today) != (b_to == today) { return b_to == today }
  if a_length != b_length { return a_length < b_length }
  if a.points != b.points { return a.points < b.points }
  a_to > b_to
}

pub spec fn is_suggestion(
  db: State,
  area_id: Str,
  day: Date,
  today: Date,
  shown: Suggestion,
) -> Bool {
  helps(db, area_id, day, shown.item.id, shown.to, today)
    and shown.item.plan == db.work.row(shown.item.id)?.plan
    and is_load(db, area_id, day, shown.old_load)
    and is_load(db, area_id, shown.to, shown.new_load)
    and shown.left_over == max(0, shortfall(db, area_id, day, today) - shown.item.plan.points)
}

pub spec fn offers(shown: [Suggestion], id: Text, to: Date) -> Bool {
  any it in shown { it.item.id == id and it.to == to }
}

// Every move that would help the day and no other, with the best first.
pub spec fn are_suggestions(
  db: State,
  area_id: Str,
  day: Date,
  today: Date,
  shown: [Suggestion],
) -> Bool {
  are_true = every it in shown { is_suggestion(db, area_id, day, today, it) }
  misses_none = every id: Text {
    every to: Date {
      if helps(db, area_id, day, id, to, today) { offers(shown, id, to) }
    }
  }

  needed = shortfall(db, area_id, day, today)
  are_in_order = every i, later in shown {
    every earlier in shown[..i] {
      not is_better(needed, today, later.item.plan, later.to, earlier.item.plan, earlier.to)
    }
  }

  are_true and misses_none and are_in_order
}

// ## Waiting requests

pub spec fn is_waiting(db: State, shown: WaitingRequest) -> Bool {
  db.work.row(shown.item.id) is some(work)
    and work.request is some(request)
    and shown.item.plan == work.plan
    and shown.move == Move { from: work.plan.day, to: request.to }
}

// Every request that's waiting, however old, and no other.
pub spec fn are_waiting(db: State, shown: [WaitingRequest]) -> Bool {
  are_true = every it in shown { is_waiting(db, it) }
  misses_none = every id: Text {
    if db.work.row(id)?.request is not none {
      any it in shown { it.item.id == id }
    }
  }

  are_true and misses_none
}

// ## The call list

// The move is for a day that needs a request, and no move for that day is better.
pub spec fn is_best_move(db: State, today: Date, shown: Suggestion) -> Bool {
  plan = shown.item.plan
  needed = shortfall(db, plan.area_id, plan.day, today)
  has_no_better = every id: Text {
    every to: Date {
      if helps(db, plan.area_id, plan.day, id, to, today) and db.work.row(id) is some(other) {
        not is_better(needed, today, other.plan, to, plan, shown.to)
      }
    }
  }

  standing(db, plan.area_id, plan.day, today) is :to_ask
    and is_suggestion(db, plan.area_id, plan.day, today, shown)
    and has_no_better
}

pub spec fn day_of(shown: Suggestion) -> (Text, Date) {
  (shown.item.plan.area_id, shown.item.plan.day)
}

// One best move for each day that needs a request.
pub spec fn are_best_moves(db: State, today: Date, shown: [Suggestion]) -> Bool {
  are_best = every it in shown { is_best_move(db, today, it) }
  misses_none = every key: (Text, Date) {
    if standing(db, key.0, key.1, today) is :to_ask {
      any it in shown { day_of(it) == key }
    }
  }

  are_best and misses_none and shown.all_distinct(it => day_of(it))
}

// Each call has just its own operator's best moves, and each day that needs a request has one move.
pub spec fn are_calls(db: State, today: Date, calls: [Call]) -> Bool {
  are_best = every call in calls {
    every it in call.to_ask {
      is_best_move(db, today, it) and it.item.plan.operator_id == call.operator.id
    }
  }

  misses_none = every key: (Text, Date) {
    if standing(db, key.0, key.1, today) is :to_ask {
      any call in calls {
        any it in call.to_ask { day_of(it) == key }
      }
    }
  }

  has_one_per_day = every i, call in calls {
    call.to_ask.all_distinct(it => day_of(it)) and every earlier in calls[..i] {
      every it in call.to_ask {
        every other in earlier.to_ask { day_of(it) != day_of(other) }
      }
    }
  }

  are_best and misses_none and has_one_per_day
}

// Each request that's waiting is in its operator's call, and no other is.
pub spec fn follow_each_request(db: State, calls: [Call]) -> Bool {
  are_true = every call in calls {
    every it in call.waiting {
      is_waiting(db, it) and it.item.plan.operator_id == call.operator.id
    }
  }

  misses_none = every id: Text {
    if db.work.row(id)?.request is not none {
      any call in calls {
        any it in call.waiting { it.item.id == id }
      }
    }
  }

  are_true and misses_none
}

pub spec fn is_stuck_count(db: State, today: Date, count: Int) -> Bool {
  any days: List<DaySummary> {
    is_unresolved(db, today, days) and count == days.count(it => it.standing is :stuck)
  }
}
