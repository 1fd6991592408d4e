// Whom to contact next. It has one move for each day that needs one, so that the team doesn't ask
// three operators when one would do.
import time { Date }
import unicode
import server/backend { Now, User }
import ./operators { ListedOperator }
import ./outlook { DaySummary, Suggestion }
import ./screen_specs
import ./state { State }
import ./tracking { WaitingRequest }
import ./work { Move }

part proofs/call_list

// All that's open with one operator, so that one call can cover it. They stay on the list until
// they've answered.
pub data Call { operator: ListedOperator, to_ask: List<Suggestion>, waiting: List<WaitingRequest> }

// `stuck_days` counts the overloaded days that no call can help.
pub data CallList { calls: List<Call>, stuck_days: Int }

export query get(user: User, db: State, now: Now) -> CallList {
  claim if succeeds { screen_specs.are_calls(db, time.date(now), result.calls) }
  claim if succeeds { screen_specs.follow_each_request(db, result.calls) }
  claim if succeeds {
    screen_specs.is_stuck_count(db, time.date(now), result.stuck_days)
  }

  today = time.date(now)
  unresolved = outlook.unresolved(db, user, today)
  best_moves = best_moves_for(db, user, unresolved, today)
  waiting = tracking.all_waiting(db, user, today)
  calls = by_operator(db, user, best_moves, waiting)
  proof keeps_each_move(db, today, best_moves, waiting, calls)
  CallList { calls, stuck_days: unresolved.count(it => it.standing is :stuck) }
}

// The operator who has the move that's due soonest is first, and ties go by name.
fn by_operator(
  db: State,
  user: User,
  best_moves: [Suggestion],
  waiting: [WaitingRequest],
) -> List<Call> {
  claim if succeeds { result.all_distinct(call => call.operator.id) }
  claim if succeeds {
    every call in result { is_whole(call, best_moves, waiting) }
  }

  claim if succeeds {
    every it in best_moves { has_call(result, it.item.plan.operator_id) }
  }

  claim if succeeds {
    every it in waiting { has_call(result, it.item.plan.operator_id) }
  }

  plans = best_moves.map(it => copy it.item.plan) + waiting.map(it => copy it.item.plan)
  var calls = List<Call>()
  for plan in plans {
    id = plan.operator_id
    if calls.any(call => call.operator.id == id) { continue }
    calls.push(Call {
      operator: operators.listed(db, user, id),
      to_ask: best_moves.filter(it => it.item.plan.operator_id == id),
      waiting: waiting.filter(it => it.item.plan.operator_id == id),
    })
  }

  calls.sorted_by(call => (first_due(call), unicode.name_key(call.operator.details.name)))
}

fn first_due(call: Call) -> Date {
  days = call.to_ask.map(due) + call.waiting.map(it => it.move.due())
  days.min() else panic("a call has a move")
}

fn due(suggestion: Suggestion) -> Date {
  Move { from: suggestion.item.plan.day, to: suggestion.to }.due()
}

// The one that's due soonest is first, and ties stay in the order of `unresolved`.
fn best_moves_for(
  db: State,
  user: User,
  unresolved: [DaySummary],
  today: Date,
) -> List<Suggestion> {
  proved require screen_specs.is_unresolved(db, today, unresolved)
  claim if succeeds { screen_specs.are_best_moves(db, today, result) }

  to_ask = unresolved.filter(it => it.standing is :to_ask)
  prove to_ask.all_distinct(it => (it.area_id, it.day))
  best = to_ask.map(it => best_move(db, user, it.area_id, it.day, today))
  prove every i, it in best {
    screen_specs.day_of(it) == (to_ask[i].area_id, to_ask[i].day)
  }

  prove screen_specs.are_best_moves(db, today, best)
  best.sorted_by(due)
}

fn best_move(db: State, user: User, area_id: Str, day: Date, today: Date) -> Suggestion {
  proved require screen_specs.standing(db, area_id, day, today) is :to_ask
  claim if succeeds {
    screen_specs.is_best_move(db, today, result) and screen_specs.day_of(result) == (area_id, day)
  }

  copy outlook.suggestions(db, user, area_id, day, today)[0]
}
