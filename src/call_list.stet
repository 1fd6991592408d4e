// Whom to contact next. It has one move for each day that needs one, so that the team doesn't ask
// three operators when one would do.
import time
import server/backend { Now, User }
import ./operators { ListedOperator }
import ./outlook { Suggestion }
import ./state { State }
import ./tracking { WaitingRequest }

// All that's open with one operator, so that one call can cover it. They stay on the list until
// they've answered.
pub data Call { operator: ListedOperator, to_ask: List<Suggestion>, waiting: List<WaitingRequest> }

// `stuck_days` counts the overloaded days that no call can help.
pub data CallList { calls: List<Call>, stuck_days: Int }

// The operator whose work is soonest is first.
export query get(user: User, db: State, now: Now) -> CallList {
  today = time.date(now)
  unresolved = outlook.unresolved(db, user, today)
  best_moves = unresolved
    .filter(it => it.standing is :to_ask)
    .map(it => copy outlook.suggestions(db, user, it.area_id, it.day, today)[0])
  waiting = tracking.all_waiting(db, user, today)

  plans = best_moves.map(it => copy it.item.plan) + waiting.map(it => copy it.item.plan)
  var calls = List<Call>()
  for plan in plans.sorted_by(it => it.day) {
    id = plan.operator_id
    if calls.any(call => call.operator.id == id) { continue }
    calls.push(Call {
      operator: operators.listed(db, user, id),
      to_ask: best_moves.filter(it => it.item.plan.operator_id == id),
      waiting: waiting.filter(it => it.item.plan.operator_id == id),
    })
  }

  CallList { calls, stuck_days: unresolved.count(it => it.standing is :stuck) }
}
