part of call_list

spec fn has_call(calls: [Call], operator_id: Text) -> Bool {
  any call in calls { call.operator.id == operator_id }
}

// The call has all of its operator's moves and requests, and nobody else's.
spec fn is_whole(call: Call, best_moves: [Suggestion], waiting: [WaitingRequest]) -> Bool {
  identical(call.to_ask, best_moves.filter(it => it.item.plan.operator_id == call.operator.id))
    and identical(call.waiting, waiting.filter(it => it.item.plan.operator_id == call.operator.id))
}

// Grouping the moves by operator neither loses nor repeats one.
proof fn keeps_each_move(
  db: State,
  today: Date,
  best_moves: [Suggestion],
  waiting: [WaitingRequest],
  calls: [Call],
) {
  require screen_specs.are_best_moves(db, today, best_moves)
  require calls.all_distinct(call => call.operator.id)
  require every call in calls { is_whole(call, best_moves, waiting) }
  require every it in best_moves { has_call(calls, it.item.plan.operator_id) }
  claim screen_specs.are_calls(db, today, calls)

  prove every it in best_moves {
    any call in calls {
      any other in call.to_ask { identical(it, other) }
    }
  }

  prove every call in calls { call.to_ask.all_distinct(it => screen_specs.day_of(it)) }
}
