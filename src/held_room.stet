// Room that's held for a request has been promised to an operator. A plan can still take it, but
// only once its author has been warned.
import time { Date }
import ./moves
import ./state { State }
import ./work { Plan, Request, Work }

// One waiting request. If it's withdrawn and made again, that's another.
pub data Hold { work_id: Text, request: Request }

// Rule 15 in NOTES.md, from the loads before and after a change, whatever that was.
pub spec fn takes_only(before: State, after: State, today: Date, confirmed: [Hold]) -> Bool {
  every work_id: Text {
    if before.work.row(work_id) is some(work) and work.request is some(request) {
      key = (work.plan.area_id, request.to)
      is_taken = moves.is_overloaded(after, key, today)
        and moves.points_on(after, key.0, key.1) > moves.points_on(before, key.0, key.1)
      if is_taken { confirmed.has(Hold { work_id, request }) }
    }
  }
}

// Whether new work would overload a day on which room is held for a request that isn't `confirmed`.
pub spec fn needs_warning(db: State, plan: Plan, confirmed: [Hold]) -> Bool {
  db.areas.row(plan.area_id) is some(area)
    and moves.points_on(db, plan.area_id, plan.day) + plan.points > area.allowance
    and any work_id: Text {
      db.work.row(work_id) is some(work)
        and work.plan.area_id == plan.area_id
        and work.request is some(request)
        and request.to == plan.day
        and not confirmed.has(Hold { work_id, request })
    }
}
