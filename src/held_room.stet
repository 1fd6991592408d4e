// Room that's held for a request has been promised to an operator. A plan can still take it, but
// only once its author has been warned. A change to one piece of work or to many is first turned
// into `LoadChange`s, and then `at_stake` decides both what's refused and what the warning says.
import calls
import time { Date }
import server/backend { Now, User }
import ../share/load { Load }
import ../share/refusals
import ./access
import ./account
import ./load_changes { LoadChange, Replacement }
import ./moves
import ./state { State }
import ./work { Plan, Request }

// One waiting request. If it's withdrawn and made again, that's another.
pub data Hold { work_id: Text, request: Request }

pub data HeldRequest { hold: Hold, title: Text, operator: Text, asker: Text }

// `load` is what the day would have after the change.
pub data Warning { area: Text, day: Date, load: Load, requests: List<HeldRequest> }

// What to tell someone who wants `plan` to count, as new work or else in place of the work `id`. A
// plan only raises its own day, so there's one warning at most.
export query warning(user: User, db: State, now: Now, id: Text?, plan: Plan) -> Warning? {
  _ = access.area(db, user, plan.area_id)  // An unknown area is refused before unknown work.
  was = if id is some(work_id) { access.work(db, user, work_id).counted_plan() } else { none }
  changes = load_changes.of(db, user, [Replacement { was, now: plan }])
  warnings_for(db, user, changes, time.date(now)).pop()
}

// A warning for each day on which `changes` take held room.
pub fn warnings_for(db: State, user: User, changes: [LoadChange], today: Date) -> List<Warning> {
  changes.filter_map(change => {
    holds = at_stake(db, user, change, today)
    if holds.is_empty() { return none }
    Warning {
      area: change.area,
      day: change.day,
      load: change.after,
      requests: describe(db, user, holds),
    }
  })
}

fn describe(db: State, user: User, holds: [Hold]) -> List<HeldRequest> {
  holds.map(hold => {
    held = access.work(db, user, hold.work_id).plan
    HeldRequest {
      hold,
      title: held.title,
      operator: access.operator(db, user, held.operator_id).name,
      asker: account.name_of(db, hold.request.asked.by),
    }
  })
}

// Refuses `changes` unless each request that their warnings would name is `confirmed`.
pub fn check(db: State, user: User, changes: [LoadChange], today: Date, confirmed: [Hold]) {
  claim succeeds == every change in changes { is_confirmed(db, change, today, confirmed) }

  for done, change in changes {
    invariant every earlier in changes[..done] { is_confirmed(db, earlier, today, confirmed) }

    if not at_stake(db, user, change, today).all(hold => confirmed.has(hold)) {
      fail calls.invalid("This would take room that's held for a request.")
        .with_code(refusals.takes_held_room)
    }
  }
}

// The requests whose room is taken on that day.
fn at_stake(db: State, user: User, change: LoadChange, today: Date) -> List<Hold> {
  LoadChange { area_id, day, after, .. } = change
  is_raised = after.total() > db.load(area_id, day).total()
  if day < today or not is_raised or not after.is_over() { return [] }

  holds_on(db, user, area_id, day)
}

fn holds_on(db: State, user: User, area_id: Str, day: Date) -> List<Hold> {
  claim every hold in result { is_held(db, area_id, day, hold) }
  claim every work_id: Text {
    if db.work.row(work_id)?.request is some(request)
        and is_held(db, area_id, day, Hold { work_id, request }) {
      result.has(Hold { work_id, request })
    }
  }

  access.work_asked_to(db, user, area_id, day).map(((work_id, work)) => Hold {
    work_id,
    request: work.request else panic("it has been asked to move"),
  })
}

// ## What the claims say

// Rule 15 in NOTES.md, from the loads before and after a change, whatever that was.
pub spec fn takes_only(before: State, after: State, today: Date, confirmed: [Hold]) -> Bool {
  every work_id: Text {
    if before.work.row(work_id) is some(work) and work.request is some(request) {
      key = (work.plan.area_id, request.to)
      is_taken = moves.is_overloaded(after, key, today)
        and moves.points_on(after, key.0, key.1) > moves.points_on(before, key.0, key.1)
      if is_taken { confirmed.has(Hold { work_id, request }) }
    }
  }
}

// Whether new work would overload a day on which room is held for a request that isn't `confirmed`.
pub spec fn needs_warning(db: State, plan: Plan, confirmed: [Hold]) -> Bool {
  db.areas.row(plan.area_id) is some(area)
    and moves.points_on(db, plan.area_id, plan.day) + plan.points > area.allowance
    and any hold: Hold {
      is_held(db, plan.area_id, plan.day, hold) and not confirmed.has(hold)
    }
}

// Whether every request whose room is taken on this day is `confirmed`.
pub spec fn is_confirmed(db: State, change: LoadChange, today: Date, confirmed: [Hold]) -> Bool {
  LoadChange { area_id, day, after, .. } = change
  is_taken = today <= day
    and after.planned + after.held > max(after.allowance, moves.points_on(db, area_id, day))
  not is_taken or every hold: Hold {
    if is_held(db, area_id, day, hold) { confirmed.has(hold) }
  }
}

spec fn is_held(db: State, area_id: Str, day: Date, hold: Hold) -> Bool {
  db.work.row(hold.work_id) is some(work)
    and work.plan.area_id == area_id
    and work.request == hold.request
    and hold.request.to == day
}
