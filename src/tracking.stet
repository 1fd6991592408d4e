// The requests that are waiting for an answer.
import time { Date }
import server/backend { Now, User }
import ./access
import ./account
import ./operators { OperatorDetails }
import ./plans { HistoryLine, WorkItem }
import ./screen_specs
import ./state { State }
import ./work { Move, Work }

// Why a request needs someone to look at it.
pub type Concern =
  | day_has_passed  // either of its two days
  | not_needed
  | new_day_overloaded
  | time_to_chase

// `latest` is the request itself, or else its newest follow-up.
pub data WaitingRequest {
  item: WorkItem,
  move: Move,
  has_new_day_passed: Bool,
  operator: OperatorDetails,
  asker: Text,
  latest: HistoryLine,
  concern: Concern?,
  may_withdraw: Bool,
}

// The most urgent is first.
export query waiting(user: User, db: State, now: Now) -> List<WaitingRequest> {
  claim if succeeds { screen_specs.are_waiting(db, result) }

  all_waiting(db, user, time.date(now))
}

pub fn all_waiting(db: State, user: User, today: Date) -> List<WaitingRequest> {
  claim if succeeds { screen_specs.are_waiting(db, result) }

  found = access.waiting_work(db, user).map(((id, saved)) => describe(db, user, id, saved, today))
  found.sorted_by(it => it.move.due())
}

fn describe(db: State, user: User, id: Str, saved: Work, today: Date) -> WaitingRequest {
  claim if succeeds and db.work.row(id) == saved {
    result.item.id == id and screen_specs.is_waiting(db, result)
  }

  request = saved.request else panic("only work that's waiting is described")
  move = Move { from: saved.plan.day, to: request.to }
  latest = plans.history_line(db, saved.history.last() else panic("a request is in the history"))
  WaitingRequest {
    item: plans.item(db, user, id, saved),
    move,
    has_new_day_passed: move.to < today,
    operator: operators.listed(db, user, saved.plan.operator_id).details,
    asker: account.name_of(db, request.asked.by),
    latest,
    concern: concern(db, saved.plan.area_id, move, time.date(latest.at), today),
    may_withdraw: access.may_withdraw(user.id, user.role, saved),
  }
}

fn concern(db: State, area_id: Str, move: Move, last_contact: Date, today: Date) -> Concern? {
  days_left = time.days_between(today, move.due())
  days_of_silence = time.days_between(last_contact, today)
  if days_left < 0 { return :day_has_passed }
  if not db.load(area_id, move.from).is_over() { return :not_needed }
  if db.load(area_id, move.to).is_over() { return :new_day_overloaded }
  if days_of_silence >= 2 or (days_of_silence == 1 and days_left <= 1) { return :time_to_chase }
  none
}
