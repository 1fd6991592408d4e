// Asking an operator to move work, and following the request to its answer. A server that refused
// everything would keep `State.rules`, so each mutation claims when it's accepted: only if it's
// allowed, and always if it's allowed and the person saw the work as it now is.
import calls { Seen }
import time { Date }
import server/backend { Tx, User }
import ../share/load { Load }
import ../share/refusals
import ../share/words
import ./access
import ./held_room { Hold }
import ./load_changes { Replacement }
import ./moves { Obstacle }
import ./plans { WorkItem }
import ./request_log
import ./roles { Role }
import ./state { State }
import ./texts { Note }
import ./work { Outcome, Plan, Request, Work }

// A dialog keeps showing what it opened with, so pressing again wouldn't help.
const has_changed =
  "Someone has changed this work since you opened it. Press Cancel, and look again."

// Whether the plan and the request are still the ones that the person saw.
spec fn is_current(db: State, seen: WorkItem) -> Bool {
  db.work.row(seen.id) is some(saved) and saved.plan == seen.plan and saved.request == seen.request
}

// Whether work with this plan may go to `day`, if its operator offers that in answer to `request`.
spec fn is_fair_offer(db: State, plan: Plan, request: Request?, day: Date, today: Date) -> Bool {
  today <= day
    and day != plan.day
    and day != request?.to
    and plan.day.day_number() - plan.days_earlier
      <= day.day_number()
      <= plan.day.day_number() + plan.days_later
    and not moves.is_occupied(db, plan.campaign_id, day)
}

// The load that all of the other work puts on a day.
spec fn points_without(db: State, work: Work, area_id: Text, day: Date) -> Int {
  is_planned = not work.is_canceled and work.plan.day == day
  counts = work.plan.area_id == area_id and (is_planned or work.request?.to == day)
  moves.points_on(db, area_id, day) - if counts { work.plan.points } else { 0 }
}

// This checks and saves in one transaction, so of two liaisons who want the same room, the second
// finds it taken.
export mutation ask(
  user: User,
  edit db: State,
  edit tx: Tx,
  seen: Seen<WorkItem>,
  to: Date,
  note: Note,
) {
  spec would_help = (old db).work.row(seen.value.id) is some(was)
    and moves.is_helpful(old db, was, to, time.date(old tx.now))
  claim if succeeds { would_help and is_current(old db, seen.value) }
  claim if would_help and (old db).work.row(seen.value.id) is some(was) {
    if plans.item(old db, user, seen.value.id, was) returns item { succeeds or item != seen.value }
  }

  claim if succeeds { db.work.row(seen.value.id)?.request?.to == to }
  claim db.work.differs_only_at(old db.work, seen.value.id)

  id = seen.value.id
  var saved = access.work(db, user, id)
  if moves.obstacle(db, saved, to, time.date(tx.now)) is some(obstacle) {
    fail calls.invalid(explain(db, user, saved, to, obstacle))
  }

  seen.check_unchanged(plans.item(db, user, id, saved), has_changed)
  saved.ask(to, access.stamp(tx), note)
  db.save_work(id, saved)
}

fn explain(db: State, user: User, saved: Work, to: Date, obstacle: Obstacle) -> Text {
  (old_day, new_day) = (words.day(saved.plan.day), words.day(to))
  match obstacle {
    :canceled => "This work has been canceled."
    :waiting => "This work has already been asked to move, and is waiting for an answer."
    :old_day_has_passed => "This work was on {old_day}, which has passed."
    :new_day_has_passed => "{new_day} has already passed."
    :out_of_reach => "This work can't move as far as {new_day}."
    :refused => {
      operator = request_log.refused_by(db, user, saved, to)
      "{operator} has already refused to move this work to {new_day}."
    }
    :not_overloaded => "{old_day} is now within its allowance, so there's no need to ask."
    :occupied => plans.already_working(db, user, saved.plan, to)
    :no_room => {
      room = words.points(db.load(saved.plan.area_id, to).room())
      "{new_day} now has room for {room}, and this work needs {saved.plan.points}."
    }
  }
}

export mutation follow_up(
  user: User,
  edit db: State,
  edit tx: Tx,
  seen: Seen<WorkItem>,
  note: Note,
) {
  claim if succeeds {
    seen.value.request is not none and is_current(old db, seen.value)
  }

  claim if seen.value.request is not none and (old db).work.row(seen.value.id) is some(was) {
    if plans.item(old db, user, seen.value.id, was) returns item { succeeds or item != seen.value }
  }

  claim if succeeds {
    db.work.row(seen.value.id)?.history.last() is some(entry)
      and entry.event is :followed_up
      and entry.note == note
  }

  claim db.work.differs_only_at(old db.work, seen.value.id)

  var saved = waiting_work(db, user, seen)
  saved.follow_up(access.stamp(tx), note)
  db.save_work(seen.value.id, saved)
}

// Ends a request. `confirmed` is only for an offer, and `was_done` for an agreement.
export mutation close(
  user: User,
  edit db: State,
  edit tx: Tx,
  seen: Seen<WorkItem>,
  outcome: Outcome,
  note: Note,
  confirmed: List<Hold> = [],
  was_done: Bool = false,
) {
  spec may_close = seen.value.request is some(request)
    and (outcome != :withdrawn
      or request.asked.by == old tx.user_id
      or old tx.role >= Role.coordinator.rank())
    and (outcome != :agreed or time.date(old tx.now) <= request.to or was_done)
    and (outcome is not :offered(day)
      or is_fair_offer(old db, seen.value.plan, request, day, time.date(old tx.now)))
  spec needs_warning = outcome is :offered(day)
    and held_room.needs_warning(old db, Plan { ..seen.value.plan, day }, confirmed)
  claim if succeeds { may_close and is_current(old db, seen.value) }
  claim if may_close and not needs_warning and (old db).work.row(seen.value.id) is some(was) {
    if plans.item(old db, user, seen.value.id, was) returns item { succeeds or item != seen.value }
  }

  claim if succeeds {
    db.work.row(seen.value.id)?.history.last() is some(entry)
      and entry.event is :closed(_, recorded)
      and recorded == outcome
      and entry.note == note
  }

  claim db.work.differs_only_at(old db.work, seen.value.id)

  // After an offer, the work counts on that day and on no other.
  claim if succeeds
      and outcome is :offered(offered)
      and (old db).work.row(seen.value.id) is some(was) {
    every key: (Text, Date) {
      own = if key == (was.plan.area_id, offered) { was.plan.points } else { 0 }
      moves.points_on(db, key.0, key.1) == points_without(old db, was, key.0, key.1) + own
    }
  }

  // Noise that may be still to come is never taken off its day and put in the past.
  claim if succeeds and db.work.row(seen.value.id) is some(work) {
    work.plan.day == (old db).work.row(seen.value.id)?.plan.day
      or time.date(old tx.now) <= work.plan.day
      or (outcome is :agreed and was_done)
  }

  // No answer breaks a promise to another operator without a warning.
  claim if succeeds {
    held_room.takes_only(old db, db, time.date(old tx.now), confirmed)
  }

  var saved = waiting_work(db, user, seen)
  today = time.date(tx.now)
  match outcome {
    :agreed => check_agreement(saved, today, was_done)
    :offered(day) => check_offer(db, user, saved, day, today, confirmed)
    :withdrawn => check_withdrawal(saved, tx)
    :refused | :cannot_move => {}
  }

  saved.close_request(outcome, access.stamp(tx), note)
  db.save_work(seen.value.id, saved)
}

// An agreement is never turned away for lack of room, since the room was held for it. A late one
// may have been given on the phone in good time, so it only has to say that the work `was_done`.
fn check_agreement(saved: Work, today: Date, was_done: Bool) {
  if saved.request?.to is some(to) and to < today and not was_done {
    fail calls.invalid(
      "Confirm that the work was done on {words.day_with_year(to)}. Until then, the request goes on waiting."
    ).with_code(refusals.new_day_has_passed)
  }
}

fn check_withdrawal(saved: Work, tx: Tx) {
  if not access.may_withdraw(tx.user_id, tx.role, saved) {
    fail calls.forbidden(
      "Only the person who recorded this request, or a coordinator, can withdraw it."
    )
  }
}

// No room was held for a day that's offered, so taking another request's has to be `confirmed`, as
// it does for an edit.
fn check_offer(db: State, user: User, saved: Work, day: Date, today: Date, confirmed: [Hold]) {
  proved require db.areas.row(saved.plan.area_id) is not none
  claim succeeds
    == (is_fair_offer(db, saved.plan, saved.request, day, today)
      and not held_room.needs_warning(db, Plan { ..saved.plan, day }, confirmed))

  if offer_problem(db, user, saved, day, today) is some(problem) {
    fail calls.invalid(problem, field: "outcome.offered")
  }

  moved = Replacement { was: saved.plan, now: Plan { ..saved.plan, day } }
  held_room.check(db, user, load_changes.of(db, user, [moved]), today, confirmed)
}

// Why the work can't go to the day that was offered. That's the operator's own choice, so neither
// an earlier refusal nor lack of room stands in its way.
fn offer_problem(db: State, user: User, saved: Work, day: Date, today: Date) -> Text? {
  claim (succeeds and result is none) == is_fair_offer(db, saved.plan, saved.request, day, today)

  offered = words.day_with_year(day)
  if day == saved.plan.day {
    return "This work is already on {offered}. If it's staying there, record a refusal."
  }

  if day == saved.request?.to {
    return "{offered} is the day that was asked for. If they can do it, record that they agreed."
  }

  if day < today { return "{offered} has already passed." }
  if not saved.plan.reaches(day) { return "This work can't move as far as {offered}." }
  if saved.plan.campaign_id is some(id) and not db.occupants(id, day).is_empty() {
    return plans.already_working(db, user, saved.plan, day)
  }

  none
}

// The load that `day` would have if the work went there. It may count there already, as it does on
// both days of its request, or once someone else has recorded the same offer.
export query load_if_offered(user: User, db: State, id: Text, day: Date) -> Load {
  claim if succeeds and db.work.row(id) is some(work) {
    result.planned + result.held
        == points_without(db, work, work.plan.area_id, day) + work.plan.points
      and result.allowance == db.areas.row(work.plan.area_id)?.allowance
  }

  Work { plan, is_canceled, request, .. } = access.work(db, user, id)
  var load = db.load(plan.area_id, day)
  if request?.to == day { load.held -= plan.points }
  if is_canceled or plan.day != day { load.planned += plan.points }
  load
}

// Returns the work if it's still waiting on the very request that the person saw.
fn waiting_work(db: State, user: User, seen: Seen<WorkItem>) -> Work {
  saved = access.work(db, user, seen.value.id)
  if saved.request is none {
    fail calls.invalid("This request has already been answered or withdrawn.")
  }

  seen.check_unchanged(plans.item(db, user, seen.value.id, saved), has_changed)
  saved
}
