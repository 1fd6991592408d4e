// The rules about one row, which `State.rules` puts to every change. They're written apart from the
// code that makes the changes, so that one slip can't be in both.
import time { Date }
import ./state { Area, Campaign, State }
import ./texts { Name }
import ./work { Move, Plan, Request, Work }

// ## Names

// The screens show a member only by name, so a shared one would let them pass for someone else.
// `db` is as the change leaves it.
pub fn is_only_member_named(db: State, member_id: Str, name: Name?) -> Bool {
  chosen = name else return true
  db.names.all()
    .to_list()
    .all(((id, other)) => id == member_id or not texts.are_alike(other, chosen))
}

// Two areas with one name would split a sea's noise between two allowances.
pub fn is_only_area_named(db: State, area_id: Str, before: Area?, after: Area?) -> Bool {
  area = after else return true
  before?.name == area.name
    or db.areas.all()
      .to_list()
      .all(((id, other)) => id == area_id or not texts.are_alike(other.name, area.name))
}

pub fn is_only_campaign_named(db: State, campaign_id: Str, after: Campaign?) -> Bool {
  campaign = after else return true
  db.campaigns.all().to_list().all(((id, other)) => {
    id == campaign_id
      or other.operator_id != campaign.operator_id
      or not texts.are_alike(other.name, campaign.name)
  })
}

// An earlier release may have saved a name that has one, which can stay.
pub fn gains_no_direction_mark(before: Name?, after: Name?) -> Bool {
  name = after else return true
  before == name or not texts.has_direction_mark(name)
}

pub fn has_no_campaigns(db: State, operator_id: Str) -> Bool {
  claim result == every id: Text { db.campaigns.row(id)?.operator_id != operator_id }

  db.campaigns.all().to_list().all(((_, it)) => it.operator_id != operator_id)
}

// ## Work

// Each change adds one entry to the history, in the name of whoever made it, and leaves the rest.
// A new request is in that person's name too.
pub fn is_recorded(before: Work?, after: Work?, user_id: Str) -> Bool {
  work = after else return false
  newest = work.history.last() else return false
  earlier = work.history[..work.history.size - 1]
  newest.stamp.by == user_id
    and (newly_asked_day(before, work) is none or work.request?.asked.by == user_id)
    and if before is some(was) { earlier == was.history } else { earlier.is_empty() }
}

// The newest entry says when the work changed and what happened to it, and nothing else did.
pub fn says_what_happened(before: Work?, after: Work?, now: Moment) -> Bool {
  work = after else return false
  newest = work.history.last() else return false
  if newest.stamp.at != now { return false }
  was = before
    else return newest.event is :entered and not work.is_canceled and work.request is none

  same_plan = work.plan == was.plan
  same_status = work.is_canceled == was.is_canceled
  same_request = work.request == was.request
  was_working_in_campaign = was.plan.campaign_id is not none and not was.is_canceled
  match newest.event {
    :entered => false
    :edited(from, to) =>
      from == was.plan and to == work.plan and not same_plan and same_status and same_request
    :canceled => work.is_canceled and same_plan and not same_status and same_request
    :reinstated => was.is_canceled and same_plan and not same_status and same_request
    :slipped(move) => was_working_in_campaign
      and move.from == was.plan.day
      and work.plan == Plan { ..was.plan, day: move.to }
      and not same_plan
      and same_status
      and same_request
    :called_off => was_working_in_campaign and work.is_canceled and same_plan and same_request
    :asked(move) => was.request is none
      and work.request == Request { to: move.to, asked: newest.stamp }
      and move.from == was.plan.day
      and same_plan
      and same_status
    :followed_up => was.request is not none and same_plan and same_status and same_request

    // `moves_only_by_agreement` holds the move and the outcome to what became of the work.
    :closed(_, _) => was.request is not none and work.request is none
  }
}

// While a request is waiting, the plan and the request stay as they are. It ends with an outcome in
// the history, and that outcome decides the whole plan.
pub fn moves_only_by_agreement(before: Work?, after: Work?) -> Bool {
  was = before else return true
  request = was.request else return true
  work = after else return false
  if work.request is not none { return work.request == was.request and work.plan == was.plan }

  :closed(move, outcome) = (work.history.last() else return false).event else return false
  move == Move { from: was.plan.day, to: request.to } and not work.is_canceled and match outcome {
    :agreed => work.plan.day == request.to and differs_only_in_day(was.plan, work.plan)
    :offered(day) => work.plan.day == day
      and day != move.from
      and day != move.to
      and differs_only_in_day(was.plan, work.plan)
    :cannot_move => work.plan == Plan { ..was.plan, days_earlier: 0, days_later: 0 }
    :refused | :withdrawn => work.plan == was.plan
  }
}

// The reach is counted from the day, so it's the first and last possible days that have to match.
fn differs_only_in_day(was: Plan, now: Plan) -> Bool {
  was == Plan { ..now, day: was.day, days_earlier: was.days_earlier, days_later: was.days_later }
    and now.day.day_number() - now.days_earlier == was.day.day_number() - was.days_earlier
    and now.day.day_number() + now.days_later == was.day.day_number() + was.days_later
}

// `db` is as the change leaves it, so the load has this request in it, and any made alongside.
pub fn has_room(db: State, before: Work?, after: Work?) -> Bool {
  work = after else return true
  to = newly_asked_day(before, work) else return true
  area = db.areas.get(work.plan.area_id) else return false
  key = (work.plan.area_id, to)
  (db.planned.get(key) else 0) + (db.held.get(key) else 0) <= area.allowance
}

// No operator is troubled for a day that's within its allowance, or about a day that has passed.
// `db` is as the change found it.
pub fn is_needed(db: State, before: Work?, after: Work?, today: Date) -> Bool {
  work = after else return true
  to = newly_asked_day(before, work) else return true
  area = db.areas.get(work.plan.area_id) else return false
  key = (work.plan.area_id, work.plan.day)
  today <= work.plan.day
    and today <= to
    and (db.planned.get(key) else 0) + (db.held.get(key) else 0) > area.allowance
}

pub fn respects_refusals(before: Work?, after: Work?) -> Bool {
  work = after else return true
  to = newly_asked_day(before, work) else return true
  not work.history.any(entry => match entry.event {
    :closed(move, outcome) => move.to == to and outcome is :refused | :cannot_move | :offered(_)
    else => false
  })
}

pub fn is_withdrawn_only_by(user_id: Str, before: Work?, after: Work?) -> Bool {
  request = before?.request else return true
  newest = after?.history.last() else return true
  newest.event is not :closed(_, :withdrawn) or request.asked.by == user_id
}

// Rule 17 in NOTES.md, of all the rows.
pub spec fn has_one_piece_a_day(db: State) -> Bool {
  every id: Text {
    if db.work.row(id) is some(work) { is_alone(db, id, work) }
  }
}

spec fn is_alone(db: State, id: Str, work: Work) -> Bool {
  every other_id: Text {
    if other_id != id and db.work.row(other_id) is some(other) { not share_a_day(work, other) }
  }
}

spec fn share_a_day(a: Work, b: Work) -> Bool {
  (a_asked, b_asked) = (a.request?.to else a.plan.day, b.request?.to else b.plan.day)
  a.plan.campaign_id is not none
    and a.plan.campaign_id == b.plan.campaign_id
    and not a.is_canceled
    and not b.is_canceled
    and (a.plan.day == b.plan.day
      or a.plan.day == b_asked
      or a_asked == b.plan.day
      or a_asked == b_asked)
}

pub proof fn starts_with_one_piece_a_day() { claim has_one_piece_a_day(State {}) }

// No other piece of its campaign counts on a day that this one does. `db` is as the change leaves
// it, so pieces can take each other's days in one change.
pub fn has_own_days(db: State, id: Str, after: Work?) -> Bool {
  claim if result and after is some(piece) { is_alone(db, id, piece) }

  work = after else return true
  campaign_id = work.plan.campaign_id else return true
  if work.is_canceled { return true }
  is_alone_on(db, id, campaign_id, work.plan.day)
    and (work.request is not some(request) or is_alone_on(db, id, campaign_id, request.to))
}

// For the rows that a release starts with.
pub fn all_have_own_days(db: State) -> Bool {
  claim if result { has_one_piece_a_day(db) }

  rows = db.work.all().to_list()
  for done, (id, work) in rows {
    invariant every (earlier_id, earlier) in rows[..done] { is_alone(db, earlier_id, earlier) }

    if not has_own_days(db, id, work) { return false }
  }

  true
}

fn is_alone_on(db: State, id: Str, campaign_id: Str, day: Date) -> Bool {
  db.work.all_with_key(it => it.occupied, (campaign_id, day)).keys().all(other => other == id)
}

fn newly_asked_day(before: Work?, after: Work) -> Date? {
  if after.request == before?.request { none } else { after.request?.to }
}
