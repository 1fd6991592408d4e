// Which moves would help. The suggestions and the check on a new request both come from `obstacle`,
// so whatever is suggested can be requested, unless something changes first.
import time { Date }
import ./state { State }
import ./work { Plan, Work }

pub type Obstacle =
  | canceled
  | waiting
  | old_day_has_passed
  | new_day_has_passed
  | out_of_reach
  | refused
  | not_overloaded
  | occupied
  | no_room

// Rule 10 in NOTES.md, written out from the saved rows with none of the helpers that the code uses.
pub spec fn is_helpful(db: State, work: Work, to: Date, today: Date) -> Bool {
  plan = work.plan
  area = db.areas.row(plan.area_id) else return false
  is_refused = any entry in work.history {
    entry.event is :closed(move, outcome)
      and move.to == to
      and (outcome == :refused or outcome == :cannot_move or outcome is :offered(_))
  }

  not work.is_canceled
    and work.request is none
    and today <= plan.day
    and today <= to
    and plan.day.day_number() - plan.days_earlier
      <= to.day_number()
      <= plan.day.day_number() + plan.days_later
    and not is_refused
    and not is_occupied(db, plan.campaign_id, to)
    and points_on(db, plan.area_id, plan.day) > area.allowance
    and points_on(db, plan.area_id, to) + plan.points <= area.allowance
}

// Work that's in no campaign never finds a day occupied.
pub spec fn is_occupied(db: State, campaign_id: Text?, day: Date) -> Bool {
  any id: Text { occupies(db, id, campaign_id, day) }
}

pub spec fn occupies(db: State, id: Text, campaign_id: Text?, day: Date) -> Bool {
  db.work.row(id) is some(work)
    and campaign_id is not none
    and work.plan.campaign_id == campaign_id
    and not work.is_canceled
    and (work.plan.day == day or work.request?.to == day)
}

pub spec fn points_on(db: State, area_id: Text, day: Date) -> Int {
  (db.planned.row((area_id, day)) else 0) + (db.held.row((area_id, day)) else 0)
}

// Returns why `work` shouldn't be asked to move to the day `to`, or none if that would help.
pub fn obstacle(db: State, work: Work, to: Date, today: Date) -> Obstacle? {
  claim (result is none) == is_helpful(db, work, to, today)

  // Nobody is asked to move work to the day that it's already on.
  claim if to == work.plan.day { result is not none }

  plan = work.plan
  if work.is_canceled { return :canceled }
  if work.request is not none { return :waiting }
  if plan.day < today { return :old_day_has_passed }
  if to < today { return :new_day_has_passed }
  if not plan.reaches(to) { return :out_of_reach }
  if work.was_refused(to) { return :refused }
  if not db.load(plan.area_id, plan.day).is_over() { return :not_overloaded }
  if plan.campaign_id is some(id) and not db.occupants(id, to).is_empty() { return :occupied }
  if db.load(plan.area_id, to).room() < plan.points { return :no_room }
  none
}

// Every day that it would help to move `work` to.
pub fn helpful_days(db: State, work: Work, today: Date) -> List<Date> {
  claim every to: Date { result.has(to) == is_helpful(db, work, to, today) }

  candidates = days_in_reach(work.plan)
  var days = List<Date>()
  for done, to in candidates {
    invariant every day: Date {
      days.has(day) == (candidates[..done].has(day) and is_helpful(db, work, day, today))
    }

    if obstacle(db, work, to, today) is none { days.push(to) }
  }

  days
}

// The days in order, including the one that the work is on.
pub fn days_in_reach(plan: Plan) -> List<Date> {
  claim every day: Date { result.has(day) == plan.reaches(day) }

  first = plan.day.plus_days(-plan.days_earlier) else Date { year: 0, month: 1, day: 1 }
  last = plan.day.plus_days(plan.days_later) else Date { year: 9999, month: 12, day: 31 }
  first.through(last)
}

// Each area id and day, from today on, whose load is over the allowance.
pub fn overloaded_days(db: State, today: Date) -> List<(Text, Date)> {
  claim every key: (Text, Date) { result.has(key) == is_overloaded(db, key, today) }
  claim result.all_distinct(key => key)

  // A day that's in neither table has no load, which is within any allowance.
  candidates = db.planned.all().keys() + db.held.all().keys().filter(key => not db.planned.has(key))
  var found = List<(Text, Date)>()
  prove candidates.all_distinct(key => key)
  for done, (area_id, day) in candidates {
    invariant found.all_distinct(key => key)
    invariant every key: (Text, Date) {
      found.has(key) == (candidates[..done].has(key) and is_overloaded(db, key, today))
    }

    if today <= day and db.load(area_id, day).is_over() { found.push((area_id, day)) }
  }

  found
}

pub spec fn is_overloaded(db: State, key: (Text, Date), today: Date) -> Bool {
  (area_id, day) = key
  today <= day
    and db.areas.row(area_id) is some(area)
    and points_on(db, area_id, day) > area.allowance
}
