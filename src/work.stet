// A piece of loud work: what its operator plans, and all that has happened to it.
import time { Date }
import ./texts { Name, Note }

pub type Points = Int where 1 <= it <= 1_000_000, "Enter a whole number from 1 to 1,000,000."
pub type Reach = Int where 0 <= it <= 60, "Enter a number of days from 0 to 60."

// `days_earlier` and `days_later` say how far from `day` the operator could do the work.
pub data Plan {
  title: Name,
  operator_id: Text,
  area_id: Text,
  day: Date,
  points: Points,
  days_earlier: Reach = 0,
  days_later: Reach = 0,
} where days_earlier + days_later <= 60, "The days earlier and later can add up to 60 at most."

pub type Event = entered | edited(was: Plan, now: Plan) | canceled | reinstated

// Who did something, and when.
pub data Stamp { by: Text, at: Moment }

pub data Entry { stamp: Stamp, event: Event, note: Note = "" }

// Work is never deleted, so that its history lasts. The oldest entry is first.
pub data Work { plan: Plan, is_canceled: Bool = false, history: List<Entry> }

pub fn Work.new(plan: Plan, stamp: Stamp) -> Work {
  Work { plan, history: [Entry { stamp, event: :entered }] }
}

// What the work adds to the day that it's planned on.
pub fn Work.planned_points(self) -> Int {
  if @is_canceled { 0 } else { @plan.points }
}

pub fn Work.replan(edit self, plan: Plan, stamp: Stamp) {
  @history.push(Entry { stamp, event: :edited(was: @plan, now: plan) })
  @plan = plan
}

pub fn Work.set_canceled(edit self, is_canceled: Bool, stamp: Stamp) {
  @history.push(Entry { stamp, event: if is_canceled { :canceled } else { :reinstated } })
  @is_canceled = is_canceled
}
