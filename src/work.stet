// A piece of loud work: what its operator plans, and all that has happened to it.
import time { Date }
import ./texts { Name, Note }

pub type Points = Int where 1 <= it <= 1_000_000, "Enter a whole number from 1 to 1,000,000."
pub type Reach = Int where 0 <= it <= 60, "Enter a number of days from 0 to 60."

// `days_earlier` and `days_later` say how far from `day` the operator could do the work.
pub data Plan {
  title: Name,
  operator_id: Text,
  area_id: Text,
  day: Date,
  points: Points,
  days_earlier: Reach = 0,
  days_later: Reach = 0,
  campaign_id: Text? = none,
} where days_earlier + days_later <= 60, "The days earlier and later can add up to 60 at most."

pub fn Plan.reaches(self, day: Date) -> Bool {
  -@days_earlier <= time.days_between(@day, day) <= @days_later
}

// The reach is counted from the new day, so that a series of moves can't stretch it.
fn Plan.moved_to(self, day: Date) -> Plan {
  require @reaches(day)
  claim result.day == day
  claim every other: Date { result.reaches(other) == @reaches(other) }

  shift = time.days_between(@day, day)
  Plan { ..self, day, days_earlier: @days_earlier + shift, days_later: @days_later - shift }
}

// The reach goes with the day, as it does when only the day is edited.
pub fn Plan.slipped_by(self, days: Int) -> Plan {
  Plan { ..self, day: @day.plus_days(days) else panic("the new day is in the calendar") }
}

pub data Move { from: Date, to: Date }

// The operator has to decide by the earlier of the two days.
pub fn Move.due(self) -> Date {
  if @to < @from { @to } else { @from }
}

// How a request ends. `cannot_move` is a refusal of every other day too. `offered` refuses the day
// that was asked for, and agrees to a day of the operator's own.
pub type Outcome = agreed | refused | cannot_move | withdrawn | offered(Date)

pub type Event =
  | entered
  | edited(was: Plan, now: Plan)
  | canceled
  | reinstated
  | asked(Move)
  | followed_up
  | closed(move: Move, outcome: Outcome)
  | slipped(Move)  // with its campaign
  | called_off     // with its campaign

// Who did something, and when.
pub data Stamp { by: Text, at: Moment }

pub data Entry { stamp: Stamp, event: Event, note: Note = "" }

// A request that's waiting for its answer. One that has ended is only in the history.
pub data Request { to: Date, asked: Stamp }

// Work is never deleted, so that its history lasts. The oldest entry is first.
pub data Work {
  plan: Plan,
  is_canceled: Bool = false,
  request: Request? = none,
  history: List<Entry>,
}
  where request is not some(waiting)
    or (not is_canceled and waiting.to != plan.day and plan.reaches(waiting.to))

pub fn Work.new(plan: Plan, stamp: Stamp) -> Work {
  Work { plan, history: [Entry { stamp, event: :entered }] }
}

pub fn Entry.is_refusal_of(self, day: Date) -> Bool {
  @event is :closed(move, :refused | :cannot_move | :offered(_)) and move.to == day
}

pub fn Work.was_refused(self, day: Date) -> Bool { @history.any(entry => entry.is_refusal_of(day)) }

pub fn Work.counted_plan(self) -> Plan? {
  if @is_canceled { none } else { @plan }
}

// The campaign that it was entered in. Only an edit changes that.
pub fn Work.first_campaign_id(self) -> Text? {
  for entry in @history {
    if entry.event is :edited(was, _) { return was.campaign_id }
  }

  @plan.campaign_id
}

// ## Changes

pub fn Work.replan(edit self, plan: Plan, stamp: Stamp) {
  require @request is none

  @history.push(Entry { stamp, event: :edited(was: @plan, now: plan) })
  @plan = plan
}

pub fn Work.set_canceled(edit self, is_canceled: Bool, stamp: Stamp) {
  require @request is none

  @history.push(Entry { stamp, event: if is_canceled { :canceled } else { :reinstated } })
  @is_canceled = is_canceled
}

pub fn Work.slip(edit self, days: Int, stamp: Stamp) {
  require @request is none

  plan = @plan.slipped_by(days)
  @history.push(Entry { stamp, event: :slipped(Move { from: @plan.day, to: plan.day }) })
  @plan = plan
}

pub fn Work.call_off(edit self, stamp: Stamp) {
  require @request is none

  @history.push(Entry { stamp, event: :called_off })
  @is_canceled = true
}

pub fn Work.ask(edit self, to: Date, stamp: Stamp, note: Note) {
  require @request is none

  @history.push(Entry { stamp, event: :asked(Move { from: @plan.day, to }), note })
  @request = Request { to, asked: stamp }
}

pub fn Work.follow_up(edit self, stamp: Stamp, note: Note) {
  @history.push(Entry { stamp, event: :followed_up, note })
}

pub fn Work.close_request(edit self, outcome: Outcome, stamp: Stamp, note: Note) {
  to = @request?.to else panic("there's no request to close")
  @history.push(Entry { stamp, event: :closed(Move { from: @plan.day, to }, outcome), note })
  @request = none
  match outcome {
    :agreed => @plan = @plan.moved_to(to)
    :offered(day) => @plan = @plan.moved_to(day)
    :cannot_move => @plan = Plan { ..@plan, days_earlier: 0, days_later: 0 }
    :refused | :withdrawn => {}
  }
}
