// How days, plans and what has happened to them are put into words.
import time { Date }
import ../../share/load { Load }
import ../../share/words
import ../../src/outlook { Standing, Suggestion }
import ../../src/plans { HistoryLine, WorkItem }
import ../../src/work { Move, Outcome, Plan }

pub fn days(count: Int) -> Text { count.with_noun("day", "days") }

pub fn days_ahead(day: Date, today: Date) -> Text {
  match time.days_between(today, day) {
    0 => "Today"
    1 => "Tomorrow"
    -1 => "Yesterday"
    count if count > 0 => "In {days(count)}"
    count => "{days(-count)} ago"
  }
}

pub fn moment(at: Moment) -> Text {
  clock = time.time_of_day(at)
  "{words.day_with_year(time.date(at))}, {clock.hour.zero_pad(2)}:{clock.minute.zero_pad(2)} UTC"
}

pub fn load(day_load: Load) -> Text {
  used = "{day_load.total()} of {words.points(day_load.allowance)}"
  if day_load.is_over() { "{used}, {day_load.excess()} over" } else { used }
}

pub table standing(day_standing: Standing) -> Str {
  :within  => "Within the allowance"
  :to_ask  => "Needs a request"
  :waiting => "Waiting for answers"
  :stuck   => "No move helps"
  :passed  => "Passed while overloaded"
}

pub fn effect(suggestion: Suggestion) -> Text {
  left_by_itself = max(0, suggestion.old_load.excess() - suggestion.item.plan.points)
  subject = if left_by_itself == suggestion.left_over {
    "Moving it"
  } else {
    "With what's been asked, moving it"
  }

  if suggestion.left_over == 0 {
    "{subject} would settle the day"
  } else {
    "{subject} would leave the day {suggestion.left_over} over"
  }
}

pub fn reach(plan: Plan) -> Text {
  match (plan.days_earlier, plan.days_later) {
    (0, 0) => "Fixed"
    (0, later) => "{days(later)} later"
    (earlier, 0) => "{days(earlier)} earlier"
    (earlier, later) if earlier == later => "{days(later)} either way"
    (earlier, later) => "{days(earlier)} earlier, {later} later"
  }
}

pub fn status(item: WorkItem) -> Text {
  if item.is_canceled { return "Canceled" }
  if item.request is none { "Planned" } else { "Asked to move" }
}

pub fn from_to(move: Move) -> Text {
  "from {words.day_with_year(move.from)} to {words.day_with_year(move.to)}"
}

// What someone did, to follow their name.
pub fn deed(line: HistoryLine) -> Text {
  match line.event {
    :entered if line.joined is some(name) => "entered the work in the campaign “{name}”"
    :entered => "entered the work"
    :edited(was, now) => "changed {changes(was, now, line).join(", ")}"
    :canceled => "canceled the work"
    :reinstated => "reinstated the work"
    :slipped(move) => "slipped the campaign, which moved this work {from_to(move)}"
    :called_off => "called off the campaign, which canceled this work"
    :asked(move) => "asked for a move {from_to(move)}"
    :followed_up => "followed up"
    :closed(move, outcome) => "{closing(outcome)} {from_to(move)}"
  }
}

table closing(outcome: Outcome) -> Text {
  :agreed       => "recorded agreement to move"
  :refused      => "recorded a refusal to move"
  :cannot_move  => "recorded that it can't move at all, in answer to a move"
  :withdrawn    => "withdrew the request to move"
  :offered(day) => "recorded an offer to move to {words.day_with_year(day)}, in answer to a move"
}

fn changes(was: Plan, now: Plan, line: HistoryLine) -> List<Text> {
  var parts = List<Text>()
  if was.title != now.title { parts.push("the name from “{was.title}”") }
  if was.operator_id != now.operator_id { parts.push("the operator") }
  if was.campaign_id != now.campaign_id {
    parts.push("the campaign from {campaign(line.left)} to {campaign(line.joined)}")
  }

  if was.area_id != now.area_id { parts.push("the sea area") }
  if was.day != now.day {
    parts.push("the day {from_to(Move { from: was.day, to: now.day })}")
  }

  if was.points != now.points { parts.push("the points from {was.points} to {now.points}") }
  if reach(was) != reach(now) { parts.push("how far it could move to “{reach(now)}”") }
  parts
}

fn campaign(name: Text?) -> Text { name.map(it => "“{it}”") else "none" }
