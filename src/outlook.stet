// Where each day stands, and which move to ask for first.
import time { Date }
import server/backend { User }
import ../share/load { Load }
import ./access
import ./moves
import ./plans { WorkItem }
import ./screen_specs
import ./state { State }
import ./work { Work }

// A request whose new day has passed doesn't count here as something that has been asked for.
pub type Standing =
  | within   // It isn't overloaded.
  | to_ask   // It needs more than has been asked for, and some move would help.
  | waiting  // It will be within its allowance if the requests that have been made are agreed.
  | stuck    // It needs more than has been asked for, and no single move would help.
  | passed   // It was overloaded, and it's too late to ask.

// `leaving` is the part of the load that has been asked to move to another day.
pub data DaySummary {
  area_id: Text,
  area: Text,
  day: Date,
  load: Load,
  leaving: Int,
  standing: Standing,
}

// `left_over` is how far over the old day would still be, if this were agreed, along with its other
// requests whose new day hasn't passed.
pub data Suggestion { item: WorkItem, to: Date, old_load: Load, new_load: Load, left_over: Int }

pub fn summary(db: State, user: User, area_id: Str, day: Date, today: Date) -> DaySummary {
  claim if succeeds { screen_specs.is_summary(db, area_id, day, today, result) }

  // Nobody is left waiting for an answer unless a move that could still happen has been asked for.
  claim if succeeds and result.standing is :waiting {
    any (_, work) in screen_specs.work_on(db, area_id, day) {
      work.request is some(request) and today <= request.to
    }
  }

  area = access.area(db, user, area_id).name
  load = db.load(area_id, day)
  leaving = leaving_points(db, user, area_id, day)
  is_covered = load.is_over() and relief_points(db, user, area_id, day, today) >= load.excess()
  can_ask = load.is_over() and has_move(db, user, area_id, day, today)
  standing = standing_of(
    is_over: load.is_over(),
    has_passed: day < today,
    is_covered: is_covered,
    can_ask: can_ask,
  )
  DaySummary { area_id, area, day, load, leaving, standing }
}

table standing_of(is_over: Bool, has_passed: Bool, is_covered: Bool, can_ask: Bool) -> Standing {
  false | _    | _    | _    => :within
  _     | true | _    | _    => :passed
  _     | _    | true | _    => :waiting
  _     | _    | _    | true => :to_ask
  _     | _    | _    | _    => :stuck
}

fn has_move(db: State, user: User, area_id: Str, day: Date, today: Date) -> Bool {
  claim result == screen_specs.some_move_helps(db, area_id, day, today)

  on_day = access.work_on(db, user, area_id, day)
  for done, (id, work) in on_day {
    invariant every (_, earlier) in on_day[..done] {
      every to: Date { not moves.is_helpful(db, earlier, to, today) }
    }

    if moves.helpful_days(db, work, today).first() is some(to) {
      prove screen_specs.helps(db, area_id, day, id, to, today)
      return true
    }
  }

  false
}

fn leaving_points(db: State, user: User, area_id: Str, day: Date) -> Int {
  claim result == screen_specs.leaving(db, area_id, day)

  access.work_on(db, user, area_id, day)
    .sum(((_, work)) => if work.request is none { 0 } else { work.plan.points })
}

fn relief_points(db: State, user: User, area_id: Str, day: Date, today: Date) -> Int {
  claim result == screen_specs.relief(db, area_id, day, today)

  access.work_on(db, user, area_id, day)
    .sum(((_, work)) => if is_expected_to_move(work, today) { work.plan.points } else { 0 })
}

// A request whose new day has passed is still waiting, but isn't expected to free its old day.
fn is_expected_to_move(work: Work, today: Date) -> Bool {
  work.request is some(request) and request.to >= today
}

// Every move that would help this day, with the best first.
pub fn suggestions(
  db: State,
  user: User,
  area_id: Str,
  day: Date,
  today: Date,
) -> List<Suggestion> {
  claim if succeeds {
    screen_specs.are_suggestions(db, area_id, day, today, result)
  }

  // No operator is sent to a day that has gone, or that their work would overload.
  claim if succeeds {
    every it in result {
      today <= it.to
        and it.new_load.planned + it.new_load.held + it.item.plan.points <= it.new_load.allowance
    }
  }

  old_load = db.load(area_id, day)
  needed = old_load.excess() - relief_points(db, user, area_id, day, today)
  var found = List<Suggestion>()
  on_day = access.work_on(db, user, area_id, day)
  for done, (id, work) in on_day {
    invariant every it in found { screen_specs.is_suggestion(db, area_id, day, today, it) }
    invariant every (earlier_id, earlier) in on_day[..done] {
      every to: Date {
        if moves.is_helpful(db, earlier, to, today) { screen_specs.offers(found, earlier_id, to) }
      }
    }

    item = plans.item(db, user, id, work)
    left_over = max(0, needed - work.plan.points)
    days = moves.helpful_days(db, work, today)
    for at, to in days {
      invariant every (earlier_id, earlier) in on_day[..done] {
        every other: Date {
          if moves.is_helpful(db, earlier, other, today) {
            screen_specs.offers(found, earlier_id, other)
          }
        }
      }

      invariant every other in days[..at] { screen_specs.offers(found, id, other) }

      found.push(Suggestion { item, to, old_load, new_load: db.load(area_id, to), left_over })
    }
  }

  prove every id: Text {
    every to: Date {
      if screen_specs.helps(db, area_id, day, id, to, today) { screen_specs.offers(found, id, to) }
    }
  }

  found.sorted_by(it => rank(it, today))
}

// The best move does the most for the day. Among equals, a move to today comes last, since a vessel
// can seldom manage that. The best is then the shortest, and the one that takes the least room. A
// later day comes before an earlier one, since it gives more notice.
fn rank(suggestion: Suggestion, today: Date) -> (Int, Bool, Int, Int, Bool) {
  plan = suggestion.item.plan
  shift = time.days_between(plan.day, suggestion.to)
  (suggestion.left_over, suggestion.to == today, shift.abs(), plan.points, shift < 0)
}

// Every overloaded day from today on, however far ahead, with the soonest first.
pub fn unresolved(db: State, user: User, today: Date) -> List<DaySummary> {
  claim if succeeds { screen_specs.is_unresolved(db, today, result) }

  found =
    moves.overloaded_days(db, today).map(((area_id, day)) => summary(db, user, area_id, day, today))
  found.sorted_by(it => (it.day.day_number(), it.area[..]))
}
