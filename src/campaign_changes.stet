// Slipping a campaign and calling it off. Each is the operator's own change, like an edit. It's
// shown first, and is only saved if the pieces are still those that were shown.
import calls { Seen }
import time { Date }
import server/backend { Now, Tx, User }
import ../share/words
import ./access
import ./held_room { Hold, Warning }
import ./load_changes { LoadChange, Replacement }
import ./plans
import ./state { State }
import ./work { Plan, Stamp, Work }

// A number of days later, or earlier if it's negative.
pub type Shift = Int where -60 <= it <= 60 and it != 0, "Enter a number of days from 1 to 60."

pub type Action = slip(Shift) | call_off

// It concerns each uncanceled piece that's planned on or after `start`.
pub data CampaignChange { campaign_id: Text, start: Date, action: Action }

// Every change to work adds a line to its history, so this tells even of one that was undone.
pub data Version { work_id: Text, day: Date, history_size: Int }

// `pieces` is in order of day. `overloads` has each day whose load would change, if it's overloaded
// before or after.
pub data Preview { pieces: List<Version>, overloads: List<LoadChange>, warning: List<Warning> }

// This is refused whenever saving would be, other than for held room.
export query preview(user: User, db: State, now: Now, change: CampaignChange) -> Preview {
  today = time.date(now)
  pieces = concerned(db, user, change)
  check(db, user, change, pieces, today)
  loads = load_changes.of(db, user, pieces.map(((_, work)) => Replacement {
    was: work.plan,
    now: if change.action is :slip(days) { work.plan.slipped_by(days) } else { none },
  }))

  Preview {
    pieces: versions(pieces),
    overloads: loads.filter(it => it.before.is_over() or it.after.is_over()),
    warning: held_room.warnings_for(db, user, loads, today),
  }
}

export mutation save(
  user: User,
  edit db: State,
  edit tx: Tx,
  change: CampaignChange,
  seen: Seen<List<Version>>,
  confirmed: List<Hold> = [],
) {
  today = time.date(tx.now)
  pieces = concerned(db, user, change)
  seen.check_unchanged(versions(pieces))
  check(db, user, change, pieces, today)
  stamp = access.stamp(tx)
  changed = pieces.map(((id, work)) => (copy id, carried_out(work, change.action, stamp)))
  plans.save_all(edit db, user, changed, today, confirmed)
}

fn concerned(db: State, user: User, change: CampaignChange) -> List<(Text, Work)> {
  access.pieces(db, user, change.campaign_id)
    .filter(((_, it)) => not it.is_canceled and it.plan.day >= change.start)
}

fn versions(pieces: [(Text, Work)]) -> List<Version> {
  pieces.map(((work_id, it)) => Version {
    work_id,
    day: it.plan.day,
    history_size: it.history.size,
  })
}

fn carried_out(take work: Work, action: Action, stamp: Stamp) -> Work {
  match action {
    :slip(days) => work.slip(days, stamp)
    :call_off => work.call_off(stamp)
  }

  work
}

fn check(db: State, user: User, change: CampaignChange, pieces: [(Text, Work)], today: Date) {
  name = access.campaign(db, user, change.campaign_id).name
  if pieces.is_empty() {
    fail calls.invalid(
      "{name} has no work planned on or after {words.day_with_year(change.start)}, so this would change nothing."
    )
  }

  if pieces.first_where(((_, it)) => it.request is not none) is some((_, waiting)) {
    fail calls.invalid(
      "{describe(waiting.plan)} has been asked to move. Record the answer, or withdraw the request, before you change it."
    )
  }

  :slip(days) = change.action else return
  for (_, work) in pieces { check_slip(db, user, change, work.plan, days, today) }
}

fn check_slip(db: State, user: User, change: CampaignChange, plan: Plan, days: Int, today: Date) {
  to = plan.day.plus_days(days)
    else fail calls.invalid("{describe(plan)} would leave the calendar.")
  if to < today {
    fail calls.invalid(
      "{describe(plan)} would move to {words.day_with_year(to)}, which has passed."
    )
  }

  // A piece that's moving too gives up its day.
  for id in db.occupants(change.campaign_id, to) {
    if access.work(db, user, id).plan.day < change.start {
      fail calls.invalid(
        "{describe(plan)} would clash with a piece that isn't moving. {plans.already_working(db, user, plan, to)}"
      )
    }
  }
}

// A campaign's pieces usually share a title, so it's the day that tells them apart.
fn describe(plan: Plan) -> Text { "“{plan.title}” on {words.day_with_year(plan.day)}" }
