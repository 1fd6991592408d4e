// Slipping a campaign and calling it off. Each is the operator's own change, like an edit. It's
// shown first, and is only saved if the pieces are still those that were shown.
import calls { Seen }
import time { Date }
import server/backend { Now, Tx, User }
import ../share/words
import ./access
import ./held_room { Hold, Warning }
import ./load_changes { LoadChange, Replacement }
import ./moves
import ./plans
import ./state { State }
import ./work { Move, Plan, Stamp, Work }

// A number of days later, or earlier if it's negative.
pub type Shift = Int where -60 <= it <= 60 and it != 0, "Enter a number of days from 1 to 60."

pub type Action = slip(Shift) | call_off

// It concerns each uncanceled piece that's planned on or after `start`.
pub data CampaignChange { campaign_id: Text, start: Date, action: Action }

// Every change to work adds a line to its history, so this tells even of one that was undone.
pub data Version { work_id: Text, day: Date, history_size: Int }

// `pieces` is in order of day. `overloads` has each day whose load would change, if it's overloaded
// before or after.
pub data Preview { pieces: List<Version>, overloads: List<LoadChange>, warning: List<Warning> }

// This is refused whenever saving would be, other than for held room.
export query preview(user: User, db: State, now: Now, change: CampaignChange) -> Preview {
  claim if succeeds {
    is_allowed(db, change, time.date(now)) and are_versions(db, change, result.pieces)
  }

  today = time.date(now)
  pieces = concerned(db, user, change)
  check(db, user, change, pieces, today)
  loads = load_changes.of(db, user, pieces.map(((_, work)) => Replacement {
    was: work.plan,
    now: if change.action is :slip(days) { work.plan.slipped_by(days) } else { none },
  }))

  Preview {
    pieces: versions(pieces),
    overloads: loads.filter(it => it.before.is_over() or it.after.is_over()),
    warning: held_room.warnings_for(db, user, loads, today),
  }
}

export mutation save(
  user: User,
  edit db: State,
  edit tx: Tx,
  change: CampaignChange,
  seen: Seen<List<Version>>,
  confirmed: List<Hold> = [],
) {
  claim if succeeds { db.adds_up(old db) }
  claim if succeeds {
    changes_just_those(old db, db, change, Stamp { by: old tx.user_id, at: old tx.now })
  }

  claim if succeeds {
    held_room.takes_only(old db, db, time.date(old tx.now), confirmed)
  }

  changed = changed_pieces(db, user, change, seen, access.stamp(tx))
  plans.save_all(edit db, user, changed, time.date(tx.now), confirmed)
}

// The pieces concerned, as the change leaves them.
fn changed_pieces(
  db: State,
  user: User,
  change: CampaignChange,
  seen: Seen<List<Version>>,
  stamp: Stamp,
) -> List<(Text, Work)> {
  claim if succeeds {
    is_allowed(db, change, time.date(stamp.at)) and are_versions(db, change, seen.value)
  }

  claim if succeeds { are_changed(db, change, stamp, result) }

  // No promise to an operator is disturbed, and no vessel is sent to a day that has gone.
  claim if succeeds {
    every (id, work) in result {
      db.work.row(id) is some(was)
        and was.request is none
        and (work.plan.day == was.plan.day or time.date(stamp.at) <= work.plan.day)
    }
  }

  pieces = concerned(db, user, change)
  seen.check_unchanged(versions(pieces))
  check(db, user, change, pieces, time.date(stamp.at))
  pieces.map(((id, work)) => (copy id, carried_out(work, change.action, stamp)))
}

fn concerned(db: State, user: User, change: CampaignChange) -> List<(Text, Work)> {
  claim are_concerned(db, change, result)

  access.pieces(db, user, change.campaign_id)
    .filter(((_, it)) => not it.is_canceled and it.plan.day >= change.start)
}

fn versions(pieces: [(Text, Work)]) -> List<Version> {
  pieces.map(((work_id, it)) => Version {
    work_id,
    day: it.plan.day,
    history_size: it.history.size,
  })
}

fn carried_out(take work: Work, action: Action, stamp: Stamp) -> Work {
  match action {
    :slip(days) => work.slip(days, stamp)
    :call_off => work.call_off(stamp)
  }

  work
}

fn check(db: State, user: User, change: CampaignChange, pieces: [(Text, Work)], today: Date) {
  proved require are_concerned(db, change, pieces)
  claim succeeds == is_allowed(db, change, today)

  name = access.campaign(db, user, change.campaign_id).name
  if pieces.is_empty() {
    fail calls.invalid(
      "{name} has no work planned on or after {words.day_with_year(change.start)}, so this would change nothing."
    )
  }

  if pieces.first_where(((_, it)) => it.request is not none) is some((_, waiting)) {
    fail calls.invalid(
      "{describe(waiting.plan)} has been asked to move. Record the answer, or withdraw the request, before you change it."
    )
  }

  :slip(days) = change.action else return
  for done, (_, work) in pieces {
    invariant every (_, earlier) in pieces[..done] {
      can_slip(db, change, earlier.plan, days, today)
    }

    check_slip(db, user, change, work.plan, days, today)
  }
}

fn check_slip(db: State, user: User, change: CampaignChange, plan: Plan, days: Int, today: Date) {
  claim succeeds == can_slip(db, change, plan, days, today)

  to = plan.day.plus_days(days)
    else fail calls.invalid("{describe(plan)} would leave the calendar.")
  if to < today {
    fail calls.invalid(
      "{describe(plan)} would move to {words.day_with_year(to)}, which has passed."
    )
  }

  // A piece that's moving too gives up its day.
  for id in db.occupants(change.campaign_id, to) {
    if access.work(db, user, id).plan.day < change.start {
      fail calls.invalid(
        "{describe(plan)} would clash with a piece that isn't moving. {plans.already_working(db, user, plan, to)}"
      )
    }
  }
}

// A campaign's pieces usually share a title, so it's the day that tells them apart.
fn describe(plan: Plan) -> Text { "“{plan.title}” on {words.day_with_year(plan.day)}" }

// ## What the claims say

spec fn is_concerned(work: Work, change: CampaignChange) -> Bool {
  work.plan.campaign_id == change.campaign_id
    and not work.is_canceled
    and change.start <= work.plan.day
}

// Each piece that's concerned, once, and no other.
spec fn are_concerned(db: State, change: CampaignChange, pieces: [(Text, Work)]) -> Bool {
  are_true = every (id, work) in pieces {
    identical(db.work.row(id), some(work)) and is_concerned(work, change)
  }

  are_true and has_each_once(db, change, pieces)
}

spec fn has_each_once(db: State, change: CampaignChange, pieces: [(Text, Work)]) -> Bool {
  pieces.all_distinct(piece => piece.0) and every id: Text {
    if db.work.row(id) is some(work) and is_concerned(work, change) {
      any piece in pieces { piece.0 == id }
    }
  }
}

// The same pieces, each with as long a history as it has now.
spec fn are_versions(db: State, change: CampaignChange, shown: [Version]) -> Bool {
  are_true = every it in shown {
    db.work.row(it.work_id) is some(work)
      and is_concerned(work, change)
      and it.history_size == work.history.size
  }

  misses_none = every id: Text {
    if db.work.row(id) is some(work) and is_concerned(work, change) {
      any it in shown { it.work_id == id }
    }
  }

  are_true and misses_none and shown.all_distinct(it => it.work_id)
}

spec fn is_allowed(db: State, change: CampaignChange, today: Date) -> Bool {
  changes_something = any id: Text { db.work.row(id) is some(work) and is_concerned(work, change) }
  each_can_change = every id: Text {
    if db.work.row(id) is some(work) and is_concerned(work, change) {
      work.request is none
        and (change.action is not :slip(days) or can_slip(db, change, work.plan, days, today))
    }
  }

  db.campaigns.row(change.campaign_id) is not none and changes_something and each_can_change
}

// The new day hasn't passed, and any piece that occupies it is moving too.
spec fn can_slip(db: State, change: CampaignChange, plan: Plan, days: Int, today: Date) -> Bool {
  plan.day.plus_days(days) is some(to) and today <= to and every id: Text {
    if moves.occupies(db, id, change.campaign_id, to) {
      db.work.row(id) is some(other) and is_concerned(other, change)
    }
  }
}

// Rule 18 in NOTES.md. A call that fails saves nothing.
spec fn changes_just_those(
  before: State,
  after: State,
  change: CampaignChange,
  stamp: Stamp,
) -> Bool {
  every id: Text {
    if before.work.row(id) is some(was) and is_concerned(was, change) {
      after.work.row(id) is some(work) and is_carried_out(was, work, change.action, stamp)
    } else {
      identical(after.work.row(id), before.work.row(id))
    }
  }
}

// Each piece that's concerned, once, with the change carried out.
spec fn are_changed(
  db: State,
  change: CampaignChange,
  stamp: Stamp,
  pieces: [(Text, Work)],
) -> Bool {
  are_true = every (id, work) in pieces {
    db.work.row(id) is some(was)
      and is_concerned(was, change)
      and is_carried_out(was, work, change.action, stamp)
  }

  are_true and has_each_once(db, change, pieces)
}

// The piece is moved or canceled, and gets one line in its history that says so.
spec fn is_carried_out(was: Work, work: Work, action: Action, stamp: Stamp) -> Bool {
  newest = work.history.last() else return false
  is_done = match action {
    :slip(days) => work.plan.day.day_number() == was.plan.day.day_number() + days
      and Plan { ..work.plan, day: was.plan.day } == was.plan
      and work.is_canceled == was.is_canceled
      and newest.event == :slipped(Move { from: was.plan.day, to: work.plan.day })
    :call_off => work.plan == was.plan and work.is_canceled and newest.event is :called_off
  }

  is_done
    and work.request is none
    and newest.stamp == stamp
    and work.history[..work.history.size - 1] == was.history
}
