// Entering operators' planned work, and keeping it up to date. A plan is a fact, so it's saved even
// if it overloads its day. If that takes room that a request holds, it has to be `confirmed` first.
import calls { Edit, Seen }
import time { Date }
import server/backend { Now, Tx, User }
import ../share/words
import ./access
import ./account
import ./held_room { Hold }
import ./load_changes { Replacement }
import ./moves
import ./request_log
import ./state { State }
import ./work { Entry, Event, Plan, Request, Work }

// A piece of work as the screens show it. They pass it back to say what a decision was based on.
pub data WorkItem {
  key id: Text,
  plan: Plan,
  operator: Text,
  area: Text,
  campaign: Text?,
  is_canceled: Bool,
  request: Request?,
}

pub fn item(db: State, user: User, id: Str, saved: Work) -> WorkItem {
  WorkItem {
    id,
    plan: saved.plan,
    operator: access.operator(db, user, saved.plan.operator_id).name,
    area: access.area(db, user, saved.plan.area_id).name,
    campaign: campaign_name(db, user, saved.plan.campaign_id),
    is_canceled: saved.is_canceled,
    request: saved.request,
  }
}

// The work from `since` on, or else from today on, in order of day.
export query list(user: User, db: State, now: Now, since: Date?) -> List<WorkItem> {
  found = access.work_since(db, user, since else time.date(now))
  found.map(((id, saved)) => item(db, user, id, saved))
}

// An operator's work from today on, in order of day.
export query of_operator(user: User, db: State, now: Now, id: Text) -> List<WorkItem> {
  found = access.work_since(db, user, time.date(now)).filter(((_, it)) => it.plan.operator_id == id)
  found.map(((work_id, saved)) => item(db, user, work_id, saved))
}

export query one(user: User, db: State, id: Text) -> WorkItem {
  item(db, user, id, access.work(db, user, id))
}

// `left` and `joined` name the campaigns that this took the work out of and put it in.
pub data HistoryLine {
  name: Text,
  at: Moment,
  event: Event,
  note: Text,
  left: Text? = none,
  joined: Text? = none,
}

// The oldest line is first.
export query history(user: User, db: State, id: Text) -> List<HistoryLine> {
  saved = access.work(db, user, id)
  saved.history.map(entry => {
    (left, joined): (Text?, Text?) = match entry.event {
      :entered => (none, saved.first_campaign_id())
      :edited(was, now) if was.campaign_id != now.campaign_id => (was.campaign_id, now.campaign_id)
      else => (none, none)
    }

    HistoryLine {
      ..history_line(db, entry),
      left: campaign_name(db, user, left),
      joined: campaign_name(db, user, joined),
    }
  })
}

fn campaign_name(db: State, user: User, id: Text?) -> Text? {
  Text(access.former_campaign(db, user, try id)?.name else request_log.removed)
}

pub fn history_line(db: State, entry: Entry) -> HistoryLine {
  name = account.name_of(db, entry.stamp.by)
  HistoryLine { name, at: entry.stamp.at, event: entry.event, note: entry.note }
}

export mutation add(
  user: User,
  edit db: State,
  edit tx: Tx,
  plan: Plan,
  confirmed: List<Hold> = [],
) -> Text {
  claim succeeds
    == ((old db).operators.row(plan.operator_id) is not none
      and (old db).areas.row(plan.area_id) is not none
      and time.date(old tx.now) <= plan.day
      and (plan.campaign_id is not some(campaign_id)
        or (old db).campaigns.row(campaign_id)?.operator_id == plan.operator_id)
      and not moves.is_occupied(old db, plan.campaign_id, plan.day)
      and not held_room.needs_warning(old db, plan, confirmed))
  claim if succeeds {
    held_room.takes_only(old db, db, time.date(old tx.now), confirmed)
  }

  claim if succeeds {
    (old db).work.row(result) is none and db.work.row(result)?.plan == plan
  }

  claim if succeeds { db.work.differs_only_at(old db.work, result) }

  check_choices(db, plan)
  check_not_past(plan.day, tx)
  id = tx.new_id()
  if db.work.has(id) { panic("a new id isn't in use") }
  save(edit db, user, id, Work(plan, access.stamp(tx)), time.date(tx.now), confirmed)
  id
}

// Work whose day has passed can still be corrected, but none can be put on such a day.
export mutation update(
  user: User,
  edit db: State,
  edit tx: Tx,
  id: Text,
  change: Edit<Plan>,
  confirmed: List<Hold> = [],
) -> Plan {
  claim if succeeds {
    held_room.takes_only(old db, db, time.date(old tx.now), confirmed)
  }

  claim if succeeds { db.work.row(id)?.plan == result }
  claim if succeeds and (old db).work.row(id) is some(was) { change.over(was.plan) == result }
  claim if succeeds {
    result.day == (old db).work.row(id)?.plan.day or time.date(old tx.now) <= result.day
  }

  claim db.work.differs_only_at(old db.work, id)

  var saved = access.work(db, user, id)
  plan = change.over(saved.plan)
  if plan == saved.plan { return plan }
  check_not_waiting(saved)
  check_choices(db, plan)
  if plan.day != saved.plan.day { check_not_past(plan.day, tx) }
  saved.replan(plan, access.stamp(tx))
  save(edit db, user, id, saved, time.date(tx.now), confirmed)
  plan
}

export mutation set_canceled(
  user: User,
  edit db: State,
  edit tx: Tx,
  seen: Seen<WorkItem>,
  is_canceled: Bool,
  confirmed: List<Hold> = [],
) {
  claim if succeeds {
    held_room.takes_only(old db, db, time.date(old tx.now), confirmed)
  }

  claim if succeeds { db.work.row(seen.value.id)?.is_canceled == is_canceled }
  claim db.work.differs_only_at(old db.work, seen.value.id)

  id = seen.value.id
  var saved = access.work(db, user, id)
  seen.check_unchanged(item(db, user, id, saved))
  if saved.is_canceled == is_canceled { return }
  check_not_waiting(saved)
  saved.set_canceled(is_canceled, access.stamp(tx))
  save(edit db, user, id, saved, time.date(tx.now), confirmed)
}

// This checks and saves in one transaction, so a request that came while a form was open counts.
fn save(edit db: State, user: User, id: Str, take work: Work, today: Date, confirmed: [Hold]) {
  proved require work.request is none
  claim if succeeds { held_room.takes_only(old db, db, today, confirmed) }

  if not work.is_canceled { check_unoccupied(db, user, id, work.plan) }
  changes = load_changes.of(db, user, [replacement(db, id, work)])
  held_room.check(db, user, changes, today, confirmed)
  db.save_work(id, work)
}

// Saves a campaign's pieces as one change, so that only what a day gains in all can take held room.
pub fn save_all(
  edit db: State,
  user: User,
  pieces: [(Text, Work)],
  today: Date,
  confirmed: [Hold],
) {
  proved require pieces.all_distinct(piece => piece.0)
  proved require every (id, work) in pieces {
    work.request is none and db.work.row(id)?.request is none
  }

  claim if succeeds { held_room.takes_only(old db, db, today, confirmed) }
  claim if succeeds {
    every (id, work) in pieces { identical(db.work.row(id), some(work)) }
  }

  claim db.totals_follow(old db)
  claim if succeeds { db.adds_up(old db) }
  claim every id: Text {
    identical(db.work.row(id), (old db).work.row(id)) or any piece in pieces { piece.0 == id }
  }

  replacements = pieces.map(((id, work)) => replacement(db, id, work))
  held_room.check(db, user, load_changes.of(db, user, replacements), today, confirmed)
  before = copy db
  for done, (id, work) in pieces {
    invariant every (saved_id, saved) in pieces[..done] {
      identical(db.work.row(saved_id), some(saved))
    }

    invariant every other: Text {
      identical(db.work.row(other), before.work.row(other))
        or any piece in pieces[..done] { piece.0 == other }
    }

    invariant every key: (Text, Date) {
      (db.planned.row(key) else 0)
        == (before.planned.row(key) else 0) + load_changes.gain(replacements[..done], key)
    }

    invariant identical(db.held, before.held)
    invariant db.totals_follow(before)

    db.save_work(id, work)
  }

  // `totals_follow` says that this can't happen, but the prover can't get from that to the store's
  // own test, which `State.invariants` needs.
  if not db.adds_up(before) { panic("the days' totals follow the work") }
}

fn replacement(db: State, id: Str, work: Work) -> Replacement {
  Replacement { was: db.work.get(id)?.counted_plan(), now: work.counted_plan() }
}

fn check_unoccupied(db: State, user: User, id: Str, plan: Plan) {
  campaign_id = plan.campaign_id else return
  if db.occupants(campaign_id, plan.day).any(other => other != id) {
    fail calls.invalid(already_working(db, user, plan, plan.day), field: "day")
  }
}

// Why a piece with this plan can't go on a day that its campaign occupies.
pub fn already_working(db: State, user: User, plan: Plan, day: Date) -> Text {
  campaign = access.campaign(db, user, plan.campaign_id else panic("it's in a campaign"))
  "{campaign.name} is already working on {words.day_with_year(day)}."
}

fn check_not_waiting(saved: Work) {
  if saved.request is not none {
    fail calls.invalid(
      "This work has been asked to move. Record the answer, or withdraw the request, before you change it."
    )
  }
}

// An operator or an area may have been removed while the form was open.
pub fn check_choices(db: State, plan: Plan) {
  if not db.operators.has(plan.operator_id) {
    fail calls.invalid("Choose an operator from the list.", field: "operator_id")
  }

  if not db.areas.has(plan.area_id) {
    fail calls.invalid("Choose a sea area from the list.", field: "area_id")
  }

  if plan.campaign_id is some(id) and db.campaigns.get(id)?.operator_id != plan.operator_id {
    fail calls.invalid("Choose one of this operator's campaigns, or none.", field: "campaign_id")
  }
}

fn check_not_past(day: Date, tx: Tx) {
  if day < time.date(tx.now) {
    fail calls.invalid("That day has already passed.", field: "day")
  }
}
