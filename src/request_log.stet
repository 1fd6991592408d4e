// Each recent request, and how it ended.
import time { Date }
import server/backend { Now, User }
import ./access
import ./account
import ./state { State }
import ./work { Move, Outcome, Work }

// `operator` and `area` are those that the work had when it was asked to move. `outcome` is none
// while it's waiting. `note` is the last thing that was written about it.
pub data LoggedRequest {
  work_id: Text,
  title: Text,
  operator: Text,
  area: Text,
  move: Move,
  asker: Text,
  asked_at: Moment,
  outcome: Outcome? = none,
  note: Text,
}

const look_back = 24h * 90
pub const removed = "(removed)"

// The requests about work from 90 days ago on, and any older one that's still waiting. The newest
// is first.
export query list(user: User, db: State, now: Now) -> List<LoggedRequest> {
  first = time.date(now - look_back)
  overdue = access.waiting_work(db, user).filter(((_, it)) => it.plan.day < first)
  var log = List<LoggedRequest>()
  for (id, saved) in overdue + access.work_since(db, user, first) {
    log.append(requests_in(db, user, id, saved))
  }

  log.sorted_by(it => it.asked_at).reversed()
}

// Work has one request at a time, so a follow-up or an outcome belongs to the last one before it.
fn requests_in(db: State, user: User, work_id: Str, saved: Work) -> List<LoggedRequest> {
  var found = List<LoggedRequest>()
  for position, entry in saved.history {
    match entry.event {
      :asked(move) => {
        (operator_id, area_id) = operator_and_area_at(saved, position)
        found.push(LoggedRequest {
          work_id,
          title: saved.plan.title,
          operator: access.former_operator(db, user, operator_id)?.name else removed,
          area: access.former_area(db, user, area_id)?.name else removed,
          move,
          asker: account.name_of(db, entry.stamp.by),
          asked_at: entry.stamp.at,
          note: "",
        })
      }
      :closed(_, outcome) => found[found.size - 1].outcome = outcome
      else => {}
    }

    if not entry.note.is_blank() { found[found.size - 1].note = entry.note }
  }

  found
}

// The name that the log gives the operator who refused to move this work to `day`.
pub fn refused_by(db: State, user: User, saved: Work, day: Date) -> Text {
  position = saved.history.find_where(it => it.is_refusal_of(day)) else panic("it was refused")
  access.former_operator(db, user, operator_and_area_at(saved, position).0)?.name else removed
}

// The ids that the work had at that place in its history. Only an edit changes them.
fn operator_and_area_at(saved: Work, position: Int) -> (Text, Text) {
  for later in saved.history[position..] {
    if later.event is :edited(was, _) { return (was.operator_id, was.area_id) }
  }

  (saved.plan.operator_id, saved.plan.area_id)
}
