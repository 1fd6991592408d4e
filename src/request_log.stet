// Each recent request, and how it ended.
import time
import server/backend { Now, User }
import ./access
import ./account
import ./plans { WorkItem }
import ./state { State }
import ./work { Entry, Move, Outcome }

// `outcome` is none while it's waiting. `note` is the last thing that was written about it.
pub data LoggedRequest {
  item: WorkItem,
  move: Move,
  asker: Text,
  asked_at: Moment,
  outcome: Outcome? = none,
  note: Text,
}

const look_back = 24h * 90

// The requests about work from 90 days ago on, and any older one that's still waiting. The newest
// is first.
export query list(user: User, db: State, now: Now) -> List<LoggedRequest> {
  first = time.date(now - look_back)
  overdue = access.waiting_work(db, user).filter(((_, it)) => it.plan.day < first)
  var log = List<LoggedRequest>()
  for (id, saved) in overdue + access.work_since(db, user, first) {
    log.append(requests_in(db, plans.item(db, user, id, saved), saved.history))
  }

  log.sorted_by(it => it.asked_at).reversed()
}

// Work has one request at a time, so a follow-up or an outcome belongs to the last one before it.
fn requests_in(db: State, item: WorkItem, history: [Entry]) -> List<LoggedRequest> {
  var found = List<LoggedRequest>()
  for entry in history {
    match entry.event {
      :asked(move) => {
        asker = account.name_of(db, entry.stamp.by)
        found.push(LoggedRequest { item, move, asker, asked_at: entry.stamp.at, note: "" })
      }
      :closed(_, outcome) => found[found.size - 1].outcome = outcome
      else => {}
    }

    if not entry.note.is_blank() { found[found.size - 1].note = entry.note }
  }

  found
}
