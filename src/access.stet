// Who may see and do what. Queries and mutations get their rows from these functions, and don't
// test the user themselves. Only a signed-in member of the team has a `User`, and the team shares
// all of its data, so taking one is the whole test for a read.
import calls
import time { Date }
import unicode
import server/backend { Staff, Tx, User }
import server/private_rows { Private }
import ./roles { Role }
import ./screen_specs
import ./state { Area, Campaign, Operator, State }
import ./work { Stamp, Work }

part proofs/access

// ## Areas

pub fn area(db: State, _user: User, id: Str) -> Area { saved_area(db, id) }

// An area that work used to be in may have been removed since.
pub fn former_area(db: State, _user: User, id: Str) -> Area? { db.areas.get(id) }

// Every area with its id, in order of name.
pub fn areas(db: State, _user: User) -> List<(Text, Area)> {
  db.areas.all().to_list().sorted_by(((_, area)) => unicode.name_key(area.name))
}

// Only a coordinator has a `Staff`.
pub fn area_to_change(db: State, _coordinator: Staff, id: Str) -> Area { saved_area(db, id) }

fn saved_area(db: State, id: Str) -> Area {
  db.areas.get(id) else fail calls.not_found("That sea area has been removed.")
}

// ## Operators

const team = "team"

pub fn for_the_team(take operator: Operator) -> Private<Operator> { Private(team, operator) }

// This is the only way into an operator's row, and it takes a signed-in user.
pub fn operator(db: State, _user: User, id: Str) -> Operator {
  stored = db.operators.get(id) else fail calls.not_found("That operator has been removed.")
  stored.read(private_rows.read_as(team)) else panic("every operator belongs to the team")
}

// An operator whom work used to belong to may have been removed since.
pub fn former_operator(db: State, user: User, id: Str) -> Operator? {
  if db.operators.has(id) { operator(db, user, id) } else { none }
}

// Every operator with their id, in order of name.
pub fn operators(db: State, user: User) -> List<(Text, Operator)> {
  found = db.operators.all().keys().map(id => (id, operator(db, user, id)))
  found.sorted_by(((_, it)) => unicode.name_key(it.name))
}

// ## Campaigns

pub fn campaign(db: State, _user: User, id: Str) -> Campaign {
  db.campaigns.get(id) else fail calls.not_found("There's no such campaign.")
}

// A campaign that work used to be in may have been removed since, with its operator.
pub fn former_campaign(db: State, _user: User, id: Str) -> Campaign? { db.campaigns.get(id) }

// Every campaign with its id, in order of name.
pub fn campaigns(db: State, _user: User) -> List<(Text, Campaign)> {
  db.campaigns.all().to_list().sorted_by(((_, it)) => unicode.name_key(it.name))
}

// ## Work

pub fn work(db: State, _user: User, id: Str) -> Work {
  db.work.get(id) else fail calls.not_found("There's no such work.")
}

// The work from `first` on, with its ids, in order of day.
pub fn work_since(db: State, _user: User, first: Date) -> List<(Text, Work)> {
  db.work.all_by(it => it.day).from(first).to_list()
}

// The work that's planned on one day in one area, with its ids. Canceled work is left out.
pub fn work_on(db: State, _user: User, area_id: Str, day: Date) -> List<(Text, Work)> {
  claim identical(result, screen_specs.work_on(db, area_id, day))

  found = db.work.all_with_key(it => it.day, day).to_list()
  proof index_agrees_with_table(db, area_id, day, found)
  found.filter(((_, it)) => it.plan.area_id == area_id and not it.is_canceled)
}

// All of a campaign's pieces, with their ids, in order of day.
pub fn pieces(db: State, _user: User, campaign_id: Str) -> List<(Text, Work)> {
  claim result.all_distinct(piece => piece.0)
  claim every (id, saved) in result {
    identical(db.work.row(id), some(saved)) and saved.plan.campaign_id == campaign_id
  }

  claim every id: Text {
    if db.work.row(id)?.plan.campaign_id == campaign_id {
      any piece in result { piece.0 == id }
    }
  }

  db.work.all_with_key(it => it.campaign, campaign_id).to_list().sorted_by(((_, it)) => it.plan.day)
}

// The work that's waiting for an answer, with its ids.
pub fn waiting_work(db: State, _user: User) -> List<(Text, Work)> {
  claim every (id, saved) in result { db.work.row(id) == saved }
  claim every id: Text {
    if db.work.row(id)?.request is not none {
      any row in result { row.0 == id }
    }
  }

  db.work.all_by(it => it.asked_day).to_list()
}

// The work that has been asked to move to one day in one area, with its ids.
pub fn work_asked_to(db: State, _user: User, area_id: Str, day: Date) -> List<(Text, Work)> {
  claim every (id, saved) in result {
    db.work.row(id) == saved and saved.plan.area_id == area_id and saved.request?.to == day
  }

  claim every id: Text {
    if db.work.row(id) is some(saved)
        and saved.plan.area_id == area_id
        and saved.request?.to == day {
      any row in result { row.0 == id }
    }
  }

  found = db.work.all_with_key(it => it.asked_day, day).to_list()
  found.filter(((_, it)) => it.plan.area_id == area_id)
}

// Anyone may record an answer, since an operator rings whoever they know. But someone may still be
// talking to them, so a request is only withdrawn by its asker or a coordinator.
pub fn may_withdraw(user_id: Str, role: Int, saved: Work) -> Bool {
  saved.request?.asked.by == user_id or role >= Role.coordinator.rank()
}

// The history names whoever the change is really made for.
pub fn stamp(tx: Tx) -> Stamp { Stamp { by: tx.user_id, at: tx.now } }
