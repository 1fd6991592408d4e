// The contact list: the operators, and whom to ask at each. Anyone on the team keeps it.
import calls { Edit, Seen }
import email { Email }
import server/backend { Tx, User }
import ./access
import ./state { Operator, State }
import ./texts { Line, Name, Note }

pub data OperatorDetails { name: Name, contact: Line, phone: Line, email: Email?, notes: Note }
pub data ListedOperator { key id: Text, details: OperatorDetails }

fn OperatorDetails.new(operator: Operator) -> OperatorDetails {
  Operator { name, contact, phone, email, notes } = operator
  OperatorDetails { name, contact, phone, email, notes }
}

pub fn listed(db: State, user: User, id: Str) -> ListedOperator {
  ListedOperator { id, details: OperatorDetails(access.operator(db, user, id)) }
}

export query list(user: User, db: State) -> List<ListedOperator> {
  access.operators(db, user)
    .map(((id, operator)) => ListedOperator { id, details: OperatorDetails(operator) })
}

export query one(user: User, db: State, id: Text) -> ListedOperator { listed(db, user, id) }

export mutation add(user: User, edit db: State, edit tx: Tx, details: OperatorDetails) -> Text {
  id = tx.new_id()
  save(edit db, user, id, details)
  id
}

export mutation update(
  user: User,
  edit db: State,
  id: Text,
  change: Edit<OperatorDetails>,
) -> OperatorDetails {
  details = change.over(listed(db, user, id).details)
  save(edit db, user, id, details)
  details
}

export mutation remove(user: User, edit db: State, seen: Seen<ListedOperator>) {
  id = seen.value.id
  seen.check_unchanged(listed(db, user, id))
  if db.work.count_by(it => it.operator, id) > 0 {
    fail calls.invalid("This operator has work on record, so they can't be removed.")
  }

  remove_campaigns(edit db, id)
  db.operators.remove(id)
}

// An operator who has no work can only have campaigns that every piece has left.
fn remove_campaigns(edit db: State, operator_id: Str) {
  claim every id: Text { db.campaigns.row(id)?.operator_id != operator_id }

  saved = db.campaigns.all().to_list()
  for done, (id, campaign) in saved {
    invariant every other: Text {
      if db.campaigns.row(other)?.operator_id == operator_id {
        any row in saved[done..] { row.0 == other and row.1.operator_id == operator_id }
      }
    }

    if campaign.operator_id != operator_id { continue }
    if db.work.count_by(it => it.campaign, id) > 0 {
      panic("a campaign's pieces have its operator")
    }

    db.campaigns.remove(id)
  }
}

// An operator who was listed twice could be called twice, by liaisons who didn't know of each
// other.
fn save(edit db: State, user: User, id: Str, details: OperatorDetails) {
  // `State.rules` says this of the other names, and can't look inside an operator.
  claim if succeeds and texts.has_direction_mark(details.name) {
    access.operator(old db, user, id) returns was and was.name == details.name
  }

  OperatorDetails { name, contact, phone, email, notes } = details
  saved_name = access.former_operator(db, user, id)?.name
  texts.check_name(:operator, name, saved_name, () => other_names(db, user, id))
  db.operators.put(id, access.for_the_team(Operator { name, contact, phone, email, notes }))
}

fn other_names(db: State, user: User, id: Str) -> List<Name> {
  operators = access.operators(db, user)
  operators.filter_map(((other_id, it)) => if other_id != id { it.name } else { none })
}
