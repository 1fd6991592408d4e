// The sea areas and their daily allowances. Everyone reads them, and a coordinator sets them.
import calls { Edit, Seen }
import server/backend { Staff, Tx, User }
import ./access
import ./state { Allowance, Area, State }
import ./texts { Name }

pub data AreaDetails { name: Name, allowance: Allowance }
pub data ListedArea { key id: Text, details: AreaDetails }

fn AreaDetails.new(area: Area) -> AreaDetails {
  AreaDetails { name: area.name, allowance: area.allowance }
}

export query list(user: User, db: State) -> List<ListedArea> {
  access.areas(db, user).map(((id, area)) => ListedArea { id, details: AreaDetails(area) })
}

export mutation add(_: Staff, edit db: State, edit tx: Tx, details: AreaDetails) -> Text {
  id = tx.new_id()
  save(edit db, id, details)
  id
}

// A lower allowance may overload days that requests are already holding room on. Those stand, and
// the days show up as overloaded.
export mutation update(
  staff: Staff,
  edit db: State,
  id: Text,
  change: Edit<AreaDetails>,
) -> AreaDetails {
  details = change.over(AreaDetails(access.area_to_change(db, staff, id)))
  save(edit db, id, details)
  details
}

export mutation remove(staff: Staff, edit db: State, seen: Seen<ListedArea>) {
  id = seen.value.id
  seen.check_unchanged(ListedArea {
    id,
    details: AreaDetails(access.area_to_change(db, staff, id)),
  })

  if db.work.count_by(it => it.area, id) > 0 {
    fail calls.invalid("This area has work on record, so it can't be removed.")
  }

  db.areas.remove(id)
}

// Only a new name is checked, so that whatever an area is already called, it can be given an
// allowance.
fn save(edit db: State, id: Str, details: AreaDetails) {
  is_new_name = db.areas.get(id)?.name != details.name
  if is_new_name and texts.new_name_problem(details.name) is some(problem) {
    fail calls.invalid(problem, field: "name")
  }

  is_taken = db.areas.all()
    .to_list()
    .any(((other_id, other)) => other_id != id and texts.are_alike(other.name, details.name))
  if is_new_name and is_taken {
    fail calls.invalid("There's already an area with that name.", field: "name")
  }

  db.areas.put(id, Area { name: details.name, allowance: details.allowance })
}
