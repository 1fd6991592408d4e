// The sea areas and their daily allowances. Everyone reads them, and a coordinator sets them.
import calls { Edit, Seen }
import server/backend { Staff, Tx, User }
import ./access
import ./state { Allowance, Area, State }
import ./texts { Name }

pub data AreaDetails { name: Name, allowance: Allowance }
pub data ListedArea { key id: Text, details: AreaDetails }

fn AreaDetails.new(area: Area) -> AreaDetails {
  AreaDetails { name: area.name, allowance: area.allowance }
}

export query list(user: User, db: State) -> List<ListedArea> {
  access.areas(db, user).map(((id, area)) => ListedArea { id, details: AreaDetails(area) })
}

export mutation add(_: Staff, edit db: State, edit tx: Tx, details: AreaDetails) -> Text {
  id = tx.new_id()
  save(edit db, id, details)
  id
}

// A lower allowance may overload days that requests are already holding room on. Those stand, and
// the days show up as overloaded.
export mutation update(
  staff: Staff,
  edit db: State,
  id: Text,
  change: Edit<AreaDetails>,
) -> AreaDetails {
  details = change.over(AreaDetails(access.area_to_change(db, staff, id)))
  save(edit db, id, details)
  details
}

export mutation remove(staff: Staff, edit db: State, seen: Seen<ListedArea>) {
  id = seen.value.id
  seen.check_unchanged(ListedArea {
    id,
    details: AreaDetails(access.area_to_change(db, staff, id)),
  })

  if db.work.count_by(it => it.area, id) > 0 {
    fail calls.invalid("This area has work on record, so it can't be removed.")
  }

  db.areas.remove(id)
}

fn save(edit db: State, id: Str, details: AreaDetails) {
  texts.check_name(:area, details.name, db.areas.get(id)?.name, () => other_names(db, id))
  db.areas.put(id, Area { name: details.name, allowance: details.allowance })
}

fn other_names(db: State, id: Str) -> List<Name> {
  areas = db.areas.all().to_list()
  areas.filter_map(((other_id, it)) => if other_id != id { it.name } else { none })
}
