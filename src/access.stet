// Who may see and do what. Queries and mutations get their rows from these functions, and don't
// test the user themselves. Only a signed-in member of the team has a `User`, and the team shares
// all of its data, so taking one is the whole test for a read.
import calls
import unicode
import server/backend { Staff, User }
import ./state { Area, State }

// Every area with its id, in order of name.
pub fn areas(db: State, _user: User) -> List<(Text, Area)> {
  db.areas.all().to_list().sorted_by(((_, area)) => unicode.name_key(area.name))
}

// Only a coordinator has a `Staff`.
pub fn area_to_change(db: State, _coordinator: Staff, id: Str) -> Area {
  db.areas.get(id) else fail calls.not_found("That sea area has been removed.")
}
