// The sea areas and their daily allowances.
import server/backend { User }
import ./access
import ./state { Allowance, Area, Name, State }

pub data AreaDetails { name: Name, allowance: Allowance }
pub data ListedArea { key id: Text, details: AreaDetails }

fn AreaDetails.new(area: Area) -> AreaDetails {
  AreaDetails { name: area.name, allowance: area.allowance }
}

export query list(user: User, db: State) -> List<ListedArea> {
  access.areas(db, user).map(((id, area)) => ListedArea { id, details: AreaDetails(area) })
}
