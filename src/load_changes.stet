// What a change to many pieces of work would do to each day, taken as a whole.
import time { Date }
import server/backend { User }
import ../share/load { Load }
import ./access
import ./state { State }
import ./work { Plan }

// One piece's plan before and after the change. It's none while the piece doesn't count.
pub data Replacement { was: Plan?, now: Plan? }

pub data LoadChange { area_id: Text, area: Text, day: Date, before: Load, after: Load }

// Each day whose load would change, by day and then by the area's name.
pub fn of(db: State, user: User, replacements: [Replacement]) -> List<LoadChange> {
  var changes = List<LoadChange>()
  for (area_id, day), points in points_gained(replacements) {
    if points == 0 { continue }
    area = access.area(db, user, area_id).name
    before = db.load(area_id, day)
    after = Load { ..before, planned: before.planned + points }
    changes.push(LoadChange { area_id, area, day, before, after })
  }

  changes.sorted_by(it => (it.day.day_number(), it.area[..]))
}

// By area id and day.
fn points_gained(replacements: [Replacement]) -> Map<(Text, Date), Int> {
  var gained = Map<(Text, Date), Int>()
  for replacement in replacements {
    if replacement.was is some(plan) {
      gained.get_or_insert((plan.area_id, plan.day), 0) -= plan.points
    }

    if replacement.now is some(plan) {
      gained.get_or_insert((plan.area_id, plan.day), 0) += plan.points
    }
  }

  gained
}
