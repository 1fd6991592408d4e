// What a change to one or more pieces of work would do to each day, taken as a whole.
import time { Date }
import server/backend { User }
import ../share/load { Load }
import ./access
import ./screen_specs
import ./state { State }
import ./work { Plan }

// One piece's plan before and after the change. It's none while the piece doesn't count.
pub data Replacement { was: Plan?, now: Plan? }

pub data LoadChange { area_id: Text, area: Text, day: Date, before: Load, after: Load }

pub spec fn points_at(plan: Plan?, key: (Text, Date)) -> Int {
  if plan is some(it) and (it.area_id, it.day) == key { it.points } else { 0 }
}

// What the day would gain in all, which is negative if it would lose.
pub spec fn gain(replacements: [Replacement], key: (Text, Date)) -> Int {
  replacements.sum(it => points_at(it.now, key) - points_at(it.was, key))
}

pub spec fn is_true(db: State, replacements: [Replacement], change: LoadChange) -> Bool {
  screen_specs.is_load(db, change.area_id, change.day, change.before)
    and change.after.allowance == change.before.allowance
    and change.after.held == change.before.held
    and change.after.planned
      == change.before.planned + gain(replacements, (change.area_id, change.day))
}

// Each day whose load would change, by day and then by the area's name.
pub fn of(db: State, user: User, replacements: [Replacement]) -> List<LoadChange> {
  claim if succeeds {
    every change in result { is_true(db, replacements, change) }
  }

  claim if succeeds {
    every key: (Text, Date) {
      (gain(replacements, key) != 0) == any change in result { (change.area_id, change.day) == key }
    }
  }

  claim if fails {
    any key: (Text, Date) { gain(replacements, key) != 0 and db.areas.row(key.0) is none }
  }

  var changes = List<LoadChange>()
  gained = points_gained(replacements)
  for (area_id, day), points in gained {
    invariant every change in changes { is_true(db, replacements, change) }
    invariant every key: (Text, Date) {
      (gain(replacements, key) != 0 and not _rest.has(key))
        == any change in changes { (change.area_id, change.day) == key }
    }

    if points == 0 { continue }
    area = access.area(db, user, area_id).name
    before = db.load(area_id, day)
    after = Load { ..before, planned: before.planned + points }
    changes.push(LoadChange { area_id, area, day, before, after })
  }

  changes.sorted_by(it => (it.day.day_number(), it.area[..]))
}

// By area id and day.
fn points_gained(replacements: [Replacement]) -> Map<(Text, Date), Int> {
  claim every key: (Text, Date) { (result.get(key) else 0) == gain(replacements, key) }

  var gained = Map<(Text, Date), Int>()
  for done, replacement in replacements {
    invariant every key: (Text, Date) {
      (gained.get(key) else 0) == gain(replacements[..done], key)
    }

    if replacement.was is some(plan) {
      gained.get_or_insert((plan.area_id, plan.day), 0) -= plan.points
    }

    if replacement.now is some(plan) {
      gained.get_or_insert((plan.area_id, plan.day), 0) += plan.points
    }
  }

  gained
}
