part of access

// The index and the table give a day's rows in the same order, that of their ids. So the two lists
// are the same, and so is any sum over them.
proof fn index_agrees_with_table(db: State, area_id: Str, day: Date, found: [(Text, Work)]) {
  require found.map(row => row.0).strictly_sorted((a, b) => a < b)
  require every row in found {
    identical(db.work.row(row.0), some(row.1)) and row.1.plan.day == day
  }

  require every id: Text {
    if db.work.row(id)?.plan.day == day {
      any row in found { row.0 == id }
    }
  }

  spec kept = found.filter(((_, it)) => it.plan.area_id == area_id and not it.is_canceled)
  spec wanted = screen_specs.work_on(db, area_id, day)
  claim identical(kept, wanted)

  prove db.work.entries().strictly_sorted((a, b) => a.0 < b.0)
  prove found.strictly_sorted((a, b) => a.0 < b.0)
  prove every row in found {
    any other in db.work.entries() { identical(row, other) }
  }

  prove every row in kept {
    any other in wanted { identical(row, other) }
  }

  prove every row in wanted {
    any other in found { identical(row, other) }
  }

  prove every row in wanted {
    any other in kept { identical(row, other) }
  }

  same_members_sorted(kept, wanted, (a, b) => a.0 < b.0)
}
