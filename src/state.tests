// These tests break each rule in `State.rules` on purpose. The mutations never do, so nothing else
// would notice if a rule were weakened or removed.

import ./team { march }
import ./work { Plan, Stamp }

const coordinator = Role.coordinator.rank()
const now = march(3).start_of_day()

fn by(user_id: Str) -> Stamp { Stamp { by: user_id, at: now } }

// Dogger Bank allows 100 points a day. Ann has entered piling of 60 points on 5 March, which could
// move three days either way.
fn sample_state() -> State {
  var sample = State {}
  sample.areas.insert("dogger", Area { name: "Dogger Bank", allowance: 100 })
  operator = Operator { name: "Northwind", contact: "", phone: "", email: none, notes: "" }
  sample.operators.insert("northwind", Private("team", operator))
  sample.save_work("piling", Work(piling, by("ann")))
  sample
}

const piling = Plan {
  title: "Piling",
  operator_id: "northwind",
  area_id: "dogger",
  day: march(5),
  points: 60,
  days_earlier: 3,
  days_later: 3,
}

// Returns whether the rules let `user_id` make this edit to the sample.
fn is_allowed(user_id: Str, role: Int = 0, make_edit: fn(edit State)) -> Bool {
  before = sample_state()
  var after = copy before, tx = saved_state.fake_tx(user_id, now, role)
  make_edit(edit after)
  saved_state.run_rules(before, after, edit tx)
  tx.broken_rule is none
}

fn State.change_piling(edit self, change: fn(edit Work)) {
  var work = @work.get("piling") else panic("the sample has it")
  change(edit work)
  @save_work("piling", work)
}

test "only a coordinator can set someone else's name" {
  expect is_allowed("ann", current => current.names.put("ann", "Ann"))
  expect not is_allowed("bo", current => current.names.put("ann", "Ann"))
  expect is_allowed("bo", coordinator, current => current.names.put("ann", "Ann"))
}

test "only a coordinator sets the areas and allowances" {
  louder = Area { name: "Dogger Bank", allowance: 500 }
  expect is_allowed("cora", coordinator, current => current.areas.put("dogger", louder))
  expect not is_allowed("ann", current => current.areas.put("dogger", louder))
  expect not is_allowed("ann", current => current.areas.put("new", Area {
    name: "Moray Firth",
    allowance: 60,
  }))
}

test "each change to work is added to its history" {
  expect is_allowed("bo", current => current.change_piling(it => it.set_canceled(true, by("bo"))))
  expect not is_allowed(
    "bo",
    current => current.change_piling(it => it.set_canceled(true, by("ann"))),
  )
  expect not is_allowed("bo", current => current.change_piling(it => { it.is_canceled = true }))
  expect not is_allowed("bo", current => current.change_piling(it => {
    it.history[0].stamp.by = "bo"
    it.set_canceled(true, by("bo"))
  }))

  expect not is_allowed("bo", current => {
    current.work.remove("piling")
    current.planned.remove(("dogger", march(5)))
  })
}

test "work's area and operator exist" {
  expect not is_allowed("cora", coordinator, current => current.areas.remove("dogger"))
  expect not is_allowed("ann", current => current.operators.remove("northwind"))
  stray = each(Plan { ..piling, area_id: "gone" }, Plan { ..piling, operator_id: "gone" })
  expect not is_allowed("ann", current => current.save_work("stray", Work(stray, by("ann"))))
}

test "work counts on the day that it's planned on" {
  expect not is_allowed("ann", current => current.planned.put(("dogger", march(5)), 59))
  expect not is_allowed("ann", current => current.work.put("more", Work(piling, by("ann"))))
}
