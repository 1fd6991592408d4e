// These tests break each rule in `State.rules` on purpose. The mutations never do, so nothing else
// would notice if a rule were weakened or removed. Each names the rule that it expects to be
// broken, so that another rule can't cover for it.

import ./team { march }
import ./work { Outcome, Plan, Request, Stamp }

const coordinator = Role.coordinator.rank()
const now = march(3).start_of_day()

fn by(user_id: Str) -> Stamp { Stamp { by: user_id, at: now } }

// Dogger Bank allows 100 points a day. Ann has entered piling of 60 points on 5 March, which could
// move three days either way. Its operator has refused 4 March. She has also asked for a survey of
// 40 points to move from 5 to 6 March.
fn sample_state() -> State {
  var sample = State {}
  sample.areas.insert("dogger", Area { name: "Dogger Bank", allowance: 100 })
  operator = Operator { name: "Northwind", contact: "", phone: "", email: none, notes: "" }
  sample.operators.insert("northwind", Private("team", operator))
  sample.save_work("piling", Work(piling, by("ann")))
  sample.change_work("piling", it => it.ask(march(4), by("ann"), ""))
  sample.change_work("piling", it => it.close_request(:refused, by("ann"), ""))
  sample.save_work("survey", Work(Plan { ..piling, title: "Survey", points: 40 }, by("ann")))
  sample.change_work("survey", it => it.ask(march(6), by("ann"), ""))
  sample
}

const piling = Plan {
  title: "Piling",
  operator_id: "northwind",
  area_id: "dogger",
  day: march(5),
  points: 60,
  days_earlier: 3,
  days_later: 3,
}

// Returns the first rule that's broken if `user_id` makes this edit to the sample.
fn broken_rule(user_id: Str, role: Int = 0, make_edit: fn(edit State)) -> Text? {
  before = sample_state()
  var after = copy before, tx = saved_state.fake_tx(user_id, now, role)
  make_edit(edit after)
  saved_state.run_rules(before, after, edit tx)
  tx.broken_rule.map(it => Text(it.text()))
}

fn is_allowed(user_id: Str, role: Int = 0, make_edit: fn(edit State)) -> Bool {
  broken_rule(user_id, role, make_edit) is none
}

fn State.change_work(edit self, id: Str, change: fn(edit Work)) {
  var work = @work.get(id) else panic("the sample has it")
  change(edit work)
  @save_work(id, work)
}

test "only a coordinator can set someone else's name" {
  rule = "only a coordinator can set someone else's name"
  expect is_allowed("ann", current => current.names.put("ann", "Ann"))
  expect rule == broken_rule("bo", current => current.names.put("ann", "Ann"))
  expect is_allowed("bo", coordinator, current => current.names.put("ann", "Ann"))
}

test "only a coordinator sets the areas and allowances" {
  rule = "only a coordinator sets the areas and allowances"
  louder = Area { name: "Dogger Bank", allowance: 500 }
  expect is_allowed("cora", coordinator, current => current.areas.put("dogger", louder))
  expect rule == broken_rule("ann", current => current.areas.put("dogger", louder))
  expect rule == broken_rule("ann", current => current.areas.put("new", Area {
    name: "Moray Firth",
    allowance: 60,
  }))
}

test "each change to work is added to its history" {
  rule = "each change to work is added to its history"
  expect is_allowed(
    "bo",
    current => current.change_work("piling", it => it.set_canceled(true, by("bo"))),
  )
  expect rule == broken_rule(
    "bo",
    current => current.change_work("piling", it => it.set_canceled(true, by("ann"))),
  )
  expect rule
    == broken_rule("bo", current => current.change_work("piling", it => { it.is_canceled = true }))

  expect rule == broken_rule("bo", current => current.change_work("piling", it => {
    it.history[0].stamp.by = "bo"
    it.set_canceled(true, by("bo"))
  }))

  expect rule == broken_rule("bo", current => {
    current.work.remove("piling")
    current.planned.put(("dogger", march(5)), 40)
  })
}

test "work's area exists" {
  rule = "work's area exists"
  expect rule == broken_rule("cora", coordinator, current => current.areas.remove("dogger"))
  stray = Work(Plan { ..piling, area_id: "gone" }, by("ann"))
  expect rule == broken_rule("ann", current => current.save_work("stray", stray))
}

test "work's operator exists" {
  rule = "work's operator exists"
  expect rule == broken_rule("ann", current => current.operators.remove("northwind"))
  stray = Work(Plan { ..piling, operator_id: "gone" }, by("ann"))
  expect rule == broken_rule("ann", current => current.save_work("stray", stray))
}

test "work counts on the day that it's planned on" {
  rule = "work counts on the day that it's planned on"
  expect rule == broken_rule("ann", current => current.planned.put(("dogger", march(5)), 59))
  expect rule == broken_rule("ann", current => current.work.put("more", Work(piling, by("ann"))))
}

test "a requested move counts on its new day too" {
  rule = "a requested move counts on its new day too"
  sample = sample_state()
  expect sample.planned.get(("dogger", march(5))) == 100
    and sample.held.get(("dogger", march(6))) == 40
  expect rule == broken_rule("ann", current => current.held.remove(("dogger", march(6))))
}

fn ask_piling(edit current: State, day: Int) {
  current.change_work("piling", it => it.ask(march(day), by("bo"), ""))
}

test "a request never takes its new day over the allowance" {
  rule = "a request never takes its new day over the allowance"
  expect is_allowed("bo", current => ask_piling(edit current, 6))
  expect rule == broken_rule("bo", current => {
    current.save_work("small", Work(Plan { ..piling, day: march(6), points: 1 }, by("bo")))
    ask_piling(edit current, 6)
  })
}

test "a request is in the name of whoever made it" {
  rule = "each change to work is added to its history"
  expect rule == broken_rule("bo", current => current.change_work("piling", it => {
    it.ask(march(7), by("bo"), "")
    it.request = Request { to: march(7), asked: by("ann") }
  }))
}

test "a move that was refused isn't requested again" {
  rule = "a move that was refused isn't requested again"
  expect is_allowed("bo", current => ask_piling(edit current, 7))
  expect rule == broken_rule("bo", current => ask_piling(edit current, 4))
}

test "only agreement frees the old day" {
  outcome = each(Outcome.agreed, :refused, :cannot_move, :withdrawn)
  day = each(5, 6, 7)
  is_right_day = day == (if outcome is :agreed { 6 } else { 5 })
  broken = broken_rule("ann", current => current.change_work("survey", it => {
    it.close_request(outcome, by("ann"), "")
    it.plan.day = march(day)
  }))

  expect if is_right_day { broken is none } else { broken == "only agreement frees the old day" }
}

test "an outcome changes nothing else about the work" {
  outcome = each(Outcome.agreed, :refused, :cannot_move, :withdrawn)
  fault = each(0..7)
  broken = broken_rule("ann", current => current.change_work("survey", it => {
    it.close_request(outcome, by("ann"), "")
    match fault {
      0 => it.plan.title = "Another survey"
      1 => it.plan.operator_id = "tern"
      2 => it.plan.area_id = "moray"
      3 => it.plan.points = 1
      4 => it.plan.days_earlier += 1
      5 => it.plan.days_later += 1
      else => it.is_canceled = true
    }
  }))

  expect broken == "only agreement frees the old day"
}

test "agreement keeps the first and last days, and only 'can't move at all' fixes the work" {
  outcome = each(Outcome.agreed, :refused, :cannot_move, :withdrawn)
  reach = each((3, 3), (4, 2), (0, 0))
  is_right_reach = reach == match outcome {
    :agreed => (4, 2)
    :cannot_move => (0, 0)
    :refused | :withdrawn => (3, 3)
  }

  broken = broken_rule("ann", current => current.change_work("survey", it => {
    it.close_request(outcome, by("ann"), "")
    it.plan = Plan { ..it.plan, days_earlier: reach.0, days_later: reach.1 }
  }))

  expect if is_right_reach { broken is none } else { broken == "only agreement frees the old day" }
}

test "work that's waiting can't be changed, or lose its request without an outcome" {
  fault = each(0..4)
  broken = broken_rule("ann", current => current.change_work("survey", it => {
    it.follow_up(by("ann"), "")
    match fault {
      1 => it.plan.points = 1
      2 => it.request = none
      3 => it.request = Request { to: march(7), asked: by("ann") }
      else => {}
    }
  }))

  expect if fault == 0 { broken is none } else { broken == "only agreement frees the old day" }
}

fn withdraw_survey(edit current: State, user_id: Str) {
  current.change_work("survey", it => it.close_request(:withdrawn, by(user_id), ""))
}

test "only its asker or a coordinator withdraws a request" {
  rule = "only its asker or a coordinator withdraws a request"
  expect is_allowed("ann", current => withdraw_survey(edit current, "ann"))
  expect is_allowed("cora", coordinator, current => withdraw_survey(edit current, "cora"))
  expect rule == broken_rule("bo", current => withdraw_survey(edit current, "bo"))
}
