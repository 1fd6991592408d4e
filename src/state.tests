// These tests break each rule in `State.rules` on purpose. The mutations never do, so nothing else
// would notice if a rule were weakened or removed. Each names the rule that it expects to be
// broken, so that another rule can't cover for it.

import ./helpers/team { march }
import ./work { Entry, Event, Move, Outcome, Plan, Request, Stamp }

const coordinator = Role.coordinator.rank()
const now = march(3).start_of_day()

fn by(user_id: Str) -> Stamp { Stamp { by: user_id, at: now } }

// Dogger Bank allows 100 points a day. Ann has entered piling of 60 points on 5 March, which could
// move three days either way. Its operator has refused 4 March. She has also asked for a survey of
// 40 points to move from 5 to 6 March, and has canceled some dredging. With 1 point of sampling, 5
// March is just overloaded. Today is 3 March.
fn sample_state() -> State {
  var sample = State {}
  sample.areas.insert("dogger", Area { name: "Dogger Bank", allowance: 100 })
  operator = Operator { name: "Northwind", contact: "", phone: "", email: none, notes: "" }
  sample.operators.insert("northwind", Private("team", operator))
  sample.save_work("piling", Work(piling, by("ann")))
  sample.change_work("piling", it => it.ask(march(4), by("ann"), ""))
  sample.change_work("piling", it => it.close_request(:refused, by("ann"), ""))
  sample.save_work("survey", Work(Plan { ..piling, title: "Survey", points: 40 }, by("ann")))
  sample.change_work("survey", it => it.ask(march(6), by("ann"), ""))
  sample.save_work("dredging", Work(Plan { ..piling, title: "Dredging" }, by("ann")))
  sample.change_work("dredging", it => it.set_canceled(true, by("ann")))
  sample.save_work("sampling", Work(Plan { ..piling, title: "Sampling", points: 1 }, by("ann")))
  sample
}

const piling = Plan {
  title: "Piling",
  operator_id: "northwind",
  area_id: "dogger",
  day: march(5),
  points: 60,
  days_earlier: 3,
  days_later: 3,
}

// Returns the first rule that's broken if `user_id` makes this edit to the sample.
fn broken_rule(user_id: Str, role: Int = 0, make_edit: fn(edit State)) -> Text? {
  broken_rule_from(sample_state(), user_id, role, make_edit)
}

fn broken_rule_from(before: State, user_id: Str, role: Int, make_edit: fn(edit State)) -> Text? {
  var after = copy before, tx = saved_state.fake_tx(user_id, now, role)
  make_edit(edit after)
  saved_state.run_rules(before, after, edit tx)
  tx.broken_rule.map(it => Text(it.text()))
}

fn is_allowed(user_id: Str, role: Int = 0, make_edit: fn(edit State)) -> Bool {
  broken_rule(user_id, role, make_edit) is none
}

fn State.change_work(edit self, id: Str, change: fn(edit Work)) {
  var work = @work.get(id) else panic("the sample has it")
  change(edit work)
  @save_work(id, work)
}

test "only a coordinator can set someone else's name" {
  rule = "only a coordinator can set someone else's name"
  expect is_allowed("ann", current => current.names.put("ann", "Ann"))
  expect rule == broken_rule("bo", current => current.names.put("ann", "Ann"))
  expect is_allowed("bo", coordinator, current => current.names.put("ann", "Ann"))
}

test "nobody gets a name that another member has" {
  rule = "nobody gets a name that another member has"
  var named = State {}
  named.names.put("ann", "Ann")
  expect rule == broken_rule_from(named, "bo", 0, current => current.names.put("bo", "ANN"))
  expect broken_rule_from(named, "bo", 0, current => current.names.put("bo", "Anna")) is none
  expect broken_rule_from(named, "ann", 0, current => current.names.put("ann", "ANN")) is none
  expect rule == broken_rule("cora", coordinator, current => {
    for id in ["ann", "bo"] { current.names.put(id, "Sam") }
  })
}

test "only a coordinator sets the areas and allowances" {
  rule = "only a coordinator sets the areas and allowances"
  louder = Area { name: "Dogger Bank", allowance: 500 }
  expect is_allowed("cora", coordinator, current => current.areas.put("dogger", louder))
  expect rule == broken_rule("ann", current => current.areas.put("dogger", louder))
  expect rule == broken_rule("ann", current => current.areas.put("new", Area {
    name: "Moray Firth",
    allowance: 60,
  }))
}

test "no area gets a name that another has" {
  rule = "no area gets a name that another has"
  twin = Area { name: "DOGGER BANK", allowance: 100 }
  expect rule == broken_rule("cora", coordinator, current => current.areas.put("twin", twin))
  expect is_allowed("cora", coordinator, current => current.areas.put("dogger", twin))

  // An earlier release may have saved two that are alike.
  var doubled = sample_state()
  doubled.areas.put("twin", twin)
  quieter_twin = Area { ..twin, allowance: 50 }
  expect broken_rule_from(doubled, "cora", coordinator, it => it.areas.put("twin", quieter_twin))
    is none
}

test "each change to work is added to its history" {
  rule = "each change to work is added to its history"
  expect is_allowed(
    "bo",
    current => current.change_work("piling", it => it.set_canceled(true, by("bo"))),
  )
  expect rule == broken_rule(
    "bo",
    current => current.change_work("piling", it => it.set_canceled(true, by("ann"))),
  )
  expect rule
    == broken_rule("bo", current => current.change_work("piling", it => { it.is_canceled = true }))

  expect rule == broken_rule("bo", current => current.change_work("piling", it => {
    it.history[0].stamp.by = "bo"
    it.set_canceled(true, by("bo"))
  }))

  expect rule == broken_rule("bo", current => {
    current.work.remove("piling")
    current.planned.put(("dogger", march(5)), 41)
  })
}

test "new work can't bring a history with it" {
  rule = "each change to work is added to its history"
  made_up = Work {
    plan: piling,
    history: ["bo", "ann"].map(id => Entry { stamp: by(id), event: :entered }),
  }

  expect rule == broken_rule("ann", current => current.save_work("new", made_up))
}

test "work's area exists" {
  rule = "work's area exists"
  expect rule == broken_rule("cora", coordinator, current => current.areas.remove("dogger"))
  stray = Work(Plan { ..piling, area_id: "gone" }, by("ann"))
  expect rule == broken_rule("ann", current => current.save_work("stray", stray))
}

test "work's operator exists" {
  rule = "work's operator exists"
  expect rule == broken_rule("ann", current => current.operators.remove("northwind"))
  stray = Work(Plan { ..piling, operator_id: "gone" }, by("ann"))
  expect rule == broken_rule("ann", current => current.save_work("stray", stray))
}

test "work counts on the day that it's planned on" {
  rule = "work counts on the day that it's planned on"
  expect rule == broken_rule("ann", current => current.planned.put(("dogger", march(5)), 59))
  expect rule == broken_rule("ann", current => current.work.put("more", Work(piling, by("ann"))))
}

test "a requested move counts on its new day too" {
  rule = "a requested move counts on its new day too"
  sample = sample_state()
  expect sample.planned.get(("dogger", march(5))) == 101
    and sample.held.get(("dogger", march(6))) == 40
  expect rule == broken_rule("ann", current => current.held.remove(("dogger", march(6))))
}

fn ask_piling(edit current: State, day: Int) {
  current.change_work("piling", it => it.ask(march(day), by("bo"), ""))
}

test "a request never takes its new day over the allowance" {
  rule = "a request never takes its new day over the allowance"
  expect is_allowed("bo", current => ask_piling(edit current, 6))
  expect rule == broken_rule("bo", current => {
    current.save_work("small", Work(Plan { ..piling, day: march(6), points: 1 }, by("bo")))
    ask_piling(edit current, 6)
  })
}

test "a request is in the name of whoever made it" {
  rule = "each change to work is added to its history"
  expect rule == broken_rule("bo", current => current.change_work("piling", it => {
    it.ask(march(7), by("bo"), "")
    it.request = Request { to: march(7), asked: by("ann") }
  }))
}

test "a move that was refused isn't requested again" {
  rule = "a move that was refused isn't requested again"
  expect is_allowed("bo", current => ask_piling(edit current, 7))
  expect rule == broken_rule("bo", current => ask_piling(edit current, 4))
}

test "a refusal lasts through an edit, and a withdrawal isn't one" {
  outcome = each(Outcome.refused, :cannot_move, :withdrawn, :offered(march(8)))
  var answered = sample_state()
  ask_piling(edit answered, 7)
  answered.change_work("piling", it => it.close_request(outcome, by("bo"), ""))
  answered.change_work("piling", it => it.replan(Plan { ..piling, title: "More piling" }, by("bo")))
  broken = broken_rule_from(answered, "bo", 0, current => ask_piling(edit current, 7))
  expect if outcome is :withdrawn {
    broken is none
  } else {
    broken == "a move that was refused isn't requested again"
  }
}

test "the room that a request holds can be what overloads a day" {
  var held = sample_state()
  held.save_work("piling", Work(Plan { ..piling, day: march(6), points: 61 }, by("ann")))
  expect broken_rule_from(held, "bo", 0, current => ask_piling(edit current, 7)) is none
}

test "a request is for an overloaded day, and neither day has passed" {
  rule = "a request is for an overloaded day, and neither day has passed"
  expect is_allowed("bo", current => ask_piling(edit current, 3))
  expect rule == broken_rule("bo", current => ask_piling(edit current, 2))

  var at_allowance = sample_state()
  at_allowance.change_work("sampling", it => it.set_canceled(true, by("ann")))
  expect rule == broken_rule_from(at_allowance, "bo", 0, current => ask_piling(edit current, 7))

  day = each(2, 3)
  var earlier = sample_state()
  for id in ["piling", "dredging"] {
    earlier.save_work(id, Work(Plan { ..piling, day: march(day), days_later: 9 }, by("ann")))
  }

  broken = broken_rule_from(earlier, "bo", 0, current => ask_piling(edit current, 7))
  expect if day == 3 { broken is none } else { broken == rule }
}

test "only agreement frees the old day" {
  outcome = each(Outcome.agreed, :refused, :cannot_move, :withdrawn)
  day = each(5, 6, 7)
  is_right_day = day == (if outcome is :agreed { 6 } else { 5 })
  broken = broken_rule("ann", current => current.change_work("survey", it => {
    it.close_request(outcome, by("ann"), "")
    it.plan.day = march(day)
  }))

  expect if is_right_day { broken is none } else { broken == "only agreement frees the old day" }
}

test "an offer moves the work to the day that's recorded, which is neither of the request's" {
  (day, recorded) = (each(5, 6, 7), each(5, 6, 7, 8))
  broken = broken_rule("ann", current => current.change_work("survey", it => {
    it.close_request(:offered(march(day)), by("ann"), "")
    rewrite_newest(edit it, :closed(from_to(5, 6), :offered(march(recorded))))
  }))

  is_right = day == 7 and recorded == 7
  expect if is_right { broken is none } else { broken == "only agreement frees the old day" }
}

test "an outcome changes nothing else about the work" {
  outcome = each(Outcome.agreed, :refused, :cannot_move, :withdrawn, :offered(march(7)))
  fault = each(0..7)
  broken = broken_rule("ann", current => current.change_work("survey", it => {
    it.close_request(outcome, by("ann"), "")
    match fault {
      0 => it.plan.title = "Another survey"
      1 => it.plan.operator_id = "tern"
      2 => it.plan.area_id = "moray"
      3 => it.plan.points = 1
      4 => it.plan.days_earlier += 1
      5 => it.plan.days_later += 1
      else => it.is_canceled = true
    }
  }))

  expect broken == "only agreement frees the old day"
}

test "agreement keeps the first and last days, and only 'can't move at all' fixes the work" {
  outcome = each(Outcome.agreed, :refused, :cannot_move, :withdrawn, :offered(march(7)))
  reach = each((3, 3), (4, 2), (5, 1), (0, 0))
  is_right_reach = reach == match outcome {
    :agreed => (4, 2)
    :offered(_) => (5, 1)
    :cannot_move => (0, 0)
    :refused | :withdrawn => (3, 3)
  }

  broken = broken_rule("ann", current => current.change_work("survey", it => {
    it.close_request(outcome, by("ann"), "")
    it.plan = Plan { ..it.plan, days_earlier: reach.0, days_later: reach.1 }
  }))

  expect if is_right_reach { broken is none } else { broken == "only agreement frees the old day" }
}

test "work that's waiting can't be changed, or lose its request without an outcome" {
  fault = each(0..4)
  broken = broken_rule("ann", current => current.change_work("survey", it => {
    it.follow_up(by("ann"), "")
    match fault {
      1 => it.plan.points = 1
      2 => it.request = none
      3 => it.request = Request { to: march(7), asked: by("ann") }
      else => {}
    }
  }))

  expect if fault == 0 { broken is none } else { broken == "only agreement frees the old day" }
}

fn withdraw_survey(edit current: State, user_id: Str) {
  current.change_work("survey", it => it.close_request(:withdrawn, by(user_id), ""))
}

test "only its asker or a coordinator withdraws a request" {
  rule = "only its asker or a coordinator withdraws a request"
  expect is_allowed("ann", current => withdraw_survey(edit current, "ann"))
  expect is_allowed("cora", coordinator, current => withdraw_survey(edit current, "cora"))
  expect rule == broken_rule("bo", current => withdraw_survey(edit current, "bo"))
}

// ## What the history says

type Deed = enter | replan | cancel | reinstate | ask | follow_up | refuse

const quieter = Plan { ..piling, points: 50 }

// Has Ann do this to some of the sample's work, and returns that work's id.
fn State.carry_out(edit self, deed: Deed) -> Text {
  id = match deed {
    :enter => "new"
    :replan | :cancel | :ask => "piling"
    :reinstate => "dredging"
    :follow_up | :refuse => "survey"
  }

  var work = @work.get(id) else Work(piling, by("ann"))
  match deed {
    :enter => {}
    :replan => work.replan(quieter, by("ann"))
    :cancel => work.set_canceled(true, by("ann"))
    :reinstate => work.set_canceled(false, by("ann"))
    :ask => work.ask(march(7), by("ann"), "")
    :follow_up => work.follow_up(by("ann"), "")
    :refuse => work.close_request(:refused, by("ann"), "")
  }

  @save_work(id, work)
  id
}

fn from_to(from: Int, to: Int) -> Move { Move { from: march(from), to: march(to) } }

table true_event(deed: Deed) -> Event {
  :enter     => :entered
  :replan    => :edited(was: piling, now: quieter)
  :cancel    => :canceled
  :reinstate => :reinstated
  :ask       => :asked(from_to(5, 7))
  :follow_up => :followed_up
  :refuse    => :closed(from_to(5, 6), :refused)
}

// Returns the rule that's broken if Ann does this, and `slip` changes the work as it's saved.
fn broken_by_slip(deed: Deed, slip: fn(edit Work)) -> Text? {
  broken_rule("ann", current => {
    id = current.carry_out(deed)
    current.change_work(id, slip)
  })
}

fn rewrite_newest(edit work: Work, event: Event) {
  work.history[work.history.size - 1].event = event
}

const is_untrue = "the history says what happened"

test "nothing can be recorded as something else" {
  for deed in Deed.all {
    for recorded_as in Deed.all {
      broken = broken_by_slip(deed, it => rewrite_newest(edit it, true_event(recorded_as)))
      if recorded_as == deed {
        expect broken is none
      } else {
        expect broken
          == if deed is :refuse { "only agreement frees the old day" } else { is_untrue }
      }
    }
  }
}

test "an edit is recorded with its real plans, and a request with its real days" {
  other = Plan { ..piling, points: 55 }
  (deed, event) = each(
    (Deed.replan, Event.edited(was: other, now: quieter)),
    (Deed.replan, Event.edited(was: piling, now: other)),
    (Deed.ask, Event.asked(from_to(4, 7))),
    (Deed.ask, Event.asked(from_to(5, 8))),
  )
  expect broken_by_slip(deed, it => rewrite_newest(edit it, event)) == is_untrue
}

test "an answer is recorded with its request's days" {
  event = Event.closed(each(from_to(4, 6), from_to(5, 7)), :refused)
  expect broken_by_slip(:refuse, it => rewrite_newest(edit it, event))
    == "only agreement frees the old day"
}

test "an entry and a request have the time at which they were made" {
  for deed in Deed.all {
    expect broken_by_slip(deed, it => { it.history[it.history.size - 1].stamp.at = now - 1s })
      == is_untrue
  }

  backdated = Request { to: march(7), asked: Stamp { by: "ann", at: now - 1s } }
  expect broken_by_slip(:ask, it => { it.request = backdated }) == is_untrue
}

test "one entry doesn't cover a second change" {
  for deed in [Deed.replan, :cancel, :reinstate, :ask] {
    expect broken_by_slip(deed, it => { it.plan.points = 1 }) == is_untrue
  }

  for deed in [Deed.enter, :replan] {
    expect broken_by_slip(deed, it => { it.is_canceled = true }) == is_untrue
  }

  request = Request { to: march(7), asked: by("ann") }
  for deed in [Deed.enter, :replan, :reinstate] {
    expect broken_by_slip(deed, it => { it.request = request }) == is_untrue
  }

  expect is_untrue == broken_rule("ann", current => current.change_work("dredging", it => {
    it.is_canceled = false
    it.ask(march(7), by("ann"), "")
  }))
}

test "nothing is recorded that didn't happen" {
  (id, event) = each(
    ("piling", Event.entered),
    ("piling", Event.edited(was: piling, now: piling)),
    ("piling", Event.reinstated),
    ("dredging", Event.canceled),
    ("piling", Event.followed_up),
    ("survey", Event.asked(from_to(5, 6))),
    ("piling", Event.closed(from_to(5, 6), :refused)),
    ("survey", Event.closed(from_to(5, 6), :refused)),
  )
  expect is_untrue == broken_rule("ann", current => current.change_work(id, it => {
    it.history.push(Entry { stamp: by("ann"), event })
  }))
}

// ## Campaigns

const phase_one = Campaign { name: "Phase one", operator_id: "northwind" }

// Northwind's Phase one has a piece on 10 March, and Tern Cables have no work.
fn with_campaign() -> State {
  var sample = sample_state()
  operator = Operator { name: "Tern Cables", contact: "", phone: "", email: none, notes: "" }
  sample.operators.insert("tern", Private("team", operator))
  sample.campaigns.insert("one", phase_one)
  sample.save_work("piece", Work(piece_on(10), by("ann")))
  sample
}

fn piece_on(day: Int) -> Plan { Plan { ..piling, day: march(day), campaign_id: "one" } }

fn broken_in_campaign(make_edit: fn(edit State)) -> Text? {
  broken_rule_from(with_campaign(), "ann", 0, make_edit)
}

test "an operator's campaigns have different names" {
  twin = Campaign { ..phase_one, name: "PHASE ONE" }
  expect broken_in_campaign(it => it.campaigns.put("two", twin))
    == "an operator's campaigns have different names"
  expect broken_in_campaign(it => it.campaigns.put("one", twin)) is none
  expect broken_in_campaign(it => it.campaigns.put("two", Campaign { ..twin, operator_id: "tern" }))
    is none
}

test "no new name sets the direction of text" {
  give_name = each(0..3)
  broken = broken_rule_from(with_campaign(), "cora", coordinator, it => match give_name {
    0 => it.names.put("bo", "\u{202e}aroC")
    1 => it.areas.put("dogger", Area { name: "\u{2067}Dogger Bank", allowance: 100 })
    else => it.campaigns.put("one", Campaign { ..phase_one, name: "Phase one\u{202c}" })
  })

  expect broken == "no new name sets the direction of text"
}

test "a campaign's operator exists" {
  rule = "a campaign's operator exists"
  theirs = Campaign { ..phase_one, operator_id: "tern" }
  var sample = with_campaign()
  sample.campaigns.put("two", theirs)
  expect rule == broken_rule_from(sample, "ann", 0, it => it.operators.remove("tern"))
  expect rule == broken_rule("ann", it => it.campaigns.put("two", theirs))
}

test "a campaign's pieces have its operator" {
  fault = each(0..4)
  expect "a campaign's pieces have its operator" == broken_in_campaign(current => match fault {
    0 => current.campaigns.remove("one")
    1 => current.campaigns.put("one", Campaign { ..phase_one, operator_id: "tern" })
    2 => current.save_work("new", Work(Plan { ..piling, campaign_id: "gone" }, by("ann")))
    else => current.change_work(
      "piece",
      it => it.replan(Plan { ..it.plan, operator_id: "tern" }, by("ann")),
    )
  })
}

test "two pieces of a campaign never count on the same day" {
  rule = "two pieces of a campaign never count on the same day"
  expect rule == broken_in_campaign(it => it.save_work("new", Work(piece_on(10), by("ann"))))

  // The new piece overloads 8 March, and is then asked to move.
  var sample = with_campaign()
  sample.save_work("new", Work(piece_on(8), by("ann")))
  sample.save_work("loud", Work(Plan { ..piling, day: march(8) }, by("ann")))
  sample.change_work("piece", it => it.replan(Plan { ..it.plan, points: 1 }, by("ann")))
  expect rule == broken_rule_from(sample, "ann", 0, current => {
    current.change_work("new", it => it.ask(march(10), by("ann"), ""))
  })

  sample.change_work("new", it => it.ask(march(9), by("ann"), ""))
  day = each(7, 8, 9)
  broken = broken_rule_from(sample, "ann", 0, current => {
    current.change_work("piece", it => it.replan(piece_on(day), by("ann")))
  })

  expect if day == 7 { broken is none } else { broken == rule }
}

test "a canceled piece occupies no day, and two pieces can swap days in one change" {
  var sample = with_campaign()
  sample.save_work("new", Work(piece_on(11), by("ann")))
  expect broken_rule_from(sample, "ann", 0, current => {
    current.change_work("piece", it => it.replan(piece_on(11), by("ann")))
    current.change_work("new", it => it.replan(piece_on(10), by("ann")))
  }) is none

  sample.change_work("piece", it => it.set_canceled(true, by("ann")))
  sample.change_work("new", it => it.replan(piece_on(10), by("ann")))
  expect "two pieces of a campaign never count on the same day"
    == broken_rule_from(sample, "ann", 0, current => {
      current.change_work("piece", it => it.set_canceled(false, by("ann")))
    })
}

test "a slip is recorded with its real days, and changes nothing else" {
  fault = each(0..7)
  broken = broken_in_campaign(current => current.change_work("piece", it => {
    it.slip(if fault == 1 { 0 } else { 2 }, by("ann"))
    match fault {
      2 => rewrite_newest(edit it, :slipped(from_to(9, 12)))
      3 => rewrite_newest(edit it, :slipped(from_to(10, 13)))
      4 => it.plan.days_later = 1
      5 => it.is_canceled = true
      6 => it.request = Request { to: march(13), asked: by("ann") }
      else => {}
    }
  }))

  expect if fault == 0 { broken is none } else { broken == is_untrue }
}

test "calling off cancels a piece, and changes nothing else" {
  fault = each(0..3)
  broken = broken_in_campaign(current => current.change_work("piece", it => {
    it.call_off(by("ann"))
    if fault == 1 { it.is_canceled = false }
    if fault == 2 { it.plan.points = 1 }
  }))

  expect if fault == 0 { broken is none } else { broken == is_untrue }
}

test "work that's canceled, or is in no campaign, isn't slipped or called off" {
  var sample = with_campaign()
  sample.change_work("piece", it => it.set_canceled(true, by("ann")))
  (id, is_slip) = (each("piece", "piling"), each(true, false))
  expect is_untrue == broken_rule_from(sample, "ann", 0, current => current.change_work(id, it => {
    if is_slip { it.slip(2, by("ann")) } else { it.call_off(by("ann")) }
  }))
}
