// The team that most scenes start with, and the calls that they often make. A scene begins on
// Monday 1 March 2027, so days are given by their number in March.
import calls { Edit, Seen }
import email { Email }
import time { Date }
import server/scenarios { TestClient }
import ../areas { AreaDetails }
import ../call_list
import ../campaigns { NewCampaign }
import ../days { DayDetail }
import ../held_room
import ../operators { OperatorDetails }
import ../plans { HistoryLine, WorkItem }
import ../requests
import ../state { Allowance }
import ../texts { Name, Note }
import ../work { Outcome, Plan, Points, Reach }
import ./logins { invited }

pub fn march(day: Int) -> Date { Date.of(2027, 3, day) else panic("March has no such day") }

pub fn add_area(coordinator: TestClient, name: Name, allowance: Allowance) -> Text {
  coordinator.send(Server.areas.add(AreaDetails { name, allowance }))
}

pub fn add_operator(liaison: TestClient, name: Name) -> Text {
  details = OperatorDetails {
    name,
    contact: "Jo",
    phone: "+44 1632 960001",
    email: Email.read("jo@example.com"),
    notes: "",
  }

  liaison.send(Server.operators.add(details))
}

// Cora is the coordinator, and Ann and Bo are liaisons. The rest are the ids of an operator, and of
// an area that allows 100 points a day.
pub data Team { cora: TestClient, ann: TestClient, bo: TestClient, northwind: Text, dogger: Text }

pub fn new_team() -> Team {
  (cora, ann, bo) = (invited("cora", :coordinator), invited("ann"), invited("bo"))
  (northwind, dogger) = (add_operator(ann, "Northwind"), add_area(cora, "Dogger Bank", 100))
  Team { cora, ann, bo, northwind, dogger }
}

pub fn Team.plan(
  self,
  title: Name,
  day: Int,
  points: Points,
  earlier: Reach = 0,
  later: Reach = 0,
) -> Plan {
  Plan {
    title,
    operator_id: @northwind,
    area_id: @dogger,
    day: march(day),
    points,
    days_earlier: earlier,
    days_later: later,
  }
}

// Has Ann enter some of Northwind's work on Dogger Bank, and returns its id.
pub fn Team.enter(
  self,
  title: Name,
  day: Int,
  points: Points,
  earlier: Reach = 0,
  later: Reach = 0,
) -> Text {
  @ann.send(Server.plans.add(@plan(title, day, points, earlier, later)))
}

// The same, for work that takes held room, where Ann confirms the warning.
pub fn Team.enter_anyway(self, title: Name, day: Int, points: Points) -> Text {
  plan = @plan(title, day, points)
  warning = @ann.send(Server.held_room.warning(none, plan)) else panic("there's no warning")
  @ann.send(Server.plans.add(plan, warning.requests.map(it => copy it.hold)))
}

pub fn Team.item(self, id: Str) -> WorkItem { @ann.send(Server.plans.one(id)) }
pub fn Team.history(self, id: Str) -> List<HistoryLine> { @ann.send(Server.plans.history(id)) }

pub fn Team.replan(self, id: Str, plan: Plan) {
  _ = @ann.send(Server.plans.update(id, Edit.of(@item(id).plan, plan)))
}

pub fn Team.set_canceled(self, id: Str, is_canceled: Bool) {
  @ann.send(Server.plans.set_canceled(Seen.of(@item(id)), is_canceled))
}

// Has Ann request a move.
pub fn Team.ask(self, id: Str, to: Int) {
  @ann.send(Server.requests.ask(Seen.of(@item(id)), march(to), ""))
}

// Has Cora record the outcome.
pub fn Team.close(self, id: Str, outcome: Outcome) {
  @cora.send(Server.requests.close(Seen.of(@item(id)), outcome, ""))
}

// Has Bo record that the operator offered this day.
pub fn Team.offer(self, id: Str, day: Int, note: Note = "") {
  @bo.send(Server.requests.close(Seen.of(@item(id)), :offered(march(day)), note))
}

pub fn Team.day(self, day: Int) -> DayDetail { @ann.send(Server.days.one(@dogger, march(day))) }
pub fn Team.total(self, day: Int) -> Int { @day(day).summary.load.total() }
pub fn Team.totals(self, days: [Int]) -> List<Int> { days.map(day => @total(day)) }

// Each move that the call list says to ask for, as its work's title and its new day.
pub fn Team.to_ask(self) -> List<Text> {
  @bo.send(Server.call_list.get()).calls
    .flat_map(call => call.to_ask.map(it => "{it.item.plan.title} to {it.to.day}"))
}

// The overview's unresolved days.
pub fn Team.unresolved(self) -> List<Text> {
  found = @cora.send(Server.days.overview(none)).unresolved
  found.map(it => "{it.area} {it.day}: {it.load.excess()} over, {it.standing.name}")
}

pub fn Team.set_allowance(self, allowance: Allowance) {
  was = copy @cora.send(Server.areas.list())[0].details
  _ = @cora.send(Server.areas.update(@dogger, Edit.of(was, AreaDetails { ..was, allowance })))
}

// Northwind's Survey on Dogger Bank, at 40 points a day on 8, 9, 10 and 12 March.
pub fn Team.survey(self) -> NewCampaign {
  NewCampaign {
    name: "Survey",
    operator_id: @northwind,
    area_id: @dogger,
    points: 40,
    days_earlier: 1,
    days_later: 2,
    first_day: march(8),
    last_day: march(12),
    left_out: [march(11)],
  }
}

// Has Ann enter that campaign, and returns its id.
pub fn Team.enter_survey(self) -> Text { @ann.send(Server.campaigns.add(@survey())) }

// A campaign's pieces, in order of day.
pub fn Team.pieces(self, campaign_id: Str) -> List<WorkItem> {
  @ann.send(Server.plans.list(march(1))).filter(it => it.plan.campaign_id == campaign_id)
}

// The id of the campaign's piece that's planned on that day.
pub fn Team.piece(self, campaign_id: Str, day: Int) -> Text {
  @pieces(campaign_id).first_where(it => it.plan.day == march(day))?.id else panic("there's none")
}

// ## Scenes that several tests start from

// Overloads 5 March by 30 points, and returns the id of Piling, which could be done by 7 March.
pub fn Team.overload_the_5th(self, earlier: Reach = 2) -> Text {
  _ = @enter("Blasting", 5, 70)
  @enter("Piling", 5, 60, earlier, later: 2)
}

// Overloads 9 March by 10 points, and has Ann ask for Trenching, which could be done from 7 to 12
// March, to move to 10 March. Returns its id.
pub fn Team.ask_for_trenching(self) -> Text {
  tern = add_operator(@ann, "Tern Cables")
  _ = @ann.send(Server.plans.add(Plan { ..@plan("Blasting", 9, 70), operator_id: tern }))
  trenching = @enter("Trenching", 9, 40, earlier: 2, later: 3)
  @ask(trenching, 10)
  trenching
}

// Overloads the day that's two after `day`, and has Ann ask for 70 points of that operator's work
// to move from there to `day`. Returns its id.
pub fn Team.hold_room_on(self, day: Int, title: Name, operator_id: Str) -> Text {
  _ = @enter("Blasting", day + 2, 70)
  id = @ann.send(Server.plans.add(Plan { ..@plan(title, day + 2, 70, earlier: 2), operator_id }))
  @ask(id, day)
  id
}
