// The warning before a plan takes room that a request holds.
import calls { Seen }
import tasks
import test_tabs { BrowserTab, css }
import server/scenarios { wait }
import ./days
import ./helpers/screens { is_done, warnings }
import ./helpers/team { Team, add_area, add_operator, march, new_team }
import ./main { play }
import ./plans
import ./requests
import ./tracking
import ./work { Plan }

with scenarios, test_tabs

// Ann has asked for 60 points of piling to move to 6 March.
fn team_with_request() -> Team {
  team = new_team()
  team.ask(team.overload_the_5th(earlier: 0), 6)
  team
}

// Bo's form for new work, which he has yet to send.
fn fill_in_work(team: Team, day: Int, points: Int) -> BrowserTab {
  tab = team.bo.open_tab("/operators/{team.northwind}")
  tab.click("Enter work")
  tab.type("What is the work?", "Survey")
  tab.type("Sea area", "Dogger Bank")
  tab.type("Day", "2027-03-{day.zero_pad(2)}")
  tab.type("Noise points", "{points}")
  tab
}

fn edit_field(tab: BrowserTab, label: Str, text: Str) {
  tab.click("Edit plan")
  tab.type(label, text)
  tab.click("Save")
}

fn warning_of(load: Int) -> List<Text> {
  [
    "Dogger Bank on Sat 6 Mar 2027 would have {load} of 100 points, {load - 100} over. Room there is held for:",
    "Piling (Northwind, asked by ann)",
  ]
}

test "an edit that takes held room is only saved once it's confirmed" {
  play(() => {
    team = team_with_request()
    survey = team.enter("Survey", 9, 50)
    tab = team.bo.open_tab("/work/{survey}")
    edit_field(tab, "Day", "2027-03-06")
    expect warnings(tab) == warning_of(110)

    tab.click("Go back")
    expect warnings(tab) == [] and tab.value("Day") == "2027-03-06"
    expect team.item(survey).plan == team.plan("Survey", 9, 50)
    expect team.ann.send(Server.plans.history(survey)).size == 1

    tab.click("Save")
    tab.click("Save anyway")
    expect is_done(tab) and team.total(6) == 110
    expect team.ann.send(Server.tracking.waiting())[0].concern == :new_day_overloaded

    edit_field(tab, "What is the work?", "Route survey")
    edit_field(tab, "Noise points", "45")
    expect team.item(survey).plan == team.plan("Route survey", 6, 45)
    edit_field(tab, "Noise points", "55")
    expect warnings(tab) == warning_of(115) and team.total(6) == 105
  })
}

test "so is an edit that only changes the area" {
  play(() => {
    team = team_with_request()
    moray = add_area(team.cora, "Moray Firth", 100)
    plan = Plan { ..team.plan("Drilling", 6, 50), area_id: moray }
    tab = team.bo.open_tab("/work/{team.ann.send(Server.plans.add(plan))}")
    in_moray = Server.days.summary(moray, march(6))
    edit_field(tab, "Sea area", "Dogger Bank")
    expect warnings(tab) == warning_of(110)
    expect (team.total(6), team.ann.send(in_moray).load.total()) == (60, 50)

    tab.click("Save anyway")
    expect is_done(tab) and (team.total(6), team.ann.send(in_moray).load.total()) == (110, 0)
  })
}

test "new work gets the same warning, and going back keeps the form" {
  play(() => {
    team = team_with_request()
    tab = fill_in_work(team, 6, 50)
    tab.click("Add")
    expect warnings(tab) == warning_of(110)
    tab.click("Go back")
    expect tab.value("What is the work?") == "Survey" and tab.value("Noise points") == "50"
    expect team.total(6) == 60
  })
}

test "so does work that's reinstated" {
  play(() => {
    team = new_team()
    survey = team.enter("Survey", 6, 50)
    team.ann.send(Server.plans.set_canceled(Seen.of(team.item(survey)), true))
    team.ask(team.overload_the_5th(earlier: 0), 6)
    tab = team.bo.open_tab("/work/{survey}")
    tab.click("Reinstate")
    expect warnings(tab) == warning_of(110)
    tab.click("Go back")
    expect team.item(survey).is_canceled
    tab.click("Reinstate")
    tab.click("Save anyway")
    expect team.total(6) == 110
  })
}

test "there's no warning for work that fits, or for a day on which no room is held" {
  play(() => {
    team = team_with_request()
    (day, points, total) = each((6, 40, 100), (7, 101, 101))
    tab = fill_in_work(team, day, points)
    tab.click("Add")
    expect tab.count(css("dialog")) == 0 and team.total(day) == total
  })
}

test "a confirmation covers only the requests that were shown" {
  play(() => {
    team = new_team()
    (piling, tern) = (team.overload_the_5th(earlier: 0), add_operator(team.ann, "Tern Cables"))
    plan = Plan { ..team.plan("Trenching", 5, 30, later: 2), operator_id: tern }
    trenching = team.ann.send(Server.plans.add(plan))
    tab = fill_in_work(team, 6, 50)
    team.ask(piling, 6)
    tab.click("Add")
    expect warnings(tab) == warning_of(110)

    team.cora.send(Server.requests.ask(Seen.of(team.item(trenching)), march(6), ""))
    tab.click("Save anyway")
    expect warnings(tab) == warning_of(140) + ["Trenching (Tern Cables, asked by cora)"]
    expect team.total(6) == 90
    tab.click("Save anyway")
    expect is_done(tab) and team.total(6) == 140 and team.day(6).work.size == 1
  })
}

test "a request that's withdrawn and made again is another, and one that has gone needs nothing" {
  play(() => {
    team = new_team()
    piling = team.overload_the_5th(earlier: 0)
    team.ask(piling, 6)
    tab = fill_in_work(team, 6, 101)
    tab.click("Add")
    team.close(piling, :withdrawn)
    team.ask(piling, 6)
    tab.click("Save anyway")
    expect warnings(tab) == warning_of(161) and team.total(6) == 60

    team.close(piling, :withdrawn)
    tab.click("Save anyway")
    expect is_done(tab) and team.total(6) == 101
  })
}

test "a confirmed edit doesn't undo one that came while the warning was open" {
  play(() => {
    team = team_with_request()
    survey = team.enter("Survey", 9, 50)
    tab = team.bo.open_tab("/work/{survey}")
    edit_field(tab, "Day", "2027-03-06")
    team.replan(survey, team.plan("Survey", 9, 90))
    wait(each(0s, 15s))
    tab.click("Save anyway")
    expect team.item(survey).plan == team.plan("Survey", 9, 90)
    tab.click("Save")
    expect warnings(tab) == warning_of(150)
  })
}

test "confirmed work is saved once, whatever the network does" {
  play(() => {
    team = team_with_request()
    tab = fill_in_work(team, 6, 50)
    tab.click("Add")
    tab.set_network(each(:lost_request(1), :lost_reply(1), :repeat(5s)))
    tab.click("Save anyway")
    wait(45s)
    expect is_done(tab) and team.total(6) == 110
  })
}

test "of a plan and a request that race for the same room, just one gets it" {
  play(() => {
    team = new_team()
    seen = Seen.of(team.item(team.overload_the_5th(earlier: 0)))
    simulate(only: [], () => {
      statuses = tasks.map_index(2, i => {
        if i == 0 {
          team.ann.post_call(Server.requests.ask(seen, march(6), "")).status()
        } else {
          team.bo.post_call(Server.plans.add(team.plan("Survey", 6, 50))).status()
        }
      })

      expect statuses.sorted() == [200, 400]
      expect team.total(6) == if statuses[0] == 200 { 60 } else { 50 }
    })
  })
}

test "there's a warning on the day itself, and none once it has passed" {
  play(() => {
    team = team_with_request()
    survey = team.enter("Survey", 6, 40)
    wait(120h)
    expect team.replan(survey, team.plan("Survey", 6, 41)) fails e and e.code == "takes_held_room"
    wait(24h)
    team.replan(survey, team.plan("Survey", 6, 41))
    expect team.total(6) == 101
  })
}
