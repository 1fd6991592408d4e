// A campaign is one vessel, so it has one piece a day. Each scene starts with Survey on 8, 9, 10
// and 12 March.
import calls { Edit, Seen }
import tasks
import test_tabs { css }
import server/scenarios { wait }
import ./campaigns
import ./held_room
import ./helpers/screens { open_day }
import ./helpers/team { Team, add_area, march, new_team }
import ./main { play }
import ./plans
import ./requests
import ./work { Plan }

with scenarios

fn offered(team: Team, day: Int) -> List<Int> {
  team.day(day).suggestions.map(it => Int(it.to.day)).sorted()
}

test "a piece isn't offered a day on which its campaign is already working" with test_tabs {
  play(() => {
    team = new_team()
    survey = team.enter_survey()
    (ninth, tenth) = (team.piece(survey, 9), team.piece(survey, 10))
    _ = team.enter("Blasting", 9, 70)
    expect offered(team, 9) == [11] and team.to_ask() == ["Survey to 11"]
    expect open_day(team, team.bo, 9).texts(css(".blocked"))
      == ["Survey is already working on Mon 8 Mar, Wed 10 Mar."]
    expect team.ask(ninth, 10) fails e
      and e.message == "Survey is already working on Wed 10 Mar 2027."

    team.ask(ninth, 11)
    team.close(ninth, :refused)
    expect team.day(9).summary.standing is :stuck and team.to_ask() == []
    team.set_canceled(tenth, true)
    expect team.day(9).summary.standing is :to_ask and offered(team, 9) == [10]

    team.ask(ninth, 10)
    expect team.set_canceled(tenth, false) fails e
      and e.message == "Survey is already working on Wed 10 Mar 2027."
    expect team.total(10) == 40
  })
}

test "a day has one reason: a refusal, then the campaign, then lack of room" with test_tabs {
  play(() => {
    team = new_team()
    survey = team.enter_survey()
    ninth = team.piece(survey, 9)
    team.set_canceled(team.piece(survey, 8), true)
    _ = team.enter("Blasting", 9, 70)
    team.ask(ninth, 11)
    team.close(ninth, :refused)
    _ = team.ann.send(Server.plans.add(Plan { ..team.plan("Line 5", 11, 20), campaign_id: survey }))
    for day in [8, 10, 11] { _ = team.enter("Dredging", day, 70) }
    expect open_day(team, team.bo, 9).texts(css(".blocked")) == [
      "No room on Mon 8 Mar.",
      "Survey is already working on Wed 10 Mar.",
      "Northwind refused Thu 11 Mar.",
    ]
  })
}

test "a piece that has been asked to move occupies both of its days, in every area" {
  play(() => {
    team = new_team()
    (survey, moray) = (team.enter_survey(), add_area(team.cora, "Moray Firth", 100))
    _ = (team.enter("Blasting", 9, 70), team.enter("Dredging", 12, 70))
    expect offered(team, 12) == [11, 13, 14]
    ninth = team.piece(survey, 9)
    team.ask(ninth, 11)
    expect offered(team, 12) == [13, 14]

    for (day, name) in [(9, "Tue 9 Mar"), (11, "Thu 11 Mar")] {
      alone = Plan { ..team.plan("Line 5", day, 20), area_id: moray }
      expect team.bo.send(Server.plans.add(Plan { ..alone, campaign_id: survey })) fails e
        and e.message == "Survey is already working on {name} 2027."
      _ = team.bo.send(Server.plans.add(alone))
    }

    team.close(ninth, :agreed)
    _ = team.bo.send(Server.plans.add(Plan {
      ..team.plan("Line 5", 9, 20),
      area_id: moray,
      campaign_id: survey,
    }))
  })
}

test "of two pieces that are asked to move to one day at the same moment, just one is" {
  play(() => {
    team = new_team()
    survey = team.enter_survey()
    _ = (team.enter("Blasting", 9, 70), team.enter("Dredging", 12, 70))
    people = [copy team.ann, copy team.bo]
    items = [9, 12].map(day => team.item(team.piece(survey, day)))
    simulate(only: [], () => {
      replies = tasks.map_index(2, i => {
        people[i].post_call(Server.requests.ask(Seen.of(items[i]), march(11), ""))
      })

      expect replies.count(reply => reply.status() == 200) == 1
      expect replies.count(reply => reply.contains("Survey is already working")) == 1
      expect team.total(11) == 40
    })
  })
}

test "work joins a campaign only on a day that's free, even one that has passed" {
  play(() => {
    team = new_team()
    survey = team.enter_survey()
    line_6 = team.enter("Line 6", 10, 20)
    joined = Plan { ..team.item(line_6).plan, campaign_id: survey }
    wait(each(0h, 24h * 10))
    expect team.replan(line_6, joined) fails e
      and e.message == "Survey is already working on Wed 10 Mar 2027."
    team.replan(line_6, Plan { ..joined, day: march(13) })
    team.replan(line_6, Plan { ..joined, day: march(13), points: 25 })
    expect team.pieces(survey).size == 5
  })
}

test "an occupied day is refused with no warning, and can't be confirmed away" {
  play(() => {
    team = new_team()
    survey = team.enter_survey()
    _ = team.enter("Blasting", 9, 70)
    team.ask(team.piece(survey, 9), 11)
    plan = Plan { ..team.plan("Line 5", 11, 70), campaign_id: survey }
    warning = team.bo.send(Server.held_room.warning(none, plan)) else panic("the room is held")
    confirmed = warning.requests[..each(0, 1)].map(it => copy it.hold)
    expect team.bo.send(Server.plans.add(plan, confirmed)) fails e
      and e.message == "Survey is already working on Thu 11 Mar 2027."
  })
}

test "a canceled piece can be edited on an occupied day, and another campaign can work there" {
  play(() => {
    team = new_team()
    survey = team.enter_survey()
    eighth = team.piece(survey, 8)
    team.set_canceled(eighth, true)
    team.replan(eighth, Plan { ..team.item(eighth).plan, day: march(9) })
    expect team.set_canceled(eighth, false) fails e and e.message.contains("already working")
    _ = team.ann.send(Server.campaigns.add(campaigns.NewCampaign {
      ..team.survey(),
      name: "Piling",
    }))

    expect team.total(9) == 80
  })
}
