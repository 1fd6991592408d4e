// Entering a campaign, and the pieces that join and leave it.
import calls { Seen }
import test_tabs { BrowserTab, css }
import server/scenarios
import ./helpers/screens { is_done, warnings }
import ./helpers/team { Team, add_area, add_operator, march, new_team }
import ./main { play }
import ./operators

with scenarios

fn names(team: Team) -> List<Text> {
  team.bo.send(Server.campaigns.list()).map(it => "{it.name} ({it.operator})")
}

test "each day of a campaign that isn't left out becomes a piece of work" {
  play(() => {
    team = new_team()
    survey = team.enter_survey()
    items = team.bo.send(Server.plans.list(none))
    expect items.map(it => copy it.plan) == [8, 9, 10, 12].map(day => Plan {
      ..team.plan("Survey", day, 40, earlier: 1, later: 2),
      campaign_id: survey,
    })

    expect items.all(it => team.history(it.id).size == 1)
    expect (team.total(10), team.total(11)) == (40, 0)
  })
}

test "an operator's campaigns have different names" {
  play(() => {
    team = new_team()
    survey = team.enter_survey()
    twin = NewCampaign { ..team.survey(), name: each("survey", " Sur\u{200b}vey ") }
    taken = "This operator already has a campaign with that name."
    expect team.ann.send(Server.campaigns.add(twin)) fails e and e.message == taken
    tern = add_operator(team.ann, "Tern Cables")
    _ = team.ann.send(Server.campaigns.add(NewCampaign { ..twin, operator_id: tern }))

    other = team.ann.send(Server.campaigns.add(NewCampaign { ..twin, name: "Piling" }))
    expect team.bo.send(Server.campaigns.rename(other, Edit.of("Piling", twin.name))) fails e
      and e.message == taken
    _ = team.bo.send(Server.campaigns.rename(survey, Edit.of("Survey", "SURVEY")))
    expect names(team).has("SURVEY (Northwind)") and names(team).size == 3
    expect team.pieces(survey).map(it => Text(it.plan.title)) == List.filled(4, "Survey")
  })
}

test "a campaign that's refused leaves no work and no campaign behind" {
  play(() => {
    team = new_team()
    survey = team.survey()
    too_long = "Choose a last day that makes the campaign 1 to 180 days long."
    refusals = [
      (
        NewCampaign {
          ..survey,
          first_day: Date { year: 2027, month: 2, day: 28 },
          last_day: march(3),
        },
        "Sun 28 Feb 2027 has already passed.",
      ),
      (NewCampaign { ..survey, last_day: Date { year: 2027, month: 9, day: 4 } }, too_long),
      (NewCampaign { ..survey, last_day: march(7) }, too_long),
      (
        NewCampaign { ..survey, first_day: march(11), last_day: march(11) },
        "Leave at least one day in.",
      ),
      (NewCampaign { ..survey, operator_id: "gone" }, "Choose an operator from the list."),
      (NewCampaign { ..survey, area_id: "gone" }, "Choose a sea area from the list."),
    ]
    for (entered, message) in refusals {
      expect team.ann.send(Server.campaigns.add(entered)) fails e and e.message == message
    }

    expect names(team) == [] and team.bo.send(Server.plans.list(march(1))) == []
  })
}

test "a campaign can span 180 days, or just today" {
  play(() => {
    team = new_team()
    longest = NewCampaign {
      ..team.survey(),
      last_day: Date { year: 2027, month: 9, day: 3 },
      left_out: [],
    }

    expect team.pieces(team.ann.send(Server.campaigns.add(longest))).size == 180

    yesterday = Date { year: 2027, month: 2, day: 28 }
    shortest = NewCampaign {
      ..longest,
      name: "Today",
      first_day: yesterday,
      last_day: march(1),
      left_out: [yesterday],
    }

    expect team.pieces(team.ann.send(Server.campaigns.add(shortest))).size == 1
  })
}

test "a piece only goes to another operator if it also leaves its campaign" {
  play(() => {
    team = new_team()
    survey = team.enter_survey()
    line_5 = team.enter("Line 5", 11, 20)
    joined = Plan { ..team.item(line_5).plan, campaign_id: survey }
    team.replan(line_5, joined)
    expect team.piece(survey, 11) == line_5

    theirs = Plan { ..joined, operator_id: add_operator(team.ann, "Tern Cables") }
    not_theirs = "Choose one of this operator's campaigns, or none."
    expect team.replan(line_5, theirs) fails e and e.message == not_theirs
    expect team.ann.send(Server.plans.add(theirs)) fails e and e.message == not_theirs
    expect team.replan(line_5, Plan { ..joined, campaign_id: "gone" }) fails e
      and e.message == not_theirs
    team.replan(line_5, Plan { ..theirs, campaign_id: none })
    expect team.pieces(survey).size == 4
  })
}

test "an operator whose work has all gone to another can be removed, with their empty campaign" {
  play(() => {
    team = new_team()
    tern = add_operator(team.ann, "Tern Cables")
    mistake =
      team.ann.send(Server.campaigns.add(NewCampaign { ..team.survey(), operator_id: tern }))
    _ = team.enter_survey()
    for item in team.pieces(mistake) {
      team.replan(item.id, Plan { ..item.plan, operator_id: team.northwind, campaign_id: none })
    }

    expect names(team).size == 2
    team.ann.send(Server.operators.remove(Seen.of(team.ann.send(Server.operators.one(tern)))))
    expect names(team) == ["Survey (Northwind)"]
    history = team.history(team.day(8).work[0].item.id)
    expect history[0].joined == "(removed)" and history[1].left == "(removed)"
  })
}

// ## Through the page

// Ann's form for a campaign of 40 points a day, which she has yet to send.
fn fill_in_campaign(team: Team, name: Str, first: Str, last: Str) -> BrowserTab {
  tab = team.ann.open_tab("/work")
  tab.click("Enter a campaign")
  tab.type("Name", name)
  tab.type("Operator", "Northwind")
  tab.type("Sea area", "Dogger Bank")
  tab.type("First day", first)
  tab.type("Last day", last)
  tab.type("Noise points a day", "40")
  tab
}

test "a campaign is entered on one form, with a day left out" with test_tabs {
  play(() => {
    team = new_team()
    tab = fill_in_campaign(team, "Survey", "2027-02-28", "2027-03-14")
    tab.type("Days it could move earlier", "1")
    tab.type("Days it could move later", "2")
    tab.click("Add")
    expect tab.is_visible("Sun 28 Feb 2027 has already passed.")

    // A day that was ticked, and is then outside the span, changes nothing.
    for day in ["Thu 11 Mar", "Sun 14 Mar"] { tab.click("Leave out {day}") }
    tab.type("First day", "2027-03-08")
    tab.type("Last day", "2027-03-12")
    expect tab.is_visible("4 days of work")
    tab.click("Add")
    expect is_done(tab) and tab.texts(css("h1")) == ["Survey"]
    survey = tab.address().strip_prefix("/campaigns/").map(it => Text(it))
    expect team.bo.send(Server.plans.list(none)).map(it => copy it.plan)
      == [8, 9, 10, 12].map(day => Plan {
        ..team.plan("Survey", day, 40, earlier: 1, later: 2),
        campaign_id: survey,
      })
  })
}

test "a campaign that takes held room gets one warning, for all of its days" with test_tabs {
  play(() => {
    team = new_team()
    _ = team.enter_survey()
    _ = team.hold_room_on(13, "Trenching", add_operator(team.ann, "Tern Cables"))
    tab = fill_in_campaign(team, "Piling", "2027-03-12", "2027-03-13")
    tab.click("Add")
    thirteenth: List<Text> = [
      "Dogger Bank on Sat 13 Mar 2027 would have 110 of 100 points, 10 over. Room there is held for:",
      "Trenching (Tern Cables, asked by ann)",
    ]
    expect warnings(tab) == thirteenth
    tab.click("Go back")
    expect tab.value("Name") == "Piling" and names(team).size == 1 and team.total(12) == 40

    // A request that comes while the warning is open isn't covered by it.
    tab.click("Add")
    team.ask(team.enter("Sampling", 15, 30, earlier: 3), 12)
    tab.click("Save anyway")
    expect warnings(tab)
      == [
        "Dogger Bank on Fri 12 Mar 2027 would have 110 of 100 points, 10 over. Room there is held for:",
        "Sampling (Northwind, asked by ann)",
      ] + thirteenth
    tab.click("Save anyway")
    expect is_done(tab) and (team.total(12), team.total(13)) == (110, 110)
  })
}

test "a campaign's screen lists its pieces by day, with each day's standing" with test_tabs {
  play(() => {
    team = new_team()
    (survey, moray) = (team.enter_survey(), add_area(team.cora, "Moray Firth", 10))
    early = Plan { ..team.plan("Line 1", 2, 20), area_id: moray, campaign_id: survey }
    _ = team.ann.send(Server.plans.add(early))
    _ = (team.enter("Blasting", 9, 70), team.enter("Dredging", 12, 70))
    team.ask(team.piece(survey, 9), 11)
    team.set_canceled(team.piece(survey, 10), true)

    tab = team.bo.open_tab("/operators/{team.northwind}")
    tab.click(css(".campaigns a"))
    expect tab.texts(css("tbody td")).chunks(6).map(row => row.join(" | ")) == [
      "Tue 2 Mar 2027 | Line 1 | Moray Firth | 20 | Planned | No move helps",
      "Mon 8 Mar 2027 | Survey | Dogger Bank | 40 | Planned | Within the allowance",
      "Tue 9 Mar 2027 | Survey | Dogger Bank | 40 | Asked to move to Thu 11 Mar | Waiting for answers",
      "Wed 10 Mar 2027 | Survey | Dogger Bank | 40 | Canceled | Within the allowance",
      "Fri 12 Mar 2027 | Survey | Dogger Bank | 40 | Planned | Needs a request",
    ]

    tab.click("Rename")
    tab.type("Name", "Route survey")
    tab.click("Save")
    tab.click("Line 1")
    expect tab.texts(css(".history p")) == ["ann entered the work in the campaign “Route survey”."]
    tab.click("Route survey")
    expect tab.address() == "/campaigns/{survey}"
  })
}

test "work is edited into a campaign and out of it, and its history says so" with test_tabs {
  play(() => {
    team = new_team()
    _ = team.enter_survey()
    tern = add_operator(team.ann, "Tern Cables")
    _ = team.ann.send(Server.campaigns.add(NewCampaign {
      ..team.survey(),
      name: "Laying",
      operator_id: tern,
    }))

    tab = team.bo.open_tab("/work/{team.enter("Line 6", 10, 20)}")
    tab.click("Edit plan")
    expect tab.texts(css(".campaign-choice option")) == ["None", "Survey"]
    tab.type("Campaign", "Survey")
    tab.click("Save")
    expect tab.is_visible("Survey is already working on Wed 10 Mar 2027.")
    tab.type("Day", "2027-03-13")
    tab.click("Save")

    tab.click("Edit plan")
    tab.type("Operator", "Tern Cables")
    tab.click("Save")
    expect tab.is_visible("Choose one of this operator's campaigns, or none.")
    tab.type("Campaign", "None")
    tab.click("Save")
    expect tab.texts(css(".history p")) == [
      "ann entered the work.",
      "bo changed the campaign from none to “Survey”, the day from Wed 10 Mar 2027 to Sat 13 Mar 2027.",
      "bo changed the operator, the campaign from “Survey” to none.",
    ]
  })
}

test "a phone shows all of the form's calendar, and of why a day isn't offered" with test_tabs {
  set_time_limit(2m)
  play(() => {
    team = new_team()
    _ = (team.enter_survey(), team.enter("Blasting", 9, 70))
    tab = fill_in_campaign(team, "Piling", "2027-03-20", "2027-03-31")
    tab.resize(320, 800)
    expect tab.count(css(".calendar label")) == 12
    expect not tab.overflows_horizontally(css(".calendar, .calendar label"))
    tab.click("Cancel")
    tab.visit("/days/{team.dogger}/{march(9)}")
    expect tab.count(css(".blocked")) == 1 and not tab.overflows_horizontally(css(".blocked"))
  })
}
