import calls { Edit, Seen }
import test_tabs { BrowserTab, css }
import server/scenarios { wait }
import ./areas
import ./campaigns { NewCampaign }
import ./helpers/logins { signed_in }
import ./helpers/sample { busy_team }
import ./helpers/team { Team, add_area, add_operator, march, new_team }
import ./main { play }
import ./operators
import ./plans
import ./requests
import ./texts { Name, Note }
import ./work { Plan }

with scenarios

test "the log has each request with its own answer, newest first" with test_tabs {
  play(() => {
    team = new_team()
    expect team.bo.open_tab("/requests").is_visible("No requests have been recorded.")
    piling = team.overload_the_5th()
    team.ask(piling, 6)
    team.bo.send(Server.requests.close(Seen.of(team.item(piling)), :refused, "No vessel."))
    wait(24h)
    team.ask(piling, 7)
    team.close(piling, :agreed)
    _ = team.enter("Survey", 7, 50)
    team.ask(piling, 4)

    tab = team.bo.open_tab("/requests")
    expect tab.texts(css("tbody .badge")) == ["Waiting", "Agreed", "Refused"]
    expect tab.texts(css("tbody td:nth-child(4)")) == [
      "Sun 7 Mar 2027 → Thu 4 Mar 2027",
      "Fri 5 Mar 2027 → Sun 7 Mar 2027",
      "Fri 5 Mar 2027 → Sat 6 Mar 2027",
    ]
    expect tab.texts(css("tbody td:nth-child(5)"))
      == ["Tue 2 Mar 2027, by ann", "Tue 2 Mar 2027, by ann", "Mon 1 Mar 2027, by ann"]
    expect tab.texts(css("tbody small")) == ["No vessel."]
  })
}

test "the Move column sorts by date, and not by how the day is written" with test_tabs {
  set_time_limit(2m)
  play(() => {
    team = new_team()
    for day in [16, 24, 19] {
      _ = team.enter("Blasting", day, 70)
      team.ask(team.enter("Piling", day, 60, later: 1), day + 1)
    }

    tab = team.bo.open_tab("/requests")
    tab.click(css("thead button", text: "Move"))
    expect tab.texts(css("tbody td:nth-child(4)")) == [
      "Tue 16 Mar 2027 → Wed 17 Mar 2027",
      "Fri 19 Mar 2027 → Sat 20 Mar 2027",
      "Wed 24 Mar 2027 → Thu 25 Mar 2027",
    ]
  })
}

test "the log has the last thing that was written about a request" {
  play(() => {
    team = new_team()
    piling = team.overload_the_5th()
    team.ann.send(Server.requests.ask(Seen.of(team.item(piling)), march(6), "Ring Jo."))
    expect team.bo.send(Server.request_log.list())[0].note == "Ring Jo."
    team.bo.send(Server.requests.follow_up(Seen.of(team.item(piling)), "Left a message."))
    team.close(piling, :agreed)
    expect team.bo.send(Server.request_log.list())[0].note == "Left a message."
  })
}

test "an old request leaves the log, unless it's still waiting" {
  play(() => {
    team = new_team()
    (piling, survey) = (team.overload_the_5th(), team.enter("Survey", 5, 10, later: 1))
    team.ask(piling, 6)
    team.ask(survey, 6)
    team.close(piling, :refused)
    wait(24h * 95)
    log = signed_in("ann").send(Server.request_log.list())
    expect log.map(it => copy it.title) == ["Survey"]
  })
}

test "a refusal stays with the operator who gave it, when the work passes to another"
    with test_tabs {
  play(() => {
    team = new_team()
    piling = team.overload_the_5th()
    team.ask(piling, 6)
    team.close(piling, :refused)
    team.replan(piling, Plan {
      ..team.item(piling).plan,
      operator_id: add_operator(team.ann, "Tern Cables"),
      area_id: add_area(team.cora, "Moray Firth", 60),
    })

    tab = team.bo.open_tab("/requests")
    expect tab.texts(css("tbody td"))[..3] == ["Piling", "Northwind", "Dogger Bank"]
  })
}

test "a request is still listed once its operator and its area have been removed" {
  play(() => {
    team = new_team()
    piling = team.enter("Piling", 5, 60, later: 1)
    blasting = team.enter("Blasting", 5, 70)
    team.ask(piling, 6)
    team.close(piling, :refused)
    (operator_id, area_id) = (add_operator(team.ann, "Tern"), add_area(team.cora, "Moray", 60))
    for id in [piling, blasting] {
      team.replan(id, Plan { ..team.item(id).plan, operator_id, area_id })
    }

    team.ann.send(
      Server.operators.remove(Seen.of(team.ann.send(Server.operators.one(team.northwind))))
    )
    team.cora.send(Server.areas.remove(Seen.of(team.cora.send(Server.areas.list())[0])))
    expect team.bo.send(Server.request_log.list()).map(it => "{it.title}: {it.operator}, {it.area}")
      == ["Piling: (removed), (removed)"]
  })
}

// ## Fitting the window

// The work's operator is asked to move it from 9 to 10 March, and offers 11 March.
fn log_offer(team: Team, operator_id: Str, area_id: Str, title: Name, note: Note) {
  plan = Plan { ..team.plan(title, 9, 1, later: 2), operator_id, area_id }
  _ = team.ann.send(Server.plans.add(Plan { ..plan, points: 100 }))
  id = team.ann.send(Server.plans.add(plan))
  team.ask(id, 10)
  team.offer(id, 11, note)
}

fn is_on_one_line(tab: BrowserTab, target: Str) -> Bool { tab.bounding_box(target).height < 25.0 }

fn scrolls_sideways(tab: BrowserTab) -> Bool {
  tab.overflows_horizontally(css("html, main *:has(> table)"))
}

fn shows_answers(tab: BrowserTab, width: Int) -> Bool {
  not scrolls_sideways(tab)
    and tab.bounding_boxes(css("tbody .badge")).all(it => it.x + it.width <= F64(width))
}

test "Requests keeps words whole, and shows the answer without scrolling sideways" with test_tabs {
  set_time_limit(2m)
  play(() => {
    team = new_team()
    (skua, bight) =
      (add_operator(team.ann, "Skua Geophysics"), add_area(team.cora, "Southern Bight", 100))
    log_offer(
      team,
      skua,
      bight,
      "Seismic survey, line 13",
      "The vessel goes back to port that night.",
    )

    // A test can't see where a line ends, so the longest words also get a row to themselves.
    log_offer(team, skua, bight, "Seismic", "vessel")
    tab = team.bo.open_tab("/requests")
    for width in [390, 1_024, 1_280] {
      tab.resize(width, 800)
      expect is_on_one_line(tab, css("tbody tr:first-child a"))
      expect is_on_one_line(tab, css("tbody tr:first-child small"))
      expect shows_answers(tab, width)
      expect tab.texts(css("tbody tr:last-child td")) == [
        "Seismic survey, line 13 The vessel goes back to port that night.",
        "Skua Geophysics",
        "Southern Bight",
        "Tue 9 Mar 2027 → Wed 10 Mar 2027",
        "Mon 1 Mar 2027, by ann",
        "Offered Thu 11 Mar 2027",
      ]
    }
  })
}

test "Requests fits a window of any width, with long names and a pasted link" with test_tabs {
  set_time_limit(2m)
  play(() => {
    team = new_team()
    _ = team.ann.send(Server.account.rename(Edit.of("ann", "Annemarie van Oosterhout")))
    operator_id = add_operator(team.ann, "Northumberland Offshore Renewables Limited")
    area_id = add_area(team.cora, "Outer Humber Approaches", 100)
    link = Note("See https://example.com/{"schedule".repeat(20)} for the vessel's other days.")
    log_offer(team, operator_id, area_id, "Decommissioning of the northern platform, phase 2", link)
    log_offer(team, operator_id, area_id, "Decommissioning", "environmentally")
    tab = team.bo.open_tab("/requests")
    for width in 320..=1_600 by 20 {
      tab.resize(width, 800)
      are_whole = ["a", "small"].all(it => is_on_one_line(tab, css("tbody tr:first-child {it}")))
      expect (width, are_whole, shows_answers(tab, width)) == (width, true, true)
    }
  })
}

test "the other tables show their last column without scrolling sideways too" with test_tabs {
  set_time_limit(2m)
  play(() => {
    team = busy_team()
    bight = team.ann.send(Server.areas.list())[2].id
    entered = NewCampaign { ..team.survey(), name: "Seismic survey, phase 2", area_id: bight }
    survey = team.ann.send(Server.campaigns.add(entered))
    _ = team.ann.send(Server.plans.add(Plan { ..team.plan("Blasting", 12, 70), area_id: bight }))
    team.ask(team.piece(survey, 12), 13)
    tab = team.bo.open_tab("/")
    for address in ["/work", "/campaigns/{survey}", "/operators", "/operators/{team.northwind}"] {
      tab.visit(address)
      for width in [390, 1_024, 1_280] {
        tab.resize(width, 800)
        expect (address, width, scrolls_sideways(tab)) == (address, width, false)
      }
    }
  })
}
