import calls { Seen }
import test_tabs { css }
import server/scenarios { wait }
import ./account { signed_in }
import ./areas { add_area }
import ./main { play }
import ./operators { add_operator }
import ./requests { overload }
import ./team { march, new_team }
import ./work { Plan }

with scenarios

test "the log has each request with its own answer, newest first" with test_tabs {
  play(() => {
    team = new_team()
    expect team.bo.open_tab("/requests").is_visible("No requests have been recorded.")
    piling = overload(team)
    team.ask(piling, 6)
    team.bo.send(Server.requests.close(Seen.of(team.item(piling)), :refused, "No vessel."))
    wait(24h)
    team.ask(piling, 7)
    team.close(piling, :agreed)
    _ = team.enter("Survey", 7, 50)
    team.ask(piling, 4)

    tab = team.bo.open_tab("/requests")
    expect tab.texts(css("tbody .badge")) == ["Waiting", "Agreed", "Refused"]
    expect tab.texts(css("tbody td:nth-child(4)")) == [
      "Sun 7 Mar 2027 → Thu 4 Mar 2027",
      "Fri 5 Mar 2027 → Sun 7 Mar 2027",
      "Fri 5 Mar 2027 → Sat 6 Mar 2027",
    ]
    expect tab.texts(css("tbody td:nth-child(5)"))
      == ["Tue 2 Mar 2027, by ann", "Tue 2 Mar 2027, by ann", "Mon 1 Mar 2027, by ann"]
    expect tab.texts(css("tbody small")) == ["No vessel."]
  })
}

test "the log has the last thing that was written about a request" {
  play(() => {
    team = new_team()
    piling = overload(team)
    team.ann.send(Server.requests.ask(Seen.of(team.item(piling)), march(6), "Ring Jo."))
    expect team.bo.send(Server.request_log.list())[0].note == "Ring Jo."
    team.bo.send(Server.requests.follow_up(Seen.of(team.item(piling)), "Left a message."))
    team.close(piling, :agreed)
    expect team.bo.send(Server.request_log.list())[0].note == "Left a message."
  })
}

test "an old request leaves the log, unless it's still waiting" {
  play(() => {
    team = new_team()
    (piling, survey) = (overload(team), team.enter("Survey", 5, 10, later: 1))
    team.ask(piling, 6)
    team.ask(survey, 6)
    team.close(piling, :refused)
    wait(24h * 95)
    log = signed_in("ann").send(Server.request_log.list())
    expect log.map(it => copy it.title) == ["Survey"]
  })
}

test "a refusal stays with the operator who gave it, when the work passes to another"
    with test_tabs {
  play(() => {
    team = new_team()
    piling = overload(team)
    team.ask(piling, 6)
    team.close(piling, :refused)
    team.replan(piling, Plan {
      ..team.item(piling).plan,
      operator_id: add_operator(team.ann, "Tern Cables"),
      area_id: add_area(team.cora, "Moray Firth", 60),
    })

    tab = team.bo.open_tab("/requests")
    expect tab.texts(css("tbody td"))[..3] == ["Piling", "Northwind", "Dogger Bank"]
  })
}

test "a request is still listed once its operator and its area have been removed" {
  play(() => {
    team = new_team()
    piling = team.enter("Piling", 5, 60, later: 1)
    blasting = team.enter("Blasting", 5, 70)
    team.ask(piling, 6)
    team.close(piling, :refused)
    (operator_id, area_id) = (add_operator(team.ann, "Tern"), add_area(team.cora, "Moray", 60))
    for id in [piling, blasting] {
      team.replan(id, Plan { ..team.item(id).plan, operator_id, area_id })
    }

    team.ann.send(
      Server.operators.remove(Seen.of(team.ann.send(Server.operators.one(team.northwind))))
    )
    team.cora.send(Server.areas.remove(Seen.of(team.cora.send(Server.areas.list())[0])))
    expect team.bo.send(Server.request_log.list()).map(it => "{it.title}: {it.operator}, {it.area}")
      == ["Piling: (removed), (removed)"]
  })
}
