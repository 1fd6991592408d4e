// "Not that day, but this one", by calls to the server. In most scenes 9 March is 10 points over,
// and Ann has asked for Trenching, which could be done from 7 to 12 March, to move to 10 March.
import calls { Seen }
import tasks
import test_tabs { css }
import server/scenarios { wait }
import ./held_room
import ./helpers/screens { open_day }
import ./helpers/team { Team, add_area, add_operator, march, new_team }
import ./main { play }
import ./requests
import ./work { Outcome, Plan }

with scenarios

test "the day that was asked for counts as refused, and the old day doesn't" with test_tabs {
  play(() => {
    team = new_team()
    trenching = team.ask_for_trenching()
    team.offer(trenching, 11)
    _ = team.enter("Dredging", 11, 70)
    expect team.day(11).suggestions.map(it => Int(it.to.day)) == [12, 8, 7]
    expect team.to_ask() == ["Trenching to 12"]
    expect open_day(team, team.bo, 11).texts(css(".blocked"))
      == ["No room on Tue 9 Mar.", "Northwind refused Wed 10 Mar."]
    expect team.ask(trenching, 10) fails e
      and e.message == "Northwind has already refused to move this work to Wed 10 Mar."
  })
}

test "an operator may offer a day that they refused, but is never asked back to it" with test_tabs {
  play(() => {
    team = new_team()
    trenching = team.ask_for_trenching()
    team.close(trenching, :refused)
    team.ask(trenching, 8)
    team.offer(trenching, 10)
    expect team.totals([8, 9, 10]) == [0, 70, 40]
    expect team.ann.open_tab("/requests").texts(css("tbody .badge"))
      == ["Offered Wed 10 Mar 2027", "Refused"]

    team.replan(trenching, team.plan("Trenching", 9, 40, earlier: 2, later: 3))
    expect team.day(9).suggestions.map(it => Int(it.to.day)) == [11, 7, 12]
  })
}

test "a late offer is accepted for today, and not for a day that has passed" {
  play(() => {
    team = new_team()
    trenching = team.ask_for_trenching()
    wait(24h * 10)
    expect team.offer(trenching, 8) fails e and e.message == "Mon 8 Mar 2027 has already passed."
    team.offer(trenching, 11)
    expect team.totals([9, 10, 11]) == [70, 0, 40]
  })
}

test "a piece can't go to a day that its campaign occupies, in any area or by a request" {
  play(() => {
    team = new_team()
    (survey, moray) = (team.enter_survey(), add_area(team.cora, "Moray Firth", 100))
    (tenth, twelfth) = (team.piece(survey, 10), team.piece(survey, 12))
    team.replan(tenth, Plan { ..team.item(tenth).plan, area_id: moray })
    team.replan(twelfth, Plan { ..team.item(twelfth).plan, days_earlier: 4 })
    _ = (team.enter("Blasting", 9, 70), team.enter("Dredging", 12, 70))
    team.ask(team.piece(survey, 9), 11)
    team.ask(twelfth, 13)
    for (day, name) in [(8, "Mon 8"), (9, "Tue 9"), (10, "Wed 10"), (11, "Thu 11")] {
      expect team.offer(twelfth, day) fails e
        and e.message == "Survey is already working on {name} Mar 2027."
    }

    team.set_canceled(tenth, true)
    team.offer(twelfth, 10)
    expect team.totals([10, 12, 13]) == [40, 70, 0]
  })
}

test "an offer takes another request's room only once that's confirmed" {
  play(() => {
    team = new_team()
    (trenching, piling) =
      (team.ask_for_trenching(), team.hold_room_on(11, "Piling", team.northwind))
    expect team.offer(trenching, 11) fails e and e.code == "takes_held_room"
    expect team.totals([9, 10, 11]) == [110, 40, 70] and team.history(trenching).size == 2

    (item, other) = (team.item(trenching), team.item(piling))
    hold = held_room.Hold { work_id: piling, request: other.request else panic("it was asked") }
    team.bo.send(Server.requests.close(Seen.of(item), :offered(march(11)), "", [hold]))
    expect team.totals([9, 10, 11]) == [70, 0, 110] and team.item(piling) == other
  })
}

test "of an offer and another answer at the same moment, just one is saved" {
  play(() => {
    team = new_team()
    trenching = team.ask_for_trenching()
    seen = Seen.of(team.item(trenching))
    answers = [(copy team.ann, Outcome.agreed), (copy team.bo, Outcome.offered(march(11)))]
    simulate(only: [], () => {
      statuses = tasks.map_index(2, i => {
        answers[i].0.post_call(Server.requests.close(seen, answers[i].1, "")).status()
      })

      expect statuses.sorted() == [200, 400] and team.history(trenching).size == 3
      expect team.totals([9, 10, 11]) == if statuses[0] == 200 { [70, 40, 0] } else { [70, 0, 40] }
    })
  })
}

test "the Requests screen's filter has one choice for all offers" with test_tabs {
  play(() => {
    team = new_team()
    (trenching, piling) =
      (team.ask_for_trenching(), team.hold_room_on(11, "Piling", team.northwind))
    team.offer(piling, 12)
    team.offer(trenching, 11)
    _ = team.enter("Dredging", 11, 70)
    team.ask(trenching, 8)
    team.close(trenching, :refused)

    tab = team.bo.open_tab("/requests")
    tab.click("Filter by Answer")
    tab.click("Offered another day")
    expect tab.texts(css("tbody .badge")) == ["Offered Fri 12 Mar 2027", "Offered Thu 11 Mar 2027"]
    tab.type("Search", "Offered Fri")
    wait(1s)
    expect tab.texts(css("tbody a")) == ["Piling"]
  })
}
