// Requests, by calls to the server. Each scene starts with a day that's 30 points over.
import server/scenarios { wait }
import ./helpers/team { Team, march, new_team }
import ./main { play }
import ./work { Plan }

with scenarios

test "a move has to fit its new day, and may fill it exactly" {
  play(() => {
    team = new_team()
    piling = team.overload_the_5th()
    _ = (team.enter("Survey", 6, 41), team.enter("Dredging", 7, 40))
    expect team.ask(piling, 6) fails e
      and e.message == "Sat 6 Mar now has room for 59 points, and this work needs 60."
    team.ask(piling, 7)
    expect team.item(piling).request?.to == march(7) and team.item(piling).plan.day == march(5)
  })
}

test "a move that wouldn't help is refused, with the reason" {
  play(() => {
    team = new_team()
    piling = team.overload_the_5th()
    expect team.ask(piling, 8) fails e and e.message == "This work can't move as far as Mon 8 Mar."
    expect team.ask(piling, 5) fails e and e.kind is :invalid
    expect team.ask(team.enter("Survey", 9, 100, later: 1), 10) fails e
      and e.message == "Tue 9 Mar is now within its allowance, so there's no need to ask."

    wait(72h)
    expect team.ask(piling, 3) fails e and e.message == "Wed 3 Mar has already passed."
    wait(48h)
    expect team.ask(piling, 7) fails e
      and e.message == "This work was on Fri 5 Mar, which has passed."
    team.ann.send(Server.plans.set_canceled(Seen.of(team.item(piling)), true))
    expect team.ask(piling, 7) fails e and e.message == "This work has been canceled."
  })
}

test "work that's waiting can't be asked again, edited or canceled" {
  play(() => {
    team = new_team()
    piling = team.overload_the_5th()
    team.ask(piling, 6)
    expect team.ask(piling, 7) fails e and e.message.contains("already been asked to move")
    expect team.replan(piling, Plan { ..team.item(piling).plan, day: march(6) }) fails e
      and e.message.contains("Record the answer, or withdraw the request")
    expect team.ann.send(Server.plans.set_canceled(Seen.of(team.item(piling)), true)) fails e
      and e.message.contains("Record the answer, or withdraw the request")
  })
}

test "agreement moves the work without stretching its reach, even if it's recorded late" {
  play(() => {
    team = new_team()
    piling = team.overload_the_5th()
    team.ask(piling, 7)
    _ = team.enter_anyway("Survey", 7, 90)
    wait(168h)
    expect team.close(piling, :agreed) fails e and e.code == "day_has_passed"
    team.bo.send(Server.requests.close(Seen.of(team.item(piling)), :agreed, "", was_done: true))
    expect team.item(piling).plan == team.plan("Piling", 7, 60, earlier: 4, later: 0)
  })
}

test "a refused move can't be requested again, even after the work is edited" {
  play(() => {
    team = new_team()
    piling = team.overload_the_5th()
    team.ask(piling, 6)
    team.close(piling, each(Outcome.refused, :cannot_move))
    team.replan(piling, team.plan("Piling, north row", 5, 50, later: 3))
    expect team.ask(piling, 6) fails e
      and e.message == "Northwind has already refused to move this work to Sat 6 Mar."
    team.ask(piling, 7)
  })
}

test "a withdrawn move can be requested again, and only its asker or a coordinator withdraws it" {
  play(() => {
    team = new_team()
    piling = team.overload_the_5th()
    for allowed in [copy team.ann, copy team.cora] {
      team.ask(piling, 6)
      withdraw = Server.requests.close(Seen.of(team.item(piling)), :withdrawn, "")
      expect team.bo.send(withdraw) fails e and e.kind is :forbidden
      allowed.send(withdraw)
      expect team.item(piling).request is none and team.item(piling).plan.day == march(5)
    }
  })
}

test "an answer from an old screen isn't taken for a newer request" {
  play(() => {
    team = new_team()
    piling = team.overload_the_5th()
    team.ask(piling, 6)
    stale_answer = Server.requests.close(Seen.of(team.item(piling)), :agreed, "")
    team.close(piling, :refused)
    expect team.ann.send(stale_answer) fails e
      and e.message == "This request has already been answered or withdrawn."
    team.ask(piling, 7)
    expect team.ann.send(stale_answer) fails e and e.code == "changed_elsewhere"
  })
}

test "a request from an old screen is refused if the plan has changed" {
  play(() => {
    team = new_team()
    piling = team.overload_the_5th()
    stale_request = Server.requests.ask(Seen.of(team.item(piling)), march(6), "")
    team.replan(piling, Plan { ..team.item(piling).plan, points: 95 })
    expect team.bo.send(stale_request) fails e and e.code == "changed_elsewhere"
  })
}
