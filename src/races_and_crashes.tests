// What happens between people, and when the network or the server fails.
import calls { Seen }
import tasks
import test_tabs
import server/scenarios { kill, start, wait }
import ./helpers/screens { open_day }
import ./helpers/team { march, new_team }
import ./main { play }
import ./plans
import ./requests

with scenarios

test "five requests race for room that fits two, and exactly two get it" {
  play(() => {
    team = new_team()
    people = [copy team.ann, copy team.bo, copy team.cora]
    items = List.filled_by(5, _ => team.item(team.enter("Piling", 5, 40, later: 1)))
    simulate(only: [], () => {
      replies = tasks.map_index(items.size, i => {
        people[i % 3].post_call(Server.requests.ask(Seen.of(items[i]), march(6), ""))
      })

      expect replies.count(reply => reply.status() == 200) == 2
      expect replies.count(reply => reply.contains("now has room for 20 points")) == 3
      expect (team.total(5), team.total(6)) == (200, 80)
    })
  })
}

test "of an agreement and a refusal that race, just one is recorded" {
  play(() => {
    team = new_team()
    piling = team.overload_the_5th()
    team.ask(piling, 6)
    seen = Seen.of(team.item(piling))
    simulate(only: [], () => {
      statuses = tasks.map_index(2, i => {
        if i == 0 {
          team.ann.post_call(Server.requests.close(seen, :agreed, "")).status()
        } else {
          team.bo.post_call(Server.requests.close(seen, :refused, "")).status()
        }
      })

      expect statuses.count(status => status == 200) == 1
      expect (team.total(5), team.total(6)) == if statuses[0] == 200 { (70, 60) } else { (130, 0) }
    })
  })
}

test "a request is recorded once, whatever the network does" with test_tabs {
  play(() => {
    team = new_team()
    piling = team.overload_the_5th()
    tab = open_day(team, team.ann, 5)
    tab.click("Ask Northwind")
    tab.set_network(each(:lost_request(1), :lost_reply(1), :repeat(5s)))
    tab.click("Record request")
    wait(45s)
    expect team.ann.send(Server.plans.history(piling)).size == 2 and team.total(6) == 60
    expect tab.is_visible("Waiting for an answer") and not tab.is_visible("Record request")
  })
}

test "an agreement is saved once, even if the server crashes or its disk fails" {
  set_time_limit(2m)
  play(() => {
    team = new_team()
    piling = team.overload_the_5th()
    team.ask(piling, 6)
    agree = Server.requests.close(Seen.of(team.item(piling)), :agreed, "")
    same_call = team.bo.with_header("idempotency-key", "the-answer")
    _ = simulate(() => same_call.post_call(agree))
    same_call.send(agree)
    expect (team.total(5), team.total(6)) == (70, 60)
    expect team.ann.send(Server.plans.history(piling)).size == 3
  })
}

test "held room and refusals last through a restart" {
  play(() => {
    team = new_team()
    (piling, survey) = (team.overload_the_5th(), team.enter("Survey", 5, 50, later: 2))
    team.ask(survey, 7)
    team.close(survey, :refused)
    team.ask(piling, 6)
    kill()
    start([])
    expect team.ask(survey, 6) fails e and e.message.contains("now has room for 40 points")
    expect team.ask(survey, 7) fails e and e.message.contains("already refused")
  })
}
