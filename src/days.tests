import calls { Seen }
import server/scenarios { wait }
import ./helpers/team { Team, add_area, march, new_team }
import ./main { play }
import ./work { Outcome, Plan }

with scenarios

fn suggested(team: Team, day: Int) -> List<Text> {
  team.day(day).suggestions.map(it => "{it.item.plan.title} to {it.to.day}, {it.left_over} left")
}

test "moves that settle the day come first, then the shortest, the smallest and the later" {
  play(() => {
    team = new_team()
    _ = team.enter("Small", 5, 10, later: 1)
    _ = team.enter("Large", 5, 70, earlier: 1, later: 2)
    _ = team.enter("Medium", 5, 50, earlier: 2, later: 1)
    _ = team.enter("In the way", 7, 31)
    expect suggested(team, 5) == [
      "Medium to 6, 0 left", "Medium to 4, 0 left", "Large to 6, 0 left", "Large to 4, 0 left",
      "Medium to 3, 0 left", "Small to 6, 20 left",
    ]
    expect team.day(5).work.flat_map(it => it.full) == [march(7)]
  })
}

test "a move to today comes after a longer one that does as much" {
  play(() => {
    team = new_team()
    _ = (team.enter("Blasting", 2, 70), team.enter("In the way", 3, 70))
    _ = team.enter("Piling", 2, 60, earlier: 2, later: 2)
    expect suggested(team, 2) == ["Piling to 4, 0 left", "Piling to 1, 0 left"]
  })
}

test "a day is to ask, then waiting, then stuck once each move is refused, and then passed" {
  play(() => {
    team = new_team()
    _ = team.enter("Blasting", 2, 70)
    piling = team.enter("Piling", 2, 60, later: 1)
    expect team.unresolved() == ["Dogger Bank 2027-03-02: 30 over, to_ask"]
    team.ask(piling, 3)
    expect team.unresolved() == ["Dogger Bank 2027-03-02: 30 over, waiting"]
    team.close(piling, :refused)
    expect team.unresolved() == ["Dogger Bank 2027-03-02: 30 over, stuck"]
    expect suggested(team, 2).is_empty()
      and team.day(2).work[1].refused == [Refusal { day: march(3), operator: "Northwind" }]
    wait(24h)
    expect team.unresolved().size == 1
    wait(24h)
    expect team.unresolved().is_empty() and team.day(2).summary.standing is :passed
  })
}

test "a request counts on both days, and its outcome decides which one keeps it" {
  play(() => {
    team = new_team()
    piling = team.overload_the_5th()
    team.ask(piling, 6)
    expect (team.total(5), team.total(6)) == (130, 60)
    outcome = each(Outcome.agreed, :refused, :cannot_move, :withdrawn)
    team.close(piling, outcome)
    expect (team.total(5), team.total(6)) == if outcome is :agreed { (70, 60) } else { (130, 0) }
    expect team.day(5).suggestions.map(it => Int(it.to.day)) == match outcome {
      :agreed | :offered(_) | :cannot_move => []
      :refused => [4, 7, 3]
      :withdrawn => [6, 4, 7, 3]
    }
  })
}

test "a day that needs two moves is still to ask after the first request" {
  play(() => {
    team = new_team()
    _ = team.enter("Blasting", 5, 95)
    (first, second) = (team.enter("First", 5, 20, later: 1), team.enter("Second", 5, 5, later: 1))
    _ = team.enter("Third", 5, 5)
    team.ask(first, 6)
    expect team.day(5).summary.standing is :to_ask and suggested(team, 5) == ["Second to 6, 0 left"]
    team.ask(second, 6)
    expect team.day(5).summary.standing is :waiting
  })
}

test "canceled work isn't listed on its day or counted, until it's reinstated" {
  play(() => {
    team = new_team()
    piling = team.overload_the_5th()
    team.bo.send(Server.plans.set_canceled(Seen.of(team.item(piling)), true))
    expect team.total(5) == 70 and team.day(5).work.size == 1
    team.bo.send(Server.plans.set_canceled(Seen.of(team.item(piling)), false))
    expect team.total(5) == 130 and team.day(5).work.size == 2
  })
}

test "areas are counted apart, and an overloaded day is listed however far ahead it is" {
  play(() => {
    team = new_team()
    moray = add_area(team.cora, "Moray Firth", 50)
    _ = team.enter("At the allowance", 5, 100)
    _ = team.ann.send(Server.plans.add(Plan { ..team.plan("Survey", 5, 51), area_id: moray }))
    last_day = Date { year: 9999, month: 12, day: 31 }
    _ = team.ann.send(Server.plans.add(Plan {
      ..team.plan("Far off", 5, 101, later: 9),
      day: last_day,
    }))

    expect team.unresolved()
      == ["Moray Firth 2027-03-05: 1 over, stuck", "Dogger Bank 9999-12-31: 1 over, stuck"]
    expect team.ann.send(Server.days.one(team.dogger, last_day)).nearby.size == 5
  })
}

test "a lower allowance can overload a day that only has a request on it" {
  play(() => {
    team = new_team()
    team.ask(team.overload_the_5th(), 6)
    team.set_allowance(50)
    expect team.unresolved()
      == ["Dogger Bank 2027-03-05: 80 over, stuck", "Dogger Bank 2027-03-06: 10 over, stuck"]
  })
}
