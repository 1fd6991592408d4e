// Suggestions and requests on a day's screen.
import calls { Seen }
import test_tabs { css }
import server/scenarios { becomes_true, wait }
import ./helpers/sample { busy_team }
import ./helpers/screens { open_day }
import ./helpers/team { Team, add_operator, march, new_team }
import ./main { play }
import ./operators
import ./work { Plan }

with scenarios, test_tabs

test "a day shows the best move, every other move, and why some days aren't offered" {
  play(() => {
    tab = busy_team().ann.open_tab("/")
    tab.click("Thu 4 Mar, Dogger Bank")
    expect tab.is_visible("135 of 100 points, 35 over")
    expect tab.is_visible(
      "Try “Seismic survey, line 12” on Wed 3 Mar first. Moving it would settle the day."
    )
    expect tab.texts(css(".day-work .points")) == ["65 points", "45 points", "25 points"]
    expect tab.texts(css(".effect")) == [
      "Moving it would settle the day. Ask for",
      "Moving it would settle the day. Ask for",
      "Moving it would leave the day 10 over. Ask for",
    ]
    expect tab.texts(css(".moves button")) == [
      "Wed 3 Mar",
      "Mon 1 Mar", "Wed 3 Mar", "Sat 6 Mar", "Sun 7 Mar",
      "Tue 2 Mar", "Wed 3 Mar", "Fri 5 Mar", "Sat 6 Mar",
    ]
    expect tab.texts(css(".blocked"))
      == ["No room on Fri 5 Mar.", "No room on Tue 2 Mar, Fri 5 Mar."]
    expect tab.texts(css(".day .total")).join(" ") == "0 0 65 0 135 60 0 0 0"

    tab.visit("/")
    tab.click("Sat 6 Mar, Moray Firth")
    expect tab.texts(css(".blocked"))
      == ["No room on Fri 5 Mar.", "Skua Geophysics refused Sun 7 Mar."]
    expect tab.count(css("main button")) == 0
  })
}

test "a liaison records a request, which then counts on both days" {
  play(() => {
    team = new_team()
    _ = (team.overload_the_5th(), team.enter("Survey", 6, 15))
    tab = open_day(team, team.ann, 5)
    tab.click("Ask Northwind")
    expect tab.texts(css(".effects dt")) == ["From Fri 5 Mar 2027", "To Sat 6 Mar 2027"]
    expect tab.is_visible("130 → 70 of 100") and tab.is_visible("15 → 75 of 100")
    tab.click("Record request")
    expect tab.texts(css(".day .total")).join(" ") == "0 0 0 0 130 75 0 0 0"
    expect tab.is_visible("The requests that are waiting will settle this day, if they're agreed.")
    tab.click("Dogger Bank, Sat 6 Mar: 75 of 100 points")
    expect tab.is_visible("This day is within its allowance, with room for 25 points.")
  })
}

test "of two liaisons who both see the room as free, the second is told that it's taken" {
  play(() => {
    team = new_team()
    _ = (
      team.overload_the_5th(),
      team.enter("Dredging", 7, 60),
      team.enter("Survey", 7, 50, earlier: 1),
    )
    (ann, bo) = (open_day(team, team.ann, 5), open_day(team, team.bo, 7))
    ann.click("Ask to move Piling to Sat 6 Mar")
    bo.click("Ask to move Survey to Sat 6 Mar")
    ann.click("Record request")
    expect becomes_true(15s, () => bo.count(css(".moves button")) == 0)
    bo.click("Record request")
    expect bo.is_visible("Sat 6 Mar now has room for 40 points, and this work needs 50.")
    expect team.total(6) == 60
  })
}

test "a move that only settles the day along with another request says so" {
  play(() => {
    team = new_team()
    _ = (team.enter("Blasting", 5, 90), team.enter("Second", 5, 15, later: 1))
    team.ask(team.enter("First", 5, 20, later: 1), 6)
    tab = open_day(team, team.ann, 5)
    expect tab.texts(css(".effect"))
      == ["With what's been asked, moving it would settle the day. Ask for"]
  })
}

// The standings are proved, so what's left to go wrong is the words that each is given.
test "a day's screen and its work's screen say where the day stands" {
  play(() => {
    team = new_team()
    blasting = team.enter("Blasting", 2, 100)
    expect verdict(team, blasting)
      == ["Within the allowance", "This day is within its allowance, with room for 0 points."]

    (piling, survey) = (team.enter("Piling", 2, 60, later: 1), team.enter("Survey", 2, 1, later: 1))
    expect verdict(team, blasting) == [
      "Needs a request",
      "Try “Piling” on Wed 3 Mar first. Moving it would leave the day 1 over.",
      "Ask Northwind",
      "Wed 3 Mar",
      "Wed 3 Mar",
    ]

    // A day that's waiting still offers its other moves, but doesn't urge one.
    team.set_allowance(101)
    team.ask(piling, 3)
    expect verdict(team, blasting) == [
      "Waiting for answers",
      "The requests that are waiting will settle this day, if they're agreed.",
      "Wed 3 Mar",
    ]

    team.close(piling, :refused)
    team.ask(survey, 3)
    expect verdict(team, blasting) == [
      "No move helps",
      "No single move would help. The work is fixed, has been asked or refused, or doesn't fit on another day.",
    ]

    wait(48h)
    expect verdict(team, blasting) == ["Passed while overloaded", "This day has passed."]
  })
}

// What the work's screen says about its day, and then that day's advice and its buttons for asking.
fn verdict(team: Team, work_id: Str) -> List<Text> {
  tab = team.bo.open_tab("/work/{work_id}")
  standing = tab.texts(css(".verdict h2"))
  tab.click("Open the day")
  advice = tab.texts(css(".verdict p, .verdict button, .moves button"))
  tab.close()
  standing + advice
}

test "a refusal stands when its work passes to another operator, and names who gave it" {
  play(() => {
    team = new_team()
    _ = team.enter("Blasting", 5, 70)
    piling = team.enter("Piling", 5, 60, later: 2)
    team.ask(piling, 6)
    team.close(piling, :refused)
    tern = add_operator(team.ann, "Tern Cables")
    team.replan(piling, Plan { ..team.item(piling).plan, operator_id: tern })
    tab = open_day(team, team.bo, 5)
    expect tab.texts(css(".moves button")) == ["Sun 7 Mar"]
    expect tab.texts(css(".blocked")) == ["Northwind refused Sat 6 Mar."]
    expect team.ask(piling, 6) fails e
      and e.message == "Northwind has already refused to move this work to Sat 6 Mar."
  })
}

test "each operator's refusals are listed together, even once they've been removed" {
  play(() => {
    team = new_team()
    tern = add_operator(team.ann, "Tern Cables")
    piling = team.enter("Piling", 5, 60, later: 4)
    _ = team.enter("Blasting", 5, 70)
    for (operator_id, to) in [(copy tern, 8), (copy tern, 6), (copy team.northwind, 7)] {
      team.replan(piling, Plan { ..team.item(piling).plan, operator_id })
      team.ask(piling, to)
      team.close(piling, :refused)
    }

    team.ann.send(Server.operators.remove(Seen.of(team.ann.send(Server.operators.one(tern)))))
    expect open_day(team, team.bo, 5).texts(css(".blocked"))
      == ["(removed) refused Sat 6 Mar, Mon 8 Mar.", "Northwind refused Sun 7 Mar."]
  })
}
