import test_tabs { css }
import server/scenarios { wait }
import ./helpers/sample { busy_team }
import ./helpers/team { Team, add_area, add_operator, new_team }
import ./main { play }
import ./plans
import ./texts { Name }
import ./work { Plan }

with scenarios, test_tabs

test "the call list has one move for each day that needs one, under whom to ask" {
  play(() => {
    tab = busy_team().bo.open_tab("/call-list")
    expect tab.texts(css(".call h2")) == ["Skua Geophysics", "Northwind"]
    expect tab.texts(css(".call .contact span"))[..2] == ["Ingrid Haugen", "+44 1632 960882"]
    expect tab.texts(css(".task .title"))
      == ["Seismic survey, line 12", "Seismic survey, line 13", "Substation pin piles"]
    expect tab.texts(css(".suggestion .move a"))
      == ["Thu 4 Mar 2027", "Wed 3 Mar 2027", "Thu 11 Mar 2027", "Fri 12 Mar 2027"]
    expect tab.texts(css(".effect")) == [
      "Thu 4 Mar is 35 over. Moving it would settle the day.",
      "Thu 11 Mar is 15 over. Moving it would settle the day.",
    ]
    expect tab.has_text(css(".alert"), "No single move would help 1 overloaded day.")
  })
}

test "an operator who refuses gives way to the next best, and a silent one is flagged" {
  play(() => {
    team = busy_team()
    tab = team.bo.open_tab("/call-list")
    tab.click("Ask to move Seismic survey, line 12")
    tab.click("Record request")
    expect tab.texts(css(".call h2")) == ["Skua Geophysics", "Northwind"]
    tab.click("Record the answer for Seismic survey, line 12")
    tab.click("They can't move it at all")
    tab.click("Save answer")
    expect tab.texts(css(".task .title"))
      == ["Piling, turbine A7", "Substation pin piles", "Seismic survey, line 13"]

    tab.close()
    wait(48h)
    later = team.bo.open_tab("/call-list")
    expect later.texts(css(".concern")) == ["There's been no answer. It's time to follow up."]
  })
}

test "with nothing overloaded, there's nobody to call" {
  play(() => {
    expect new_team().ann.open_tab("/call-list").is_visible("There's nobody to call right now.")
  })
}

test "the call list says which year a move is in" {
  play(() => {
    team = new_team()
    day = Date { year: 2028, month: 3, day: 5 }
    _ = team.ann.send(Server.plans.add(Plan { ..team.plan("Blasting", 5, 70), day }))
    _ = team.ann.send(Server.plans.add(Plan { ..team.plan("Piling", 5, 60, later: 1), day }))
    expect team.bo.open_tab("/call-list").texts(css(".move a"))
      == ["Sun 5 Mar 2028", "Mon 6 Mar 2028"]
  })
}

// ## Order

// Northwind's only move is from 20 to 2 March, since the days between are too full. Returns its id.
fn enter_far_move(team: Team) -> Text {
  for day in 3..=20 { _ = team.enter("In the way", day, 50) }
  team.enter("Piling", 20, 60, earlier: 18)
}

// The only move in a second area is from `day` to the next.
fn overload_moray_firth(team: Team, operator_id: Text, day: Int) {
  area_id = add_area(team.cora, "Moray Firth", 100)
  for plan in [team.plan("Blasting", day, 70), team.plan("Survey", day, 60, later: 1)] {
    _ = team.ann.send(Server.plans.add(Plan { ..plan, operator_id, area_id }))
  }
}

test "operators are in order of the earlier day of their soonest move, and then of name" {
  play(() => {
    (other, day, order): (Name, Int, Str) = each(
      ("Tern Cables", 8, "Northwind, Tern Cables"),
      ("Tern Cables", 2, "Northwind, Tern Cables"),
      ("Tern Cables", 1, "Tern Cables, Northwind"),
      ("aurora", 2, "aurora, Northwind"),
    )
    team = new_team()
    _ = enter_far_move(team)
    overload_moray_firth(team, add_operator(team.ann, other), day)
    tab = team.bo.open_tab("/call-list")
    expect tab.texts(css(".call h2")).join(", ") == order
    tab.click("Ask to move Piling")
    tab.click("Record request")
    expect tab.count(css(".request")) == 1 and tab.texts(css(".call h2")).join(", ") == order
  })
}

test "a call's moves are in order of their earlier day, and then of the day that they'd relieve" {
  play(() => {
    (day, order) = each((8, "Piling, Survey"), (2, "Survey, Piling"))
    team = new_team()
    _ = enter_far_move(team)
    overload_moray_firth(team, team.northwind, day)
    expect team.bo.open_tab("/call-list").texts(css(".suggestion .title")).join(", ") == order
  })
}
