import test_tabs { css }
import server/scenarios { TestClient, kill, start, wait }
import ./areas
import ./helpers/team { add_area, add_operator, march, new_team }
import ./main { play }
import ./operators

with scenarios

test "work is entered once, even if it's sent again after the server is killed" {
  play(() => {
    team = new_team()
    same_call = team.ann.with_header("idempotency-key", "k1")
    _ = same_call.send(Server.plans.add(team.plan("Piling", 5, 60)))
    kill()
    start([])
    _ = same_call.send(Server.plans.add(team.plan("Piling", 5, 60)))
    expect titles(team.bo, none) == ["Piling"]
  })
}

fn titles(liaison: TestClient, since: Date?) -> List<Text> {
  liaison.send(Server.plans.list(since)).map(it => Text(it.plan.title))
}

test "work can't be put on a day that has passed, but can be corrected afterward" {
  play(() => {
    team = new_team()
    _ = team.enter("Survey", 9, 20)
    id = team.enter("Piling", 1, 60)
    wait(48h)
    expect team.enter("Blasting", 2, 60) fails e and e.message == "That day has already passed."
    expect titles(team.ann, none) == ["Survey"]
    expect titles(team.ann, march(1)) == ["Piling", "Survey"]

    was = team.item(id).plan
    expect team.replan(id, Plan { ..was, day: march(2) }) fails e
      and e.message == "That day has already passed."
    team.replan(id, Plan { ..was, points: 55 })
    expect team.item(id).plan.points == 55
  })
}

test "work needs an operator and an area that exist" {
  play(() => {
    team = new_team()
    plan = team.plan("Piling", 5, 60)
    expect team.ann.send(Server.plans.add(Plan { ..plan, operator_id: "gone" })) fails e
      and e.message == "Choose an operator from the list."
    expect team.ann.send(Server.plans.add(Plan { ..plan, area_id: "gone" })) fails e
      and e.message == "Choose a sea area from the list."
  })
}

test "an area or an operator that has work can't be removed" {
  play(() => {
    team = new_team()
    _ = team.enter("Piling", 5, 60)
    area = Seen.of(team.cora.send(Server.areas.list())[0])
    expect team.cora.send(Server.areas.remove(area)) fails e
      and e.message == "This area has work on record, so it can't be removed."
    operator = Seen.of(team.ann.send(Server.operators.one(team.northwind)))
    expect team.ann.send(Server.operators.remove(operator)) fails e
      and e.message == "This operator has work on record, so they can't be removed."
  })
}

test "work isn't canceled from a screen that shows an older plan" {
  play(() => {
    team = new_team()
    id = team.enter("Piling", 5, 60)
    seen = team.item(id)
    team.replan(id, Plan { ..seen.plan, day: march(6) })
    expect team.bo.send(Server.plans.set_canceled(Seen.of(seen), true)) fails e
      and e.code == "changed_elsewhere"
  })
}

// ## Through the page

test "a liaison enters work from its operator's screen, and finds it in the list" with test_tabs {
  play(() => {
    team = new_team()
    other = Plan {
      ..team.plan("Survey", 9, 20, later: 1),
      operator_id: add_operator(team.ann, "Tern Cables"),
    }

    _ = team.ann.send(Server.plans.add(other))
    tab = team.ann.open_tab("/operators/{team.northwind}")
    expect tab.is_visible("No work is planned.")
    tab.click("Enter work")
    tab.type("What is the work?", "Piling")
    tab.type("Sea area", "Dogger Bank")
    tab.type("Day", "2027-02-28")
    tab.type("Noise points", "60")
    tab.type("Days it could move earlier", "1")
    tab.type("Days it could move later", "3")
    tab.click("Add")
    expect tab.is_visible("That day has already passed.")
    tab.type("Day", "2027-03-05")
    tab.click("Add")
    expect tab.texts(css(".facts dd"))
      == ["Northwind", "Fri 5 Mar 2027", "60 points", "1 day earlier, 3 later"]

    expect tab.is_visible("Dogger Bank on Fri 5 Mar has 60 of 100 points.")

    tab.visit("/work")
    expect tab.texts(css("tbody td")) == [
      "Piling",
      "Fri 5 Mar 2027",
      "Northwind",
      "Dogger Bank",
      "60",
      "1 day earlier, 3 later",
      "Planned",
      "Survey",
      "Tue 9 Mar 2027",
      "Tern Cables",
      "Dogger Bank",
      "20",
      "1 day later",
      "Planned",
    ]
    tab.type("Show from", "2027-03-06")
    expect tab.texts(css("tbody a")) == ["Survey"]
  })
}

test "the history says who edited, canceled and reinstated work" with test_tabs {
  play(() => {
    team = new_team()
    tab = team.bo.open_tab("/work/{team.enter("Piling", 5, 60)}")
    tab.click("Edit plan")
    tab.type("Day", "2027-03-08")
    tab.type("Noise points", "45")
    tab.click("Save")
    tab.click("Cancel work")
    tab.click("Yes, cancel it")
    expect tab.is_visible("This work has been canceled, and doesn't count on any day.")
    tab.click("Reinstate")
    expect tab.texts(css(".history p")) == [
      "ann entered the work.",
      "bo changed the day from Fri 5 Mar 2027 to Mon 8 Mar 2027, the points from 60 to 45.",
      "bo canceled the work.",
      "bo reinstated the work.",
    ]
    expect tab.texts(css(".history small"))[0] == "Mon 1 Mar 2027, 09:00 UTC"
  })
}

test "the history names each part of a plan that an edit changed" with test_tabs {
  play(() => {
    team = new_team()
    piling = team.enter("Piling", 5, 60)
    team.replan(piling, Plan {
      ..team.plan("Drilling", 5, 60, earlier: 1, later: 2),
      operator_id: add_operator(team.ann, "Tern Cables"),
      area_id: add_area(team.cora, "Moray Firth", 60),
    })

    expect team.bo.open_tab("/work/{piling}").texts(css(".history p"))[1]
      == "ann changed the name from “Piling”, the operator, the sea area, how far it could move to “1 day earlier, 2 later”."
  })
}

test "repeating work enters the same plan on the next day, in no campaign" with test_tabs {
  play(() => {
    team = new_team()
    tab = team.ann.open_tab("/work/{team.enter("Piling", 5, 60, later: 2)}")
    for _ in 0..2 {
      tab.click("Repeat on another day")
      tab.click("Add")
    }

    plans = team.ann.send(Server.plans.list(none)).map(it => copy it.plan)
    expect plans == [5, 6, 7].map(day => team.plan("Piling", day, 60, later: 2))
  })
}

test "a click beside a form's dialog loses nothing that was typed" with test_tabs {
  set_time_limit(2m)
  play(() => {
    tab = new_team().ann.open_tab("/work")
    tab.click("Enter work")
    tab.type("What is the work?", "Piling")
    tab.point_at(css("dialog"), -20.0, -20.0)
    tab.pointer_down()
    tab.pointer_up()
    expect tab.count(css("dialog")) == 1 and tab.value("What is the work?") == "Piling"
    tab.press("escape")
    expect tab.count(css("dialog")) == 0
  })
}
