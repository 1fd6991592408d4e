import calls { Seen }
import test_tabs { css }
import server/scenarios { wait }
import ./helpers/sample { busy_team }
import ./helpers/screens { open_day, shown }
import ./helpers/team { Team, march, new_team }
import ./main { play }
import ./requests
import ./work { Outcome, Plan }

with scenarios

fn first_concern(team: Team) -> Concern? { team.ann.send(Server.tracking.waiting())[0].concern }

test "a request needs chasing after two days of silence, or one if its day is near" {
  play(() => {
    team = new_team()
    piling = team.overload_the_5th()
    team.ask(piling, 6)
    var concerns = List<Concern?>()
    for day in 1..=6 {
      concerns.push(first_concern(team))
      if day == 3 {
        team.bo.send(Server.requests.follow_up(Seen.of(team.item(piling)), ""))
      }

      wait(24h)
    }

    expect concerns == [none, none, :time_to_chase, :time_to_chase, :time_to_chase, :day_has_passed]
  })
}

test "a request to move earlier is overdue once its new day has passed" {
  play(() => {
    team = new_team()
    team.ask(team.overload_the_5th(), 3)
    wait(72h)
    expect first_concern(team) == :day_has_passed
  })
}

test "a request is flagged if its new day fills up, or its old day no longer needs it" {
  play(() => {
    team = new_team()
    team.ask(team.overload_the_5th(), 6)
    _ = team.enter("Survey", 6, 40)
    expect first_concern(team) is none
    _ = team.enter_anyway("One more", 6, 1)
    expect first_concern(team) == :new_day_overloaded
    team.set_allowance(130)
    expect first_concern(team) == :not_needed
  })
}

// ## Through the page

test "another liaison follows up on a request and records the answer" with test_tabs {
  play(() => {
    team = new_team()
    piling = team.overload_the_5th()
    team.ask(piling, 6)
    tab = open_day(team, team.bo, each(5, 6))
    expect not tab.is_visible("Withdraw the request for Piling")
    tab.click("Follow up on Piling")
    tab.type("Note", "Left a message.")
    tab.click("Save follow-up")
    expect tab.has_text(css(".latest"), "Asked by ann, and followed up by bo")
    expect tab.has_text(css(".latest"), "“Left a message.”")

    tab.click("Record the answer for Piling")
    tab.click("Save answer")
    expect team.item(piling).request is not none
    tab.click("They agreed")
    tab.click("Save answer")
    expect tab.count(css(".request")) == 0 and (team.total(5), team.total(6)) == (70, 60)

    tab.visit("/work/{piling}")
    expect tab.texts(css(".history p")) == [
      "ann entered the work.",
      "ann asked for a move from Fri 5 Mar 2027 to Sat 6 Mar 2027.",
      "bo followed up.",
      "bo recorded agreement to move from Fri 5 Mar 2027 to Sat 6 Mar 2027.",
    ]
  })
}

test "a refusal takes that day out of the suggestions, or every day" with test_tabs {
  play(() => {
    team = new_team()
    team.ask(team.overload_the_5th(), 6)
    tab = open_day(team, team.ann, 5)
    (answer, days_left) = each(
      ("They refused this day", "Wed 3 Mar, Thu 4 Mar, Sun 7 Mar"),
      ("They can't move it at all", ""),
    )
    tab.click("Record the answer for Piling")
    tab.click(answer)
    tab.click("Save answer")
    expect tab.texts(css(".moves button")).join(", ") == days_left
  })
}

test "the history and the log say how a request ended" with test_tabs {
  play(() => {
    team = new_team()
    piling = team.overload_the_5th()
    team.ask(piling, 6)
    (outcome, deed, badge) = each(
      (Outcome.agreed, "recorded agreement to move", "Agreed"),
      (Outcome.refused, "recorded a refusal to move", "Refused"),
      (
        Outcome.cannot_move,
        "recorded that it can't move at all, in answer to a move",
        "Can't move",
      ),
      (Outcome.withdrawn, "withdrew the request to move", "Withdrawn"),
    )
    team.close(piling, outcome)
    tab = team.bo.open_tab("/work/{piling}")
    expect tab.texts(css(".history p"))[2] == "cora {deed} from Fri 5 Mar 2027 to Sat 6 Mar 2027."
    tab.visit("/requests")
    expect tab.texts(css("tbody .badge")) == [badge]
  })
}

test "a flagged request says what's wrong" with test_tabs {
  play(() => {
    team = new_team()
    team.ask(team.overload_the_5th(), 6)
    _ = team.enter_anyway("Survey", 6, 41)
    expect shown(team, "/call-list", ".concern")
      == ["The new day has become overloaded since this was asked."]
    team.set_allowance(130)
    expect shown(team, "/call-list", ".concern")
      == ["The old day is now within its allowance, so this may no longer be needed."]
    wait(120h)
    expect shown(team, "/call-list", ".concern")
      == ["One of these days has passed. Record what happened, or withdraw the request."]
  })
}

test "a liaison withdraws a request from the work's screen, and can then edit it" with test_tabs {
  play(() => {
    team = new_team()
    piling = team.overload_the_5th()
    team.ask(piling, 6)
    tab = team.ann.open_tab("/work/{piling}")
    expect not tab.is_visible("Edit plan") and not tab.is_visible("Cancel work")
    tab.click("Withdraw the request for Piling")
    tab.click("Withdraw request")
    expect tab.is_visible("Edit plan") and (team.total(5), team.total(6)) == (130, 0)
  })
}

test "the second of two answers is turned away, and the first stands" with test_tabs {
  play(() => {
    team = new_team()
    piling = team.overload_the_5th()
    team.ask(piling, 6)
    tab = open_day(team, team.bo, 5)
    tab.click("Record the answer for Piling")
    tab.click("They agreed")
    team.close(piling, :refused)
    wait(15s)
    tab.click("Save answer")
    expect tab.is_visible("This request has already been answered or withdrawn.")
    expect (team.total(5), team.total(6)) == (130, 0)
  })
}

test "a request can be drafted as an email, whatever its work is called" with test_tabs {
  play(() => {
    team = new_team()
    _ = team.enter("Blasting", 5, 70)
    team.ask(team.enter("A&B?", 5, 60, later: 1), 6)
    tab = team.ann.open_tab("/call-list")
    link = tab.attribute("Draft an email about A&B?", "href") else ""
    expect link.replace("%20", " ").starts_with(
      "mailto:jo@example.com?subject=Could you move A%26B%3F to Sat 6 Mar 2027%3F&body=Dear Jo"
    )
    expect link.replace("%20", " ").contains("in Dogger Bank on Friday 5 March 2027.")
  })
}

test "a request shows only on its own days and its own work" with test_tabs {
  play(() => {
    tab = busy_team().bo.open_tab("/")
    tab.click("Moray Firth, Tue 9 Mar: 0 of 60 points")
    expect tab.count(css(".request")) == 0
    tab.click("Work")
    expect tab.texts(css("tr:has([data-status='Asked to move']) a")) == ["Seismic survey, line 13"]
    tab.click("Piling, turbine A8")
    expect tab.count(css(".request")) == 0
  })
}

// ## Years

type DaysAhead = Int where 0 <= it <= 4_000

test "wherever a move is shown, both of its days have their years" (ahead: DaysAhead)
    with test_tabs {
  check_years(march(1).plus_days(ahead) else panic("it's within the calendar"))
}

test "a move into the new year shows both years" with test_tabs {
  check_years(Date { year: 2027, month: 12, day: 31 })
}

// Takes a move from `day` to the next through each card, dialog, row and line that shows it.
fn check_years(day: Date) {
  next_day = day.plus_days(1) else panic("it's within the calendar")
  play(() => {
    team = new_team()
    _ = team.ann.send(Server.plans.add(Plan { ..team.plan("Blasting", 5, 70), day }))
    plan = Plan { ..team.plan("Piling", 5, 60, later: 1), day }
    piling = team.ann.send(Server.plans.add(plan))

    tab = team.ann.open_tab("/call-list")
    var shown = tab.texts(css(".suggestion"))
    tab.click("Ask to move Piling")
    shown += tab.texts(css("dialog"))
    tab.click("Record request")
    shown += tab.texts(css(".request"))
    for step in ["Record the answer for", "Follow up on", "Withdraw the request for"] {
      tab.click("{step} Piling")
      shown += tab.texts(css("dialog"))
      tab.click("Cancel")
    }

    team.close(piling, :refused)
    team.replan(piling, Plan { ..plan, day: next_day })
    tab.visit("/requests")
    shown += tab.texts(css("tbody td:nth-child(4)"))
    tab.visit("/work/{piling}")
    shown += tab.texts(css(".history li:not(:first-child) p"))

    expect shown.size == 10
    expect shown.filter(text => not (has_date(text, day) and has_date(text, next_day))) == []
  })
}

fn has_date(text: Str, date: Date) -> Bool {
  text.contains(" {date.day} {time.month_names[date.month - 1].first_bytes(3)} {date.year}")
}
