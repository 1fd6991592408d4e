// Searching the tables for what they show.
import calls { Seen }
import test_tabs { BrowserTab, css }
import server/scenarios
import ./campaigns { NewCampaign }
import ./helpers/team { march, new_team }
import ./main { play }
import ./plans
import ./requests
import ./work { Plan }

with scenarios, test_tabs

// The text of `part` in each row that's found.
fn found(tab: BrowserTab, search: Str, part: Str) -> List<Text> {
  tab.type(css("main input[type=search]"), search)
  tab.texts(css("tbody {part}"))
}

test "Work finds a day as it's written, and still sorts by date" {
  play(() => {
    team = new_team()
    _ = (
      team.enter("Dredging", 12, 40),
      team.enter("Blasting", 9, 70),
      team.enter("Dredging", 10, 40),
    )
    tab = team.bo.open_tab(if each(true, false) { "/work" } else { "/operators/{team.northwind}" })
    for search in ["Tue 9 Mar 2027", "Tue 9 Mar", "9 Mar 2027", "2027-03-09", "blast"] {
      expect found(tab, search, "a") == ["Blasting"]
    }

    days: List<Text> = ["Tue 9 Mar 2027", "Wed 10 Mar 2027", "Fri 12 Mar 2027"]
    expect found(tab, "", "td:nth-child(2)") == days
    tab.click(css("thead button", text: "Day"))
    expect tab.texts(css("tbody td:nth-child(2)")) == days.reversed()
  })
}

test "a campaign's screen finds a day as it's written" {
  play(() => {
    team = new_team()
    tab = team.bo.open_tab("/campaigns/{team.enter_survey()}")
    expect found(tab, "Fri 12 Mar 2027", "td:first-child") == ["Fri 12 Mar 2027"]
  })
}

test "Requests finds both days of a move, and the day on which it was asked" {
  play(() => {
    team = new_team()
    _ = team.enter("Blasting", 9, 70)
    team.ask(team.enter("Trenching", 9, 40, later: 1), 10)
    tab = team.bo.open_tab("/requests")
    for search in ["Tue 9 Mar 2027", "Wed 10 Mar 2027", "Mon 1 Mar 2027", "2027-03-10", "ann"] {
      expect found(tab, search, "a") == ["Trenching"]
    }

    expect found(tab, "Thu 11 Mar 2027", "a") == []
  })
}

// This goes by what's on the screen, so it also covers a column that's added later.
test "whatever a table's cell shows finds its row" {
  set_time_limit(2m)
  ahead = each(0, 303)  // The second goes into the new year.
  days = List.filled_by(5, i => march(1).plus_days(ahead + i) else panic("it's in the calendar"))
  play(() => {
    team = new_team()
    entered = NewCampaign { ..team.survey(), first_day: days[1], last_day: days[2], left_out: [] }
    survey = team.ann.send(Server.campaigns.add(entered))

    // One piece has been offered another day, and the other is waiting for an answer.
    for i, piece in team.pieces(survey) {
      _ = team.ann.send(Server.plans.add(Plan {
        ..team.plan("Blasting", 1, 70),
        day: piece.plan.day,
      }))

      team.ann.send(Server.requests.ask(Seen.of(piece), days[3 + i], "Ring Jo."))
      if i == 0 { team.close(piece.id, :offered(days[0])) }
    }

    tab = team.bo.open_tab("/")
    for address in [
      "/work",
      "/requests",
      "/campaigns/{survey}",
      "/operators",
      "/operators/{team.northwind}",
    ] {
      tab.visit(address)
      rows = found(tab, "", "tr")
      expect not rows.is_empty()
      for i, row in rows {
        for cell in found(tab, "", "tr:nth-child({i + 1}) > td") {
          expect (cell, found(tab, cell, "tr").has(row)) == (cell, true)
        }
      }
    }
  })
}
