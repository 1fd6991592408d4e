// Searching the tables for what they show.
import test_tabs { BrowserTab, css }
import server/scenarios
import ./main { play }
import ./team { new_team }

with scenarios, test_tabs

// The text of `part` in each row that's found.
fn found(tab: BrowserTab, search: Str, part: Str) -> List<Text> {
  tab.type(css("main input[type=search]"), search)
  tab.texts(css("tbody {part}"))
}

test "Work finds a day as it's written, and still sorts by date" {
  play(() => {
    team = new_team()
    _ = (
      team.enter("Dredging", 12, 40),
      team.enter("Blasting", 9, 70),
      team.enter("Dredging", 10, 40),
    )
    tab = team.bo.open_tab(if each(true, false) { "/work" } else { "/operators/{team.northwind}" })
    for search in ["Tue 9 Mar 2027", "Tue 9 Mar", "9 Mar 2027", "2027-03-09", "blast"] {
      expect found(tab, search, "a") == ["Blasting"]
    }

    days: List<Text> = ["Tue 9 Mar 2027", "Wed 10 Mar 2027", "Fri 12 Mar 2027"]
    expect found(tab, "", "td:nth-child(2)") == days
    tab.click(css("thead button", text: "Day"))
    expect tab.texts(css("tbody td:nth-child(2)")) == days.reversed()
  })
}

test "a campaign's screen finds a day as it's written" {
  play(() => {
    team = new_team()
    tab = team.bo.open_tab("/campaigns/{team.enter_survey()}")
    expect found(tab, "Fri 12 Mar 2027", "td:first-child") == ["Fri 12 Mar 2027"]
  })
}

test "Requests finds both days of a move, and the day on which it was asked" {
  play(() => {
    team = new_team()
    _ = team.enter("Blasting", 9, 70)
    team.ask(team.enter("Trenching", 9, 40, later: 1), 10)
    tab = team.bo.open_tab("/requests")
    for search in ["Tue 9 Mar 2027", "Wed 10 Mar 2027", "Mon 1 Mar 2027", "2027-03-10", "ann"] {
      expect found(tab, search, "a") == ["Trenching"]
    }

    expect found(tab, "Thu 11 Mar 2027", "a") == []
  })
}
