// The overview, read back from the page.
import test_tabs { BrowserTab, css }
import server/scenarios { becomes_true, wait }
import ./helpers/logins { signed_in }
import ./helpers/sample { busy_team }
import ./helpers/team { new_team }
import ./main { play }

with scenarios, test_tabs

test "the overview counts the unresolved days, and lists the soonest first" {
  play(() => {
    team = busy_team()
    _ = team.enter("Far ahead", 30, 101, later: 1)
    tab = team.cora.open_tab("/")
    expect tab.texts(css(".stats dd")) == ["5", "2", "1", "2"] and tab.count(css(".alert")) == 0
    expect tab.texts(css(".unresolved a")) == [
      "Thu 4 Mar, Dogger Bank", "Sat 6 Mar, Moray Firth", "Tue 9 Mar, Dogger Bank",
      "Thu 11 Mar, Southern Bight", "Tue 30 Mar, Dogger Bank",
    ]
    expect tab.texts(css(".unresolved small"))[..3] == [
      "In 3 days · 135 of 100 points, 35 over",
      "In 5 days · 85 of 60 points, 25 over",
      "In 8 days · 120 of 100 points, 20 over · 50 asked to move",
    ]
    expect tab.texts(css(".unresolved .badge")) == [
      "Needs a request",
      "No move helps",
      "Waiting for answers",
      "Needs a request",
      "No move helps",
    ]
  })
}

test "the bars show each day's load, with a requested move on both of its days" {
  play(() => {
    tab = busy_team().ann.open_tab("/")
    totals = tab.texts(css(".day .total")).chunks(14).map(row => row.join(" "))
    expect totals == [
      "0 65 0 135 60 0 0 0 120 70 0 65 0 0",
      "0 0 0 0 40 85 0 0 0 0 0 0 0 0",
      "0 0 30 0 0 0 0 0 0 0 95 0 0 0",
    ]

    // Dogger Bank's scale goes up to 135, its loudest day.
    expect style(tab, "Dogger Bank, Tue 9", "staying") == "height: 51.8%;"
    expect style(tab, "Dogger Bank, Tue 9", "leaving") == "height: 37%;"
    expect style(tab, "Dogger Bank, Wed 10", "staying") == "height: 14.8%;"
    expect style(tab, "Dogger Bank, Wed 10", "held") == "height: 37%;"
    expect style(tab, "Dogger Bank, Wed 10", "allowance") == "bottom: 74%;"

    tab.click("A week later")
    expect tab.is_visible("Two weeks from Mon 8 Mar 2027")
    expect tab.texts(css(".day .total"))[..3] == ["0", "120", "70"]
  })
}

fn style(tab: BrowserTab, day: Str, part: Str) -> Text {
  selector: Text = "[aria-label^='{day}'] .{part}"
  tab.attribute(css(selector), "style") else ""
}

test "a new team is shown how to start" {
  play(() => {
    expect signed_in("admin").open_tab("/").is_visible("Three steps to the first quiet day")
  })
}

test "the coordinator sees a day become overloaded without reloading" {
  play(() => {
    team = new_team()
    team.set_allowance(0)
    tab = team.cora.open_tab("/")
    expect tab.is_visible("All quiet. Every day from today on is within its allowance.")
    _ = team.enter("Piling", 1, 1)
    expect becomes_true(15s, () => tab.is_visible("Today · 1 of 0 points, 1 over"))
  })
}

test "the coordinator is told when a request has gone quiet" {
  play(() => {
    team = busy_team()
    wait(48h)
    expect team.cora.open_tab("/").has_text(css(".alert"), "1 waiting request needs attention.")
  })
}

test "a phone shows all of an unresolved day's line" {
  set_time_limit(2m)
  play(() => {
    tab = busy_team().ann.open_tab("/")
    tab.resize(each(320, 390), 800)
    expect tab.count(css(".unresolved small")) == 4
    expect not tab.overflows_horizontally(css(".unresolved :is(li, div, a, small)"))
  })
}
