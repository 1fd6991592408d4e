// The example in README.md, step by step. Change the two together.
import test_tabs { BrowserTab, css, open_tab }
import server/scenarios
import ./helpers/logins { sign_in_by_form }
import ./main { play }

fn enter_work(tab: BrowserTab, title: Str, points: Int, days_later: Int? = none) {
  tab.click(css("nav a", text: "Work"))
  tab.click("Enter work")
  tab.type("What is the work?", title)
  tab.type("Operator", "Northwind")
  tab.type("Sea area", "Dogger Bank")
  tab.type("Day", "2035-03-05")
  tab.type("Noise points", "{points}")
  if days_later is some(days) { tab.type("Days it could move later", "{days}") }
  tab.click("Add")
}

test "a newcomer takes an empty server to a day that's settled by agreement"
    with scenarios, test_tabs {
  play(() => {
    tab = open_tab("/")
    sign_in_by_form(tab, "admin", "a-password")
    tab.click("Areas")
    tab.click("Add area")
    tab.type("Name", "Dogger Bank")
    tab.type("Daily allowance", "100")
    tab.click("Add")

    tab.click("Operators")
    tab.click("Add operator")
    tab.type("Company", "Northwind")
    tab.click("Add")

    enter_work(tab, "Blasting", 70)
    enter_work(tab, "Piling", 60, days_later: 2)
    expect tab.is_visible("Dogger Bank on Mon 5 Mar has 130 of 100 points, 30 over.")

    tab.click("Call list")
    expect tab.texts(css(".suggestion :is(.title, .move a, .effect)")) == [
      "Piling",
      "Mon 5 Mar 2035",
      "Tue 6 Mar 2035",
      "Mon 5 Mar is 30 over. Moving it would settle the day.",
    ]
    tab.click("Ask to move Piling")
    tab.click("Record request")

    tab.click("Record the answer for Piling")
    tab.click("They agreed")
    tab.click("Save answer")

    tab.click("Overview")
    expect tab.is_visible("All quiet. Every day from today on is within its allowance.")
    tab.visit("/?start=2035-03-05")
    expect tab.texts(css(".day .total"))[..3] == ["70", "60", "0"]
  })
}
