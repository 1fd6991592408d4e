// Recording an offer on the answer's form. The scenes start as those in offers.tests do.
import test_tabs { BrowserTab, css }
import server/scenarios { wait }
import ./helpers/screens { choose_answer, is_done, warnings }
import ./helpers/team { Team, march, new_team }
import ./main { play }

with scenarios, test_tabs

const note = "Crew change on Wednesday"

// Bo's form for an offer of that day, which he has yet to send.
fn fill_in_offer(team: Team, day: Int) -> BrowserTab {
  tab = choose_answer(team.bo, "They offered another day", note)
  tab.type("Offered day", "{march(day)}")
  tab
}

test "an offer moves the work at once, and is in its history and on the Requests screen" {
  play(() => {
    team = new_team()
    trenching = team.ask_for_trenching()
    tab = fill_in_offer(team, 11)
    tab.click("Save answer")
    expect is_done(tab) and tab.is_visible("There's nobody to call right now.")
    expect team.item(trenching).plan == team.plan("Trenching", 11, 40, earlier: 4, later: 1)
    expect team.totals([9, 10, 11]) == [70, 0, 40]

    tab.visit("/work/{trenching}")
    expect tab.texts(css(".history p")) == [
      "ann entered the work.",
      "ann asked for a move from Tue 9 Mar 2027 to Wed 10 Mar 2027.",
      "bo recorded an offer to move to Thu 11 Mar 2027, in answer to a move from Tue 9 Mar 2027 to Wed 10 Mar 2027.",
    ]
    expect tab.texts(css(".history li:last-child .note")) == [note]

    tab.visit("/requests")
    expect tab.texts(css("tbody small")) == [note]
    expect tab.texts(css("tbody td"))[3..]
      == ["Tue 9 Mar 2027 → Wed 10 Mar 2027", "Mon 1 Mar 2027, by ann", "Offered Thu 11 Mar 2027"]
  })
}

fn shown_load(tab: BrowserTab) -> List<Text> { tab.texts(css(".offered-load strong")) }

test "the form shows the load that the chosen day would have, which may be over its allowance" {
  play(() => {
    team = new_team()
    _ = (team.ask_for_trenching(), team.enter("Dredging", 12, 70))
    tab = fill_in_offer(team, 11)
    expect shown_load(tab) == ["40 of 100 points"]
    tab.type("Offered day", "2027-03-12")
    expect tab.texts(css(".offered-load"))
      == ["Dogger Bank on Fri 12 Mar 2027 would have 110 of 100 points, 10 over."]

    tab.click("Save answer")
    expect is_done(tab) and team.day(9).summary.standing is :within
    expect team.day(12).summary.standing is :to_ask and team.to_ask() == ["Trenching to 11"]
  })
}

test "that load counts the work once, and follows what other people do" {
  play(() => {
    team = new_team()
    trenching = team.ask_for_trenching()
    tab = fill_in_offer(team, 9)
    expect shown_load(tab) == ["110 of 100 points, 10 over"]
    tab.type("Offered day", "2027-03-10")
    expect shown_load(tab) == ["40 of 100 points"]
    tab.type("Offered day", "")
    expect shown_load(tab) == []

    tab.type("Offered day", "2027-03-11")
    _ = team.hold_room_on(11, "Piling", team.northwind)
    wait(15s)
    expect shown_load(tab) == ["110 of 100 points, 10 over"]
    team.close(trenching, :agreed)
    tab.type("Offered day", "2027-03-10")
    expect shown_load(tab) == ["40 of 100 points"]
  })
}

test "a day that can't be offered is refused with the reason, and the form keeps what was typed" {
  play(() => {
    team = new_team()
    trenching = team.ask_for_trenching()
    tab = fill_in_offer(team, 11)
    for (day, reason) in [
      ("2027-03-06", "This work can't move as far as Sat 6 Mar 2027."),
      (
        "2027-03-09",
        "This work is already on Tue 9 Mar 2027. If it's staying there, record a refusal.",
      ),
      (
        "2027-03-10",
        "Wed 10 Mar 2027 is the day that was asked for. If they can do it, record that they agreed.",
      ),
      ("2027-03-13", "This work can't move as far as Sat 13 Mar 2027."),
      ("", "Enter the day that they offered."),
    ] {
      tab.type("Offered day", day)
      tab.click("Save answer")
      expect tab.texts(css(".field-error")) == [reason]
      expect tab.value("Note") == note and tab.value("Offered day") == day
      expect team.item(trenching).request?.to == march(10) and team.totals([9, 10]) == [110, 40]
    }

    tab.type("Offered day", "2027-03-07")
    tab.click("Save answer")
    expect is_done(tab)
    expect team.item(trenching).plan == team.plan("Trenching", 7, 40, earlier: 0, later: 5)
  })
}

test "an offer saves nothing if someone else has answered first" {
  play(() => {
    team = new_team()
    trenching = team.ask_for_trenching()
    (anns, bos) = (choose_answer(team.ann, "They agreed"), fill_in_offer(team, 11))
    anns.click("Save answer")
    wait(each(0s, 15s))
    bos.click("Save answer")
    expect bos.is_visible("This request has already been answered or withdrawn.")
    expect team.item(trenching).plan.day == march(10) and team.history(trenching).size == 3
  })
}

test "a day that was chosen is left out if the answer is then changed" {
  play(() => {
    team = new_team()
    trenching = team.ask_for_trenching()
    tab = fill_in_offer(team, 11)
    if each(false, true) { tab.type("Offered day", "") }
    tab.click("They refused this day")
    expect not tab.is_visible("Offered day")
    tab.click("Save answer")
    expect team.item(trenching).plan.day == march(9) and team.totals([9, 10, 11]) == [110, 0, 0]
    expect team.history(trenching)[2].event is :closed(_, :refused)
  })
}

test "an offer that takes held room gets the warning, and going back keeps the form" {
  play(() => {
    team = new_team()
    _ = (team.ask_for_trenching(), team.hold_room_on(11, "Piling", team.northwind))
    tab = fill_in_offer(team, 11)
    tab.click("Save answer")
    expect warnings(tab) == [
      "Dogger Bank on Thu 11 Mar 2027 would have 110 of 100 points, 10 over. Room there is held for:",
      "Piling (Northwind, asked by ann)",
    ]

    tab.click("Go back")
    expect tab.value("Note") == note and tab.value("Offered day") == "2027-03-11"
    expect team.totals([9, 10, 11]) == [110, 40, 70]
    tab.click("Save answer")
    tab.click("Save anyway")
    expect is_done(tab) and team.totals([9, 10, 11]) == [70, 0, 110]
  })
}

test "an offer is saved once, whatever the network does" {
  play(() => {
    team = new_team()
    trenching = team.ask_for_trenching()
    tab = fill_in_offer(team, 11)
    tab.set_network(each(:lost_request(1), :lost_reply(1), :repeat(5s)))
    tab.click("Save answer")
    wait(45s)
    expect is_done(tab) and team.history(trenching).size == 3
    expect team.totals([9, 10, 11]) == [70, 0, 40]
  })
}
