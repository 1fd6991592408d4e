// A request whose new day has passed: answering it, and what it does to its old day.
import calls { Seen }
import test_tabs { BrowserTab, css }
import server/scenarios { wait }
import ./helpers/screens { choose_answer, is_done, shown }
import ./helpers/team { Team, march, new_team }
import ./main { play }
import ./requests

with scenarios, test_tabs

const note = "Rang at nine"
const confirmation = "The work was done on Mon 15 Mar 2027"

const asks_to_confirm =
  "Confirm that the work was done on Mon 15 Mar 2027. Until then, the request goes on waiting."

// 17 March has 110 of 100, and Ann asks for 40 to move to 15 March. This returns Trenching's id.
fn ask_for_the_15th(team: Team) -> Text {
  _ = team.enter("Blasting", 17, 70)
  trenching = team.enter("Trenching", 17, 40, earlier: 2)
  team.ask(trenching, 15)
  trenching
}

fn wait_until(day: Int, time_of_day: Duration = 9h) {
  wait(march(day).start_of_day() + time_of_day - Clock.now())
}

fn says_it_has_passed(tab: BrowserTab) -> Bool {
  tab.has_text(css("dialog"), "Mon 15 Mar 2027 has passed.")
}

test "an agreement to a day that has passed waits until the work is confirmed as done" {
  play(() => {
    team = new_team()
    trenching = ask_for_the_15th(team)
    wait_until(16)
    tab = choose_answer(team.bo, "They agreed", note)
    is_told_first = says_it_has_passed(tab)
    tab.click("Save answer")
    expect team.unresolved() == ["Dogger Bank 2027-03-17: 10 over, stuck"]
    expect team.item(trenching).request?.to == march(15)
    expect is_told_first and tab.value("Note") == note
    expect tab.texts(css(".form-error")) == [asks_to_confirm]

    tab.click(confirmation)
    tab.click("Save answer")
    expect is_done(tab) and (team.total(15), team.total(17)) == (40, 70)
    expect team.history(trenching).map(it => copy it.note) == ["", "", note]
  })
}

test "it's the day of saving that counts, and today hasn't passed" {
  play(() => {
    team = new_team()
    trenching = ask_for_the_15th(team)
    wait_until(15, 23h + 58m)
    tab = choose_answer(team.bo, "They agreed", note)
    expect not says_it_has_passed(tab)
    if each(false, true) {
      wait(3m)
      tab.click("Save answer")
      expect team.item(trenching).request?.to == march(15)
      expect says_it_has_passed(tab) and tab.value("Note") == note
      tab.click(confirmation)
    }

    tab.click("Save answer")
    expect is_done(tab) and (team.total(15), team.total(17)) == (40, 70)
  })
}

test "a late refusal needs no confirmation" {
  play(() => {
    team = new_team()
    trenching = ask_for_the_15th(team)
    wait_until(16)
    tab = choose_answer(team.bo, each("They refused this day", "They can't move it at all"), note)
    expect not tab.is_visible(confirmation)
    tab.click("Save answer")
    expect is_done(tab) and team.item(trenching).request is none
    expect team.item(trenching).plan.day == march(17)
  })
}

test "nor does an agreement whose old day has passed, if its new day hasn't" {
  play(() => {
    team = new_team()
    _ = team.enter("Blasting", 13, 70)
    team.ask(team.enter("Trenching", 13, 40, later: 2), 15)
    wait_until(14)
    tab = choose_answer(team.bo, "They agreed", note)
    expect not says_it_has_passed(tab)
    tab.click("Save answer")
    expect is_done(tab) and (team.total(13), team.total(15)) == (70, 40)
  })
}

test "a tick that the work was done is left out if the answer is then changed" {
  play(() => {
    team = new_team()
    trenching = ask_for_the_15th(team)
    wait_until(16)
    tab = choose_answer(team.bo, "They agreed")
    tab.click(confirmation)
    tab.click("They refused this day")
    tab.click("Save answer")
    expect is_done(tab) and team.item(trenching).request is none
    expect team.totals([15, 17]) == [0, 110]
  })
}

test "an offer that was typed doesn't confirm a late agreement, and can still be saved" {
  play(() => {
    team = new_team()
    _ = ask_for_the_15th(team)
    wait_until(16)
    tab = choose_answer(team.bo, "They offered another day")
    tab.type("Offered day", "2027-03-16")
    tab.click("They agreed")
    tab.click("Save answer")
    expect tab.texts(css(".form-error")) == [asks_to_confirm]
    expect team.totals([15, 16, 17]) == [40, 0, 110]

    tab.click("They offered another day")
    tab.click("Save answer")
    expect is_done(tab) and team.totals([15, 16, 17]) == [0, 40, 70]
  })
}

// ## The old day, while such a request is waiting

// Piling was to come forward from 20 to 18 March, which is today. Returns its id.
fn ask_for_piling_today(team: Team) -> Text {
  piling = team.enter("Piling", 20, 60, earlier: 2)
  team.ask(piling, 18)
  wait(24h * 17)
  piling
}

test "a day needs a request again once the day that its work was asked to move to has passed" {
  play(() => {
    team = new_team()
    _ = team.enter("Survey", 20, 50, later: 2)
    piling = ask_for_piling_today(team)
    expect shown(team, "/", ".unresolved .badge") == ["Waiting for answers"]
    expect shown(team, "/call-list", ".suggestion") == []

    wait(24h)
    expect shown(team, "/", ".unresolved .badge, .unresolved small")
      == ["Tomorrow · 110 of 100 points, 10 over · 60 asked to move", "Needs a request"]
    tab = team.ann.open_tab("/call-list")
    expect tab.texts(css(".suggestion :is(.title, .move a, .effect)")) == [
      "Survey",
      "Sat 20 Mar 2027",
      "Sun 21 Mar 2027",
      "Sat 20 Mar is 10 over. Moving it would settle the day.",
    ]
    expect tab.texts(css(".request :is(.title, .concern)"))
      == ["Piling", "One of these days has passed. Record what happened, or withdraw the request."]
    expect (team.total(20), team.total(18)) == (110, 60)

    team.cora.send(Server.requests.close(Seen.of(team.item(piling)), :agreed, "", was_done: true))
    expect (team.total(20), team.total(18)) == (50, 60)
  })
}

test "if nothing else can move, no move helps until that request is withdrawn" {
  play(() => {
    team = new_team()
    _ = team.enter("Survey", 20, 50)
    piling = ask_for_piling_today(team)
    wait(24h)
    expect shown(team, "/", ".unresolved .badge") == ["No move helps"]

    team.close(piling, :withdrawn)
    expect shown(team, "/", ".unresolved .badge") == ["Needs a request"]
    expect shown(team, "/call-list", ".suggestion :is(.title, .move a)")
      == ["Piling", "Sat 20 Mar 2027", "Fri 19 Mar 2027"]
  })
}

test "what another move would leave over doesn't count on that request either" {
  play(() => {
    team = new_team()
    _ = (team.enter("Blasting", 20, 70), team.enter("Survey", 20, 20, later: 2))
    _ = ask_for_piling_today(team)
    address: Text = "/days/{team.dogger}/{march(20)}"
    expect shown(team, address, ".effect")
      == ["With what's been asked, moving it would settle the day. Ask for"]
    wait(24h)
    expect shown(team, address, ".effect") == ["Moving it would leave the day 30 over. Ask for"]
  })
}
