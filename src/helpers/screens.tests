// Opening the page's screens and forms, and reading back what they show.
import test_tabs { BrowserTab, css }
import server/scenarios { TestClient }
import ./team { Team, march }

pub fn open_day(team: Team, person: TestClient, day: Int) -> BrowserTab {
  person.open_tab("/days/{team.dogger}/{march(day)}")
}

// The form for the answer about Trenching, with `answer` chosen, which they have yet to send.
pub fn choose_answer(person: TestClient, answer: Str, note: Str = "") -> BrowserTab {
  tab = person.open_tab("/call-list")
  tab.click("Record the answer for Trenching")
  tab.click(answer)
  tab.type("Note", note)
  tab
}

// What Bo sees on one screen, whose tab is then closed so that days can pass.
pub fn shown(team: Team, address: Str, selector: Str) -> List<Text> {
  tab = team.bo.open_tab(address)
  texts = tab.texts(css(selector))
  tab.close()
  texts
}

// The lines of the warning about held room.
pub fn warnings(tab: BrowserTab) -> List<Text> { tab.texts(css(".room-warning :is(p, li)")) }

// The form has closed, and the page doesn't doubt that it was saved.
pub fn is_done(tab: BrowserTab) -> Bool {
  tab.count(css("dialog")) == 0 and not tab.screen().contains("may not have been saved")
}
