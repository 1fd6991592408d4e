// Slipping a campaign and calling it off. Most scenes start with Survey on 8, 9, 10 and 12 March.
import tasks
import test_tabs { BrowserTab, css }
import server/scenarios { TestClient, wait }
import ./campaigns { NewCampaign }
import ./helpers/screens { is_done, warnings }
import ./helpers/team { Team, add_operator, march, new_team }
import ./main { play }

with scenarios

fn slip(campaign_id: Str, start: Int, days: Shift) -> CampaignChange {
  CampaignChange { campaign_id, start: march(start), action: :slip(days) }
}

fn call_off(campaign_id: Str, start: Int) -> CampaignChange {
  CampaignChange { campaign_id, start: march(start), action: :call_off }
}

fn look(team: Team, change: CampaignChange) -> Seen<List<Version>> {
  Seen.of(team.ann.send(Server.campaign_changes.preview(change)).pieces)
}

fn make(team: Team, change: CampaignChange) {
  team.ann.send(Server.campaign_changes.save(change, look(team, change)))
}

fn working_days(team: Team, campaign_id: Str) -> List<Int> {
  team.pieces(campaign_id).filter(it => not it.is_canceled).map(it => Int(it.plan.day.day))
}

fn history_sizes(team: Team, campaign_id: Str) -> List<Int> {
  team.pieces(campaign_id).map(it => Int(team.history(it.id).size))
}

// Returns why the change is refused. That has to be the same when it's shown and when it's saved.
fn refusal(team: Team, change: CampaignChange) -> Text {
  before = team.pieces(change.campaign_id)
  seen = before
    .filter(it => not it.is_canceled and it.plan.day >= change.start)
    .map(it => Version { work_id: it.id, day: it.plan.day, history_size: team.history(it.id).size })
  team.ann.send(Server.campaign_changes.save(change, Seen.of(seen))) catch refused {
    expect look(team, change) fails e and e.message == refused.message
    expect team.pieces(change.campaign_id) == before
    return refused.message
  }

  panic("it was saved")
}

test "a slip moves every piece from its starting day on, even to a day that was refused" {
  play(() => {
    team = new_team()
    survey = team.enter_survey()
    _ = (team.enter("Blasting", 9, 70), team.enter("Dredging", 14, 70))
    ninth = team.piece(survey, 9)
    team.ask(ninth, 11)
    team.close(ninth, :refused)

    shown = team.ann.send(Server.campaign_changes.preview(slip(survey, 9, 2)))
    expect shown.pieces.size == 3
    expect shown.overloads.map(it => (Int(it.day.day), it.before.total(), it.after.total()))
      == [(9, 110, 70), (14, 70, 110)]
    make(team, slip(survey, 9, 2))
    expect team.pieces(survey).map(it => copy it.plan) == [8, 11, 12, 14].map(day => Plan {
      ..team.plan("Survey", day, 40, earlier: 1, later: 2),
      campaign_id: survey,
    })

    expect history_sizes(team, survey) == [1, 4, 2, 2]

    // The refusal is still for 11 March.
    make(team, slip(survey, 9, -2))
    expect team.day(9).work[0].refused.map(it => it.day) == [march(11)]
  })
}

test "a slip is refused if it would change nothing, or put a piece where it can't go" {
  play(() => {
    team = new_team()
    survey = team.enter_survey()
    expect refusal(team, slip(survey, 10, -1))
      == "“Survey” on Wed 10 Mar 2027 would clash with a piece that isn't moving. Survey is already working on Tue 9 Mar 2027."
    nothing =
      "Survey has no work planned on or after Sat 13 Mar 2027, so this would change nothing."
    expect refusal(team, slip(survey, 13, 2)) == nothing
    expect refusal(team, call_off(survey, 13)) == nothing
    expect refusal(team, slip(survey, 8, -8))
      == "“Survey” on Mon 8 Mar 2027 would move to Sun 28 Feb 2027, which has passed."
    make(team, slip(survey, 8, -7))
    expect working_days(team, survey) == [1, 2, 3, 5]
  })
}

test "a slip past the end of the calendar is refused" {
  play(() => {
    team = new_team()
    last = Date { year: 9999, month: 12, day: 31 }
    far = team.ann.send(Server.campaigns.add(NewCampaign {
      ..team.survey(),
      first_day: last,
      last_day: last,
    }))

    expect refusal(team, slip(far, 1, 1)) == "“Survey” on Fri 31 Dec 9999 would leave the calendar."
  })
}

test "a piece that's waiting for an answer isn't changed, and keeps both of its days" {
  play(() => {
    team = new_team()
    survey = team.enter_survey()
    _ = team.enter("Blasting", 9, 70)
    team.ask(team.piece(survey, 9), 11)
    earlier = team.pieces(survey)[..2].map(it => copy it)
    for change in [slip(survey, 8, 7), call_off(survey, 8)] {
      expect refusal(team, change).starts_with("“Survey” on Tue 9 Mar 2027 has been asked to move.")
    }

    expect refusal(team, slip(survey, 12, -1)).ends_with("already working on Thu 11 Mar 2027.")
    make(team, slip(survey, 10, 3))
    expect working_days(team, survey) == [8, 9, 13, 15]
    make(team, call_off(survey, 10))
    expect working_days(team, survey) == [8, 9] and team.pieces(survey)[..2] == earlier
    expect history_sizes(team, survey) == [1, 2, 3, 3]

    // Canceled pieces stay where they are, and come back singly.
    team.set_canceled(team.piece(survey, 15), false)
    make(team, slip(survey, 10, -2))
    expect working_days(team, survey) == [8, 9, 13] and history_sizes(team, survey) == [1, 2, 3, 5]
  })
}

test "nothing is saved if a piece concerned has changed, come or gone" {
  play(() => {
    team = new_team()
    survey = team.enter_survey()
    change = each(slip(survey, 9, 1), call_off(survey, 9))
    seen = look(team, change)
    last = team.item(team.piece(survey, 12))
    match each(0..5) {
      0 => team.replan(last.id, Plan { ..last.plan, points: 45 })
      1 => team.replan(last.id, Plan { ..last.plan, campaign_id: none })
      2 => team.set_canceled(last.id, true)
      3 => _ = team.bo.send(Server.plans.add(Plan { ..last.plan, day: march(20) }))
      else => for days in [5, -5] { make(team, slip(survey, 12, Shift(days))) }
    }

    before = team.pieces(survey)
    expect team.bo.send(Server.campaign_changes.save(change, seen)) fails e
      and e.code == "changed_elsewhere"
    expect team.pieces(survey) == before
  })
}

test "a change to other work, or to the campaign's name, doesn't stop a slip" {
  play(() => {
    team = new_team()
    survey = team.enter_survey()
    seen = look(team, slip(survey, 9, 1))
    team.set_canceled(team.piece(survey, 8), true)
    _ = team.enter("Blasting", 10, 70)
    _ = team.bo.send(Server.campaigns.rename(survey, calls.Edit.of("Survey", "Route survey")))
    team.ann.send(Server.campaign_changes.save(slip(survey, 9, 1), seen))
    expect working_days(team, survey) == [10, 11, 13]
  })
}

test "a delay that two people save at the same moment is entered once" {
  play(() => {
    team = new_team()
    survey = team.enter_survey()
    people = [copy team.ann, copy team.bo]
    call = Server.campaign_changes.save(slip(survey, 9, 1), look(team, slip(survey, 9, 1)))
    simulate(only: [], () => {
      statuses = tasks.map_index(2, i => people[i].post_call(call).status())
      expect statuses.count(status => status == 200) == 1
      expect working_days(team, survey) == [8, 10, 11, 13]
    })
  })
}

test "a slip is saved whole and once, even if the server crashes or its disk fails" {
  set_time_limit(2m)
  play(() => {
    team = new_team()
    survey = team.enter_survey()
    call = Server.campaign_changes.save(slip(survey, 9, 1), look(team, slip(survey, 9, 1)))
    same_call = team.bo.with_header("idempotency-key", "the-slip")
    _ = simulate(() => same_call.post_call(call))
    days = working_days(team, survey)
    expect days == [8, 9, 10, 12] or days == [8, 10, 11, 13]
    same_call.send(call)
    expect working_days(team, survey) == [8, 10, 11, 13]
      and history_sizes(team, survey) == [1, 2, 2, 2]
  })
}

// ## Through the page

fn preview_slip(tab: BrowserTab, start: Int, days: Int, direction: Str = "Later") {
  tab.click("Slip")
  tab.type("Starting day", "{march(start)}")
  tab.type("Days", "{days}")
  tab.type("Direction", direction)
  tab.click("Preview")
}

fn previewed(tab: BrowserTab) -> List<Text> { tab.texts(css(".preview :is(p, li)")) }

test "a slip and a call-off are shown before they're saved, and go in the history" with test_tabs {
  play(() => {
    team = new_team()
    survey = team.enter_survey()
    _ = (team.enter("Blasting", 9, 70), team.enter("Dredging", 14, 70))
    tab = team.bo.open_tab("/campaigns/{survey}")
    preview_slip(tab, 10, 1, "Earlier")
    expect tab.screen().contains("Survey is already working on Tue 9 Mar 2027.")
    tab.type("Days", "61")
    tab.click("Preview")
    expect tab.is_visible("Enter a number of days from 1 to 60.")
    tab.click("Cancel")

    preview_slip(tab, 9, 2)
    expect previewed(tab) == [
      "3 pieces would move 2 days later, starting with the one on Tue 9 Mar 2027.",
      "Dogger Bank on Tue 9 Mar 2027: 110 → 70 of 100",
      "Dogger Bank on Sun 14 Mar 2027: 70 → 110 of 100",
    ]
    tab.click("Back")
    expect tab.value("Days") == "2" and working_days(team, survey) == [8, 9, 10, 12]
    tab.click("Preview")
    tab.click("Slip 3 pieces")
    expect is_done(tab) and working_days(team, survey) == [8, 11, 12, 14]

    tab.click("Call off")
    tab.type("Starting day", "2027-03-13")
    tab.click("Preview")
    expect previewed(tab) == [
      "1 piece would be canceled, starting with the one on Sun 14 Mar 2027.",
      "Dogger Bank on Sun 14 Mar 2027: 110 → 70 of 100",
    ]
    tab.click("Call off 1 piece")
    expect is_done(tab) and working_days(team, survey) == [8, 11, 12]

    tab.visit("/work/{team.piece(survey, 14)}")
    expect tab.texts(css(".history p")) == [
      "ann entered the work in the campaign “Survey”.",
      "bo slipped the campaign, which moved this work from Fri 12 Mar 2027 to Sun 14 Mar 2027.",
      "bo called off the campaign, which canceled this work.",
    ]
  })
}

test "Days is refused unless it's from 1 to 60, and only Call off cancels" with test_tabs {
  play(() => {
    team = new_team()
    survey = team.enter_survey()
    tab = team.bo.open_tab("/campaigns/{survey}")
    tab.click("Slip")
    for typed in [" ", "\u{a0}", "", "0", "61"] {
      tab.type("Days", typed)
      tab.click("Preview")
      expect previewed(tab) == [] and tab.value("Days") == typed
      expect tab.texts(css(".field-error")) == ["Enter a number of days from 1 to 60."]
    }

    tab.type("Days", "2")
    tab.click("Preview")
    tab.click("Slip 4 pieces")
    expect is_done(tab) and working_days(team, survey) == [10, 11, 12, 14]

    tab.click("Call off")
    tab.click("Preview")
    tab.click("Call off 4 pieces")
    expect is_done(tab) and team.pieces(survey).map(it => it.is_canceled) == [true; 4]
  })
}

const paddings: [Str] = ["", " ", "\u{a0}", "\u{3000}", "\u{200b}"]

// This doesn't say which padded numbers are understood, only that none is misunderstood.
test "whatever is typed in Days, Slip moves the work by that number or says why not"
    with test_tabs {
  set_time_limit(2m)
  (direction, sign) = each(("Later", 1), ("Earlier", -1))
  play(() => {
    team = new_team()
    far = Date { year: 2040, month: 1, day: 1 }
    entered = NewCampaign { ..team.survey(), first_day: far, last_day: far }
    survey = team.ann.send(Server.campaigns.add(entered))
    tab = team.bo.open_tab("/campaigns/{survey}")
    for word in ["", "two", "-", "1.5", "-1", "0", "1", "60", "61", "99999999999999999999"] {
      days = if word.to_int() is some(1..=60) { word.to_int() } else { none }
      for typed in paddings.flat_map(pad => ["{pad}{word}", "{word}{pad}{pad}"]) {
        was = team.pieces(survey)[0].plan.day
        tab.click("Slip")
        tab.type("Days", typed)
        tab.type("Direction", direction)
        tab.click("Preview")
        is_refused = tab.count(css(".field-error")) == 1 and previewed(tab) == []
        if is_refused {
          expect tab.value("Days") == typed and (days is none or typed != word)
        }

        tab.click(if is_refused { "Cancel" } else { "Slip 1 piece" })

        piece = copy team.pieces(survey)[0]
        expect not piece.is_canceled
        moved = time.days_between(was, piece.plan.day)
        expect if is_refused { moved == 0 } else { days == moved * sign }
      }
    }
  })
}

test "a slip warns of held room only on a day whose load it raises" with test_tabs {
  play(() => {
    team = new_team()
    survey = team.enter_survey()
    _ = team.hold_room_on(13, "Trenching", add_operator(team.ann, "Tern Cables"))
    tab = team.bo.open_tab("/campaigns/{survey}")
    preview_slip(tab, 8, 1)
    tab.click("Slip 4 pieces")
    expect warnings(tab) == [
      "Dogger Bank on Sat 13 Mar 2027 would have 110 of 100 points, 10 over. Room there is held for:",
      "Trenching (Tern Cables, asked by ann)",
    ]
    tab.click("Go back")
    expect working_days(team, survey) == [8, 9, 10, 12]
    tab.click("Slip 4 pieces")
    tab.click("Save anyway")
    expect is_done(tab) and working_days(team, survey) == [9, 10, 11, 13]

    preview_slip(tab, 9, 2)
    expect previewed(tab)[1..] == ["Dogger Bank on Mon 15 Mar 2027: 140 → 180 of 100"]
    tab.click("Slip 4 pieces")
    expect is_done(tab) and working_days(team, survey) == [11, 12, 13, 15] and team.total(13) == 110
  })
}

test "a slip's warning leaves out an overloaded day on which no room is held" with test_tabs {
  play(() => {
    team = new_team()
    team.ask(team.overload_the_5th(earlier: 0), 6)
    entered = NewCampaign { ..team.survey(), first_day: march(6), last_day: march(7) }
    survey = team.ann.send(Server.campaigns.add(entered))
    seventh = team.piece(survey, 7)
    team.replan(seventh, Plan { ..team.item(seventh).plan, points: 45 })

    tab = team.bo.open_tab("/campaigns/{survey}")
    preview_slip(tab, 1, 1, "Earlier")
    expect previewed(tab)[1..] == [
      "Dogger Bank on Fri 5 Mar 2027: 130 → 170 of 100",
      "Dogger Bank on Sat 6 Mar 2027: 100 → 105 of 100",
    ]
    tab.click("Slip 2 pieces")
    expect warnings(tab) == [
      "Dogger Bank on Sat 6 Mar 2027 would have 105 of 100 points, 5 over. Room there is held for:",
      "Piling (Northwind, asked by ann)",
    ]
    tab.click("Save anyway")
    expect is_done(tab) and team.totals([5, 6, 7]) == [170, 105, 0]
  })
}

test "a slip that someone else has just saved is shown afresh, and isn't entered twice"
    with test_tabs {
  play(() => {
    team = new_team()
    survey = team.enter_survey()
    wait(24h * 9)
    expect refusal(team, slip(survey, 8, 1)).ends_with("Tue 9 Mar 2027, which has passed.")
    (ann, bo) = (team.ann.open_tab("/campaigns/{survey}"), team.bo.open_tab("/campaigns/{survey}"))
    for tab in [ann, bo] { preview_slip(tab, 9, 1) }
    ann.click("Slip 3 pieces")
    expect working_days(team, survey) == [8, 10, 11, 13]

    // It makes no difference whether Bo's screen has caught up.
    wait(each(0s, 15s))
    bo.click("Slip 3 pieces")
    expect working_days(team, survey) == [8, 10, 11, 13]
    expect previewed(bo)[..2] == [
      "Someone has changed these pieces since they were shown, so nothing was saved. Check that this is still needed.",
      "3 pieces would move 1 day later, starting with the one on Wed 10 Mar 2027.",
    ]

    // Next there's nothing left to show, so he's told why.
    make(team, call_off(survey, 9))
    bo.click("Slip 3 pieces")
    expect previewed(bo) == [] and bo.screen().contains("so this would change nothing.")
  })
}

test "a slip is saved once, whatever the network does" with test_tabs {
  play(() => {
    team = new_team()
    survey = team.enter_survey()
    tab = team.bo.open_tab("/campaigns/{survey}")
    preview_slip(tab, 9, 1)
    tab.set_network(each(:lost_request(1), :lost_reply(1), :repeat(5s)))
    tab.click("Slip 3 pieces")
    wait(45s)
    expect is_done(tab) and working_days(team, survey) == [8, 10, 11, 13]
  })
}

test "a double click on Preview doesn't save what hasn't been read" with test_tabs {
  play(() => {
    team = new_team()
    survey = team.enter_survey()
    tab = team.bo.open_tab("/campaigns/{survey}")
    tab.click("Call off")
    tab.double_click("Preview")
    expect previewed(tab).size == 2 and working_days(team, survey) == [8, 9, 10, 12]
  })
}
